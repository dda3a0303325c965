import sim
import ./fake_device { tiny }
import ./pager { Pager }
import ./shape { Shape }
import ./header

test "the engine runs on a fixed stretch of memory" {
  var flash = Flash { bytes: List.filled(4096, u8(0)) }
  flash.write(0, header.new_file(tiny))
  var tree = Tree(Pager(flash))
  tree.start()
  for key in 0..20 { tree.put(key, "a") }

  run_every_operation(edit tree, 7, -7, "b", Span { first: 12 }, :ascending)
  expect tree.check().records == 11
}

// Otherwise the engine could set room aside at the start, and never need to ask for more.
test "a new tree allocates its two pages and nothing else" {
  shape = each(tiny, Shape { page_size: 512, value_size: 32 })
  var flash: Flash? = Flash { bytes: header.new_file(shape).list() }
  allocated =
    sim.bytes_allocated(() => { _ = Tree(Pager(flash.take() else panic("it's taken once"))) })

  expect allocated == 2 * shape.page_size
}
