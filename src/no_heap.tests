import ./fake_device { tiny }
import ./pager { Pager }

test "the engine runs on a fixed stretch of memory" {
  var flash = Flash { bytes: List.filled(4096, u8(0)) }
  flash.write(0, header.new_file(tiny))
  var tree = Tree(Pager(flash))
  tree.start()
  for key in 0..20 { tree.put(key, "a") }

  run_every_operation(edit tree, 7, "b", Span {}, :ascending)
  expect tree.check().records == 19
}
