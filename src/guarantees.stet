// The proof that I get back what I stored, wherever the engine is killed. Each function here is a
// story that starts and ends with a settled tree, so they cover any run of them, from a new file
// on.
//
// The stories run the real engine on an ideal device, whose steps happen whole or not at all. Like
// all claims, they say nothing about a call that panics or never ends.
import io
import ./flash { Flash }
import ./header
import ./key_span { Span }
import ./pager { Pager }
import ./shape { Shape }
import ./snapshot { drops, only_moves, only_sets, same_outcome, same_records }
import ./stored { File }
import ./tree { DropStopped, MoveResult, Tree }

// Starts again from the device's bytes alone. Each attempt but the last is killed after that many
// steps.
fn restart(take flash: Flash, shape: ProofOnly<Shape>, kills: [Size]) -> Tree<Flash> {
  spec file = File { bytes: (old flash).bytes, shape }
  claim if file.recovers_to_tree() and file.recovered().dropping is :nothing {
    if succeeds {
      result.is_settled() and result.pages() == file.recovered()
    } else {
      fails io.Error
    }
  }

  // A drop that was under way is finished.
  claim if file.recovers_to_tree() and file.recovered().dropping is not :unknown {
    if succeeds {
      result.is_settled() and same_outcome(file.recovered(), result.pages())
    } else {
      fails io.Error or fails DropStopped { cause: :counters }
    }
  }

  claim if succeeds and file.is_blank_or_empty() {
    result.is_settled() and result.pages().is_empty_tree()
  }

  var bytes = take flash.bytes
  for steps in kills {
    invariant if file.recovers_to_tree() and file.recovered().dropping is :nothing {
      File { bytes, shape }.is_recoverable()
        and File { bytes, shape }.recovered() == file.recovered()
    }

    invariant if file.recovers_to_tree() and file.recovered().dropping is not :unknown {
      File { bytes, shape }.recovers_to_tree()
        and same_outcome(file.recovered(), File { bytes, shape }.recovered())
    }

    invariant if file.is_blank_or_empty() { File { bytes, shape }.is_blank_or_empty() }

    var victim = Tree(Pager(Flash { bytes, steps_left: steps }))
    victim.start() catch io.Error(_) {}
    bytes = victim.pager.device.bytes
  }

  var tree = Tree(Pager(Flash { bytes }))
  tree.start()
  proof if tree.pages().is_empty_tree() { snapshot.empty_tree_is_a_tree(tree.pages(), shape) }
  tree
}

pub fn create(shape: Shape, size: Size, kills: [Size]) -> Tree<Flash> {
  require size >= header.size

  // A new file is a tree with no records, however often its creation is killed.
  claim if succeeds {
    result.is_settled() and every key: Int {
      every value: List<u8> { not result.pages().has_record(key, value) }
    }
  }

  var bytes = List.filled(size, u8(0))
  bytes[..header.size].copy_from(header.new_file(shape))
  proof {
    header.shape_reads_back(shape)
    header.counters_read_back(header.Counters {})
    header.no_intent_reads_back()
  }

  restart(Flash { bytes }, proof_only(shape), kills)
}

// Sets the key's value, or deletes the key, and is killed after `steps`. Returns whether it was
// acknowledged first.
pub fn change(
  edit tree: Tree<Flash>,
  key: Int,
  value: List<u8>?,
  steps: Size,
  kills: [Size],
) -> Bool {
  spec before = (old tree).pages()

  // A change that was acknowledged is there. Any other is made completely or not at all. Either
  // way, no other record is lost, changed or added.
  claim if (old tree).is_settled() and succeeds {
    tree.is_settled()
      and (only_sets(key, value, before, tree.pages())
        or (not result and same_records(before, tree.pages())))
  }

  // Recovery never finds the file damaged.
  claim if (old tree).is_settled() and fails { fails io.Error }

  tree.pager.device.steps_left = steps
  is_acknowledged = {
    if value is some(bytes) { tree.put(key, bytes) } else { _ = tree.delete(key) }
    true
  } catch _ {
    false
  }

  tree = restart(copy tree.pager.device, proof_only(tree.pager.shape), kills)
  is_acknowledged
}

// Drops the range, and is killed after `steps`. Returns whether it was acknowledged first.
pub fn drop(edit tree: Tree<Flash>, range: Span, steps: Size, kills: [Size]) -> Bool {
  spec before = (old tree).pages()

  // A drop that was acknowledged has removed all of its range. Any other has removed all of it or
  // none. Either way, no other record is lost, changed or added. And the drop is over, so it can't
  // touch what's stored later.
  claim if (old tree).is_settled() and succeeds {
    tree.is_settled()
      and (drops(range, before, tree.pages())
        or (not result and same_records(before, tree.pages())))
  }

  // Neither it nor its recovery finds a page damaged.
  claim if (old tree).is_settled() and fails {
    fails io.Error or fails DropStopped { cause: :counters }
  }

  tree.pager.device.steps_left = steps
  is_acknowledged = {
    _ = tree.drop(range)
    true
  } catch failure {
    if failure is DropStopped(_) { fail failure }
    false
  }

  tree = restart(copy tree.pager.device, proof_only(tree.pager.shape), kills)
  is_acknowledged
}

// Moves the record, and is killed after `steps`. Returns its answer, if it gave one first.
pub fn move(
  edit tree: Tree<Flash>,
  key: Int,
  new_key: Int,
  steps: Size,
  kills: [Size],
) -> MoveResult? {
  spec before = (old tree).pages()
  spec is_expected = (old tree).is_settled()

  // A move that was acknowledged is made, and one that was refused isn't. Any other is made
  // completely or not at all.
  claim if is_expected and succeeds {
    tree.is_settled() and match result {
      some(:moved) => only_moves(key, new_key, before, tree.pages())
      some(_) => tree.pages() == before
      none => only_moves(key, new_key, before, tree.pages()) or same_records(before, tree.pages())
    }
  }

  // However it ends, no record is overwritten or lost: each is still there, or is the one that
  // moved.
  claim if is_expected and succeeds {
    every other_key: Int {
      every value: List<u8> {
        not before.has_record(other_key, value)
          or tree.pages().has_record(other_key, value)
          or (other_key == key and tree.pages().has_record(new_key, value))
      }
    }
  }

  // Recovery never finds the file damaged.
  claim if is_expected and fails { fails io.Error }

  tree.pager.device.steps_left = steps
  answer: MoveResult? = tree.move(key, new_key) catch _ { none }
  tree = restart(copy tree.pager.device, proof_only(tree.pager.shape), kills)
  answer
}

pub fn look_up(edit tree: Tree<Flash>, key: Int) -> List<u8>? {
  // A lookup gives the key's value if it has one, and changes nothing.
  claim if (old tree).is_settled() {
    succeeds
      and tree.is_settled()
      and tree.pages() == (old tree).pages()
      and every value: List<u8> { (result == value) == tree.pages().has_record(key, value) }
  }

  var found = List<u8>()
  if tree.get(key, value => found.extend(value)) { found } else { none }
}
