// The engine as a watch would link it, with an export for each operation. test/stack.py builds this
// to learn from the compiler how much stack each one takes, and how large a tree is.
import /src/flash { Flash }
import /src/key_span { Span }
import /src/tree { Next, Order, Tree }

pub type Engine { tree: Tree<Flash> }

export fn start(edit engine: Engine) {
  engine.tree.start() catch _ {}
}

export fn start_read_only(edit engine: Engine) {
  engine.tree.start_read_only() catch _ {}
}

export fn undo_split(edit engine: Engine) -> Bool {
  engine.tree.undo_split() catch _ { false }
}

export fn save_unsynced(edit engine: Engine) {
  engine.tree.save_unsynced() catch _ {}
}

export fn put(edit engine: Engine, key: Int, value: [u8]) {
  engine.tree.put(key, value) catch _ {}
}

export fn delete(edit engine: Engine, key: Int) -> Bool {
  engine.tree.delete(key) catch _ { false }
}

export fn move(edit engine: Engine, key: Int, new_key: Int) -> Bool {
  (engine.tree.move(key, new_key) is :moved) catch _ { false }
}

export fn drop(edit engine: Engine, first: Int, last: Int) -> Int {
  engine.tree.drop(Span { first, last }) catch _ { 0 }
}

export fn get(edit engine: Engine, key: Int) -> Bool {
  engine.tree.get(key, _ => {}) catch _ { false }
}

export fn check(edit engine: Engine) -> Int {
  engine.tree.check().records catch _ { 0 }
}

export fn scan(edit engine: Engine, first: Int, last: Int, is_ascending: Bool) {
  order: Order = if is_ascending { :ascending } else { :descending }
  engine.tree.scan(Span { first, last }, order, (_, _) => Next.go_on) catch _ {}
}
