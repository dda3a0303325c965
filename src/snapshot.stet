// The pages of a file at one moment, in the words that claims use. None of this is compiled.
import ./page { Page }
import ./shape { Shape }

// Pages are listed by number, so the first item is never used.
pub spec data Snapshot { root: Int, first_free: Int, pages: List<Page> }

pub spec fn Snapshot.page(self, number: Int) -> Page {
  if 1 <= number < @pages.size { @pages[number] } else { Page { kind: :damaged } }
}

pub spec fn Snapshot.is_sound(self, shape: Shape) -> Bool {
  every number in 1..@pages.size { @pages[number].is_sound(number, shape) }
}
