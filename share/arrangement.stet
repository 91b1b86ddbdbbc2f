// An order of leaves that a curator is proposing.
import ./foliation { Folio, LeafId, Order, Page, Range, covers, pages_in_all, ranges_of, reaches }

// A stray has no id until it's saved. Its number only tells it from the proposal's other strays.
pub type Slot = bound(LeafId) | stray(Int)

// Moves the leaves numbered `first` to `last` so that they follow leaf `after`, or to the start if
// that's 0. Returns none if a number isn't in the volume, or if `after` is one of those that move.
pub fn move_run(slots: [Slot], first: Int, last: Int, after: Int) -> List<Slot>? {
  claim if result is some(moved) { is_permutation(moved, slots) }

  if not (1 <= first <= last <= slots.size and 0 <= after <= slots.size) { return none }
  if first <= after <= last { return none }
  if after < first {
    swap_runs(slots, after, first - 1, last)
  } else {
    swap_runs(slots, first - 1, last, after)
  }
}

fn swap_runs(slots: [Slot], start: Int, middle: Int, end: Int) -> List<Slot> {
  slots[..start] + slots[middle..end] + slots[start..middle] + slots[end..]
}

// What some ranges of the current order would become in the proposed one. Returns none if that
// leaves out any of their leaves.
pub fn preview(slots: [Slot], ranges: [Range], current: Order) -> List<Range>? {
  claim (result is not none) == every page: Page {
    if reaches(ranges, current, page) { slots.has(:bound(page.leaf)) }
  }

  claim if result is some(rewritten) {
    every folio: Folio {
      covers(rewritten, folio)
        == (1 <= folio.number <= slots.size
          and slots[folio.number - 1] is :bound(leaf)
          and reaches(ranges, current, Page { leaf, side: folio.side }))
    }
  }

  (pages, kept) = (pages_in_all(current, ranges), Set.of(slots))
  if not pages.all(page => kept.has(:bound(page.leaf))) { return none }
  unused_id = (current.leaves.max() else 0) + 1
  leaves = slots.map(slot => if slot is :bound(leaf) { leaf } else { unused_id })
  ranges_of(Order { ..current, leaves }, pages)
}
