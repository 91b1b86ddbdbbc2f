// An order of leaves that a curator is proposing.
import ./foliation { LeafId }

// A stray has no id until it's saved. Its number only tells it from the proposal's other strays.
pub type Slot = bound(LeafId) | stray(Int)

// Moves the leaves numbered `first` to `last` so that they follow leaf `after`, or to the start if
// that's 0. Returns none if a number isn't in the volume, or if `after` is one of those that move.
pub fn move_run(slots: [Slot], first: Int, last: Int, after: Int) -> List<Slot>? {
  claim if result is some(moved) { is_permutation(moved, slots) }

  if not (1 <= first <= last <= slots.size and 0 <= after <= slots.size) { return none }
  if first <= after <= last { return none }
  if after < first {
    swap_runs(slots, after, first - 1, last)
  } else {
    swap_runs(slots, first - 1, last, after)
  }
}

fn swap_runs(slots: [Slot], start: Int, middle: Int, end: Int) -> List<Slot> {
  slots[..start] + slots[middle..end] + slots[start..middle] + slots[end..]
}
