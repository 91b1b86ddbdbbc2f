// An order of leaves that a curator is proposing.
import ./foliation {
  Folio, LeafId, Order, Page, Range, covers, pages_in_all, place, ranges_of, reaches,
}

// A `bound` leaf lies as it did when the proposal was begun, and a `turned` one the other way
// round. A stray has no id until it's saved. Its number only tells it from the proposal's other
// strays.
pub type Slot = bound(LeafId) | turned(LeafId) | stray(Int)

pub fn Slot.leaf(self) -> LeafId? {
  match self {
    :bound(leaf) | :turned(leaf) => leaf
    :stray(_) => none
  }
}

// A stray is blank on both sides, so it's the same either way round.
fn Slot.turned_over(self) -> Slot {
  match self {
    :bound(leaf) => :turned(leaf)
    :turned(leaf) => :bound(leaf)
    :stray(_) => self
  }
}

pub spec fn keeps(slots: [Slot], leaf: LeafId) -> Bool {
  slots.has(:bound(leaf)) or slots.has(:turned(leaf))
}

pub fn kept_leaves(slots: [Slot]) -> Set<LeafId> {
  claim every leaf: LeafId { result.has(leaf) == keeps(slots, leaf) }

  Set.of(slots.filter_map(slot => slot.leaf()))
}

// The page that a proposal puts at a folio, or none on a stray. `turned` has the leaves that were
// already turned when it was begun.
pub spec fn proposed_page(slots: [Slot], turned: Set<LeafId>, folio: Folio) -> Page? {
  if folio.number < 1 or folio.number > slots.size { return none }
  match slots[folio.number - 1] {
    :bound(leaf) => Page { leaf, side: folio.side.turned_if(turned.has(leaf)) }
    :turned(leaf) => Page { leaf, side: folio.side.turned_if(not turned.has(leaf)) }
    :stray(_) => none
  }
}

// The leaves that will lie turned once a proposal is saved, given those that did when it was begun.
pub fn turned_after(slots: [Slot], turned: Set<LeafId>) -> Set<LeafId> {
  claim every leaf: LeafId {
    result.has(leaf) == slots.has(if turned.has(leaf) { :bound(leaf) } else { :turned(leaf) })
  }

  var leaves = Set<LeafId>()
  for slot in slots {
    leaf = slot.leaf() else continue
    if (slot is :turned(_)) != turned.has(leaf) { leaves.add(leaf) }
  }

  leaves
}

// Moves the leaves numbered `first` to `last` so that they follow leaf `after`, or to the start if
// that's 0. Returns none if a number isn't in the volume, or if `after` is one of those that move.
pub fn move_run(slots: [Slot], first: Int, last: Int, after: Int) -> List<Slot>? {
  claim if result is some(moved) { is_permutation(moved, slots) }

  if not (1 <= first <= last <= slots.size and 0 <= after <= slots.size) { return none }
  if first <= after <= last { return none }
  if after < first {
    swap_runs(slots, after, first - 1, last)
  } else {
    swap_runs(slots, first - 1, last, after)
  }
}

fn swap_runs(slots: [Slot], start: Int, middle: Int, end: Int) -> List<Slot> {
  slots[..start] + slots[middle..end] + slots[start..middle] + slots[end..]
}

// Turns the leaves numbered `first` to `last` over as one block. Returns none if the run is
// backward, or isn't in the volume.
pub fn turn_run(slots: [Slot], first: Int, last: Int) -> List<Slot>? {
  claim (result is not none) == (1 <= first <= last <= slots.size)

  // The run's pages are in exactly the reverse order, and no other page has moved.
  claim if result is some(after) {
    after.size == slots.size and every turned: Set<LeafId>, was: Folio, now: Folio {
      if turn_takes(was, now, first, last) {
        proposed_page(after, turned, now) == proposed_page(slots, turned, was)
      }
    }
  }

  if not (1 <= first <= last <= slots.size) { return none }
  slots[..first - 1]
    + slots[first - 1..last].reversed().map(slot => slot.turned_over())
    + slots[last..]
}

// Whether a turn should take the page at `was` to `now`. Within the run, it ends up as far from the
// end as it was from the start.
spec fn turn_takes(was: Folio, now: Folio, first: Int, last: Int) -> Bool {
  if was.number < first or was.number > last { return now == was }
  (start, end) = (Folio { number: first, side: :front }, Folio { number: last, side: :back })
  place(end) - place(now) == place(was) - place(start)
}

pub proof fn turning_again_restores(slots: [Slot], first: Int, last: Int) {
  claim if turn_run(slots, first, last) is some(once) { turn_run(once, first, last) == slots }
}

// What some ranges of the current order would become in the proposed one. Returns none if that
// leaves out any of their leaves. `turned` has those that were turned when the proposal was begun.
pub fn preview(
  slots: [Slot],
  turned: Set<LeafId>,
  ranges: [Range],
  current: Order,
) -> List<Range>? {
  claim (result is not none) == every page: Page {
    if reaches(ranges, current, page) { keeps(slots, page.leaf) }
  }

  claim if result is some(rewritten) and lays_each_one_way(slots) {
    every folio: Folio {
      covers(rewritten, folio)
        == (proposed_page(slots, turned, folio) is some(page) and reaches(ranges, current, page))
    }
  }

  (pages, kept) = (pages_in_all(current, ranges), kept_leaves(slots))
  if not pages.all(page => kept.has(page.leaf)) { return none }
  unused_id = (current.leaves.max() else 0) + 1
  leaves = slots.map(slot => slot.leaf() else unused_id)
  ranges_of(Order { leaves, turned: turned_after(slots, turned) }, pages)
}

// Only a proposal that repeats a leaf, and so is refused, can have it both ways round.
pub spec fn lays_each_one_way(slots: [Slot]) -> Bool {
  every leaf: LeafId { not (slots.has(:bound(leaf)) and slots.has(:turned(leaf))) }
}
