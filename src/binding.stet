// Putting a volume's leaves in a new order, and turning them over.
import calls
import time
import server/backend { Staff, Tx }
import ../share/arrangement { Slot, keeps, kept_leaves, preview, proposed_page, turned_after }
import ../share/foliation { Folio, LeafId, Page, page_at }
import ../share/numbering { Numbering, Reason, max_leaves }
import ../share/opening { Openings }
import ./access { are_their_ranges, may_read, opening_on }
import ./leaves
import ./state { State }

// `openings` has the words for the table of numbers, which there isn't until a renumbering.
pub data History { past: List<Numbering>, current: Numbering, openings: Openings }

export query history(staff: Staff, db: State, id: Text) -> History {
  claim if succeeds { db.volumes.row(id)?.numbering == result.current }
  claim if succeeds { db.are_past_numberings(result.past, id) }

  // Just the leaves that are in the volume have words: the front's, or the back's if that's blank.
  claim if succeeds and not result.past.is_empty() {
    result.openings.map(pair => pair.0) == result.current.leaves
  }

  claim if succeeds {
    every (leaf, words) in result.openings {
      front = opening_on(db, id, result.current.order().page_on(leaf, :front))
      back = opening_on(db, id, result.current.order().page_on(leaf, :back))
      words == (if front.words == "" { back } else { front })
    }
  }

  current = access.volume(db, staff, id).numbering
  past = db.past_numberings_of(id)
  if past.is_empty() { return History { past, current, openings: [] } }
  openings = leaves.outline(staff, db, id).leaves.map(leaf => (leaf.id, leaf.words()))
  History { past, current, openings }
}

// `serial` and `leaf_count` are the volume's when the curator began. Within one numbering leaves
// are only added at the end, so if those two haven't changed then nothing has.
pub data Proposal { serial: Int, leaf_count: Int, slots: List<Slot> }

// Saves the proposal as the volume's next numbering. A leaf that it leaves out is taken out.
export mutation rearrange(
  staff: Staff,
  edit db: State,
  edit tx: Tx,
  id: Text,
  proposal: Proposal,
  reason: Reason,
) {
  // Whatever the order, nobody gains or loses a page.
  claim every scholar_id: Text, volume_id: Text, page: Page, day: time.Date {
    may_read(db, scholar_id, volume_id, page, day)
      == may_read(old db, scholar_id, volume_id, page, day)
  }

  claim succeeds == is_acceptable(old db, id, proposal)

  // What's saved is the order that was proposed, and no other volume changes.
  claim if succeeds {
    (old db).volumes.row(id) is some(was)
      and db.volumes.row(id) is some(now)
      and now.numbering.leaves.size == proposal.slots.size
      and fills(now.numbering.leaves, proposal.slots, was.last_leaf_id, now.last_leaf_id)
      and (now.numbering.serial == proposal.serial + 1 and now.numbering.reason == reason)
      and now.details == was.details
      and db.volumes.differs_only_at((old db).volumes, id)
  }

  // Each page lies where it was proposed, so a leaf that isn't turned again stays as it lay.
  claim if succeeds and (old db).is_valid() {
    (old db).volumes.row(id)?.numbering is some(was)
      and db.volumes.row(id)?.numbering is some(now)
      and every folio: Folio {
        if proposed_page(proposal.slots, was.turned, folio) is some(page) {
          page_at(now.order(), folio) == page
        }
      }
  }

  // A stray comes in blank and unturned, and is in nobody's grant.
  claim if succeeds and (old db).is_valid() and db.volumes.row(id) is some(now) {
    every at, leaf in now.numbering.leaves {
      if proposal.slots.get(at) is some(:stray(_)) {
        not db.is_in_use(id, leaf) and not now.numbering.turned.has(leaf)
      }
    }
  }

  var volume = access.volume(db, staff, id)
  earlier = copy volume.numbering
  check_is_current(proposal, earlier)
  check_slots(proposal.slots, earlier)
  check_keeps_used_leaves(proposal.slots, earlier, db.leaves_in_use(id))

  leaves = name_strays(proposal.slots, edit volume.last_leaf_id)
  volume.numbering = Numbering {
    serial: earlier.serial + 1,
    leaves,
    reason,
    since: tx.now,
    turned: turned_after(proposal.slots, earlier.turned),
  }

  db.past_numberings.insert((id, earlier.serial), earlier)
  db.volumes.put(id, volume)
}

// The ranges that a curator is shown before saving are the ones that the scholar has afterward.
// Nothing calls this.
pub fn preview_comes_true(
  staff: Staff,
  edit db: State,
  edit tx: Tx,
  id: Text,
  proposal: Proposal,
  reason: Reason,
  scholar_id: Text,
  today: time.Date,
) -> ProofOnly<Bool> {
  claim if succeeds and (old db).is_valid() { result }

  earlier = access.volume(db, staff, id).numbering.order()
  ranges = access.permitted_ranges(db, scholar_id, id, today)
  proof if db.is_valid() {
    access.ranges_reach_each_page_once(ranges, db, scholar_id, id, earlier, today)
  }

  previewed = preview(proposal.slots, earlier.turned, ranges, earlier)
  rearrange(staff, edit db, edit tx, id, proposal, reason)
  proof_only(previewed is some(shown) and are_their_ranges(shown, db, scholar_id, id, today))
}

// It was begun from the volume as it is now, and keeps each leaf that's in use.
spec fn is_acceptable(db: State, id: Str, proposal: Proposal) -> Bool {
  db.volumes.row(id)?.numbering is some(current)
    and (proposal.serial == current.serial and proposal.leaf_count == current.leaves.size)
    and is_new_order(proposal.slots, current.leaves)
    and every leaf in current.leaves {
      if db.is_in_use(id, leaf) { keeps(proposal.slots, leaf) }
    }
}

// Returns the leaves' ids, giving each stray the one after `last_id`.
fn name_strays(slots: [Slot], edit last_id: LeafId) -> List<LeafId> {
  claim old last_id <= last_id and result.size == slots.size
  claim fills(result, slots, old last_id, last_id)

  var leaves = List<LeafId>()
  for slot in slots {
    match slot {
      :bound(leaf) | :turned(leaf) => leaves.push(leaf)
      :stray(_) => {
        last_id += 1
        leaves.push(last_id)
      }
    }
  }

  leaves
}

// Each leaf is in its slot, and each stray has an id of its own, which is above `used`.
spec fn fills(leaves: [LeafId], slots: [Slot], used: LeafId, latest: LeafId) -> Bool {
  leaves.size <= slots.size and every at in 0..leaves.size {
    match slots[at] {
      :bound(leaf) | :turned(leaf) => leaves[at] == leaf
      :stray(_) => used < leaves[at] <= latest and every earlier in 0..at {
        if slots[earlier] is :stray(_) { leaves[earlier] < leaves[at] }
      }
    }
  }
}

// It's within the limits, moves some page, and neither invents nor repeats a leaf.
spec fn is_new_order(slots: [Slot], leaves: [LeafId]) -> Bool {
  1 <= slots.size <= 2_000
    and slots != leaves.map(leaf => Slot.bound(leaf))
    and has_only_once(slots, leaves)
}

spec fn has_only_once(slots: [Slot], leaves: [LeafId]) -> Bool {
  every at in 0..slots.size {
    if slots[at].leaf() is some(leaf) {
      leaves.has(leaf) and every earlier in 0..at { slots[earlier].leaf() != leaf }
    }
  }
}

fn check_is_current(proposal: Proposal, current: Numbering) {
  if proposal.serial != current.serial or proposal.leaf_count != current.leaves.size {
    fail calls.invalid(
      "Nothing was saved, since this volume's leaves have changed. Start again from their new order."
    )
  }
}

fn check_slots(slots: [Slot], current: Numbering) {
  claim succeeds == is_new_order(slots, current.leaves)

  if not (1 <= slots.size <= max_leaves) { fail calls.invalid("A volume has 1 to 2,000 leaves.") }
  if slots == current.leaves.map(leaf => Slot.bound(leaf)) {
    fail calls.invalid("The leaves are already in that order.")
  }

  var unplaced = Set.of(current.leaves)
  for at, slot in slots {
    invariant has_only_once(slots[..at], current.leaves)
    invariant every leaf: LeafId {
      unplaced.has(leaf) == (current.leaves.has(leaf) and not keeps(slots[..at], leaf))
    }

    leaf = slot.leaf() else continue
    if not unplaced.has(leaf) {
      fail calls.invalid("That order repeats a leaf, or has one that isn't in this volume.")
    }

    unplaced.swap_remove(leaf)
  }
}

fn check_keeps_used_leaves(slots: [Slot], current: Numbering, in_use: Set<LeafId>) {
  claim succeeds == every leaf in current.leaves {
    if in_use.has(leaf) { keeps(slots, leaf) }
  }

  kept = kept_leaves(slots)
  for at, leaf in current.leaves {
    if in_use.has(leaf) and not kept.has(leaf) {
      fail calls.invalid("Leaf {at + 1} has been transcribed or granted, so it can't be taken out.")
    }
  }
}
