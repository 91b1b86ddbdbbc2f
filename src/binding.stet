// Putting a volume's leaves in a new order.
import calls
import time
import server/backend { Staff, Tx }
import ../share/arrangement { Slot }
import ../share/foliation { LeafId, Page }
import ../share/numbering { Numbering, Reason, max_leaves }
import ./access { may_read }
import ./state { State }

pub data History { past: List<Numbering>, current: Numbering }

export query history(staff: Staff, db: State, id: Text) -> History {
  current = access.volume(db, staff, id).numbering
  History { past: db.past_numberings.all().under(id).values(), current }
}

// `serial` and `leaf_count` are the volume's when the curator began. Within one numbering leaves
// are only added at the end, so if those two haven't changed then nothing has.
pub data Proposal { serial: Int, leaf_count: Int, slots: List<Slot> }

// Saves the proposal as the volume's next numbering. A leaf that it leaves out is taken out.
export mutation rearrange(
  staff: Staff,
  edit db: State,
  edit tx: Tx,
  id: Text,
  proposal: Proposal,
  reason: Reason,
) {
  // Whatever the order, nobody gains or loses a page.
  claim every scholar_id: Text, volume_id: Text, page: Page, day: time.Date {
    may_read(db, scholar_id, volume_id, page, day)
      == may_read(old db, scholar_id, volume_id, page, day)
  }

  var volume = access.volume(db, staff, id)
  earlier = copy volume.numbering
  check_is_current(proposal, earlier)
  check_slots(proposal.slots, earlier)
  check_keeps_used_leaves(proposal.slots, earlier, db.leaves_in_use(id))

  var leaves = List<LeafId>()
  for slot in proposal.slots {
    match slot {
      :bound(leaf) => leaves.push(leaf)
      :stray(_) => {
        volume.last_leaf_id += 1
        leaves.push(volume.last_leaf_id)
      }
    }
  }

  volume.numbering = Numbering { serial: earlier.serial + 1, leaves, reason, since: tx.now }
  db.past_numberings.insert((id, earlier.serial), earlier)
  db.volumes.put(id, volume)
}

fn check_is_current(proposal: Proposal, current: Numbering) {
  if proposal.serial != current.serial or proposal.leaf_count != current.leaves.size {
    fail calls.invalid(
      "Nothing was saved, since this volume's leaves have changed. Start again from their new order."
    )
  }
}

fn check_slots(slots: [Slot], current: Numbering) {
  if not (1 <= slots.size <= max_leaves) { fail calls.invalid("A volume has 1 to 2,000 leaves.") }
  if slots == current.leaves.map(leaf => Slot.bound(leaf)) {
    fail calls.invalid("The leaves are already in that order.")
  }

  var unplaced = Set.of(current.leaves)
  for slot in slots {
    :bound(leaf) = slot else continue
    if not unplaced.has(leaf) {
      fail calls.invalid("That order repeats a leaf, or has one that isn't in this volume.")
    }

    unplaced.swap_remove(leaf)
  }
}

fn check_keeps_used_leaves(slots: [Slot], current: Numbering, in_use: Set<LeafId>) {
  kept = Set.of(slots)
  for at, leaf in current.leaves {
    if in_use.has(leaf) and not kept.has(:bound(leaf)) {
      fail calls.invalid("Leaf {at + 1} has been transcribed or granted, so it can't be taken out.")
    }
  }
}
