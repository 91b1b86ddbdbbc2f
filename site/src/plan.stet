// A new order that a curator is working on, and hasn't saved.
import calls
import ../../share/arrangement { Slot, turn_run }
import ../../share/opening { Opening }
import ../../share/outline { Outline }
import ../../src/binding { Proposal }

// `base` is the volume as it was when the work began.
pub data Plan { base: Outline, slots: List<Slot>, strays_made: Int = 0 }

// A leaf in its planned place. `was` is its number in the base, which a stray doesn't have.
// `is_turned` says that this plan turns it.
pub data PlannedLeaf {
  slot: Slot,
  number: Int,
  was: Int? = none,
  is_turned: Bool = false,
  opening: Opening = Opening {},
  is_in_use: Bool = false,
}

// What a slot's row is known by, so that it keeps the focus when its leaf is turned.
pub fn row_id(slot: Slot) -> Slot {
  if slot is :turned(leaf) { :bound(leaf) } else { slot }
}

pub fn Plan.new(base: Outline) -> Plan {
  Plan { base, slots: base.leaves.map(leaf => Slot.bound(leaf.id)) }
}

pub fn Plan.is_changed(self) -> Bool { @slots != @base.leaves.map(leaf => Slot.bound(leaf.id)) }

pub fn Plan.proposal(self) -> Proposal {
  Proposal { serial: @base.serial, leaf_count: @base.leaves.size, slots: @slots }
}

pub fn Plan.insert_stray(edit self, after: Int) {
  @strays_made += 1
  @slots.insert(after, :stray(@strays_made))
}

pub fn Plan.turn(edit self, first: Int, last: Int) {
  @slots = turn_run(@slots, first, last)
    else fail calls.invalid("Choose leaves from 1 to {@slots.size}, with the lower number first.")
}

pub fn Plan.planned_leaves(self) -> List<PlannedLeaf> {
  var places = Map<Slot, Int>()
  for at, leaf in @base.leaves { places[:bound(leaf.id)] = at }
  List.filled_by(@slots.size, at => {
    (slot, number) = (@slots[at], at + 1)
    place = places.get(row_id(slot)) else return PlannedLeaf { slot, number }
    leaf = @base.leaves[place]
    is_turned = slot is :turned(_)
    PlannedLeaf {
      slot,
      number,
      was: place + 1,
      is_turned,
      opening: leaf.words(turned_over: is_turned),
      is_in_use: leaf.is_in_use,
    }
  })
}

pub fn Plan.summary(self) -> Text {
  planned = @planned_leaves()
  inserted = planned.count(leaf => leaf.was is none)
  counts = [
    (inserted, "inserted"),
    (@base.leaves.size + inserted - planned.size, "taken out"),
    (planned.count(leaf => leaf.was is some(was) and was != leaf.number), "renumbered"),
    (planned.count(leaf => leaf.is_turned), "turned over"),
  ]

  counts
    .filter(((count, _)) => count > 0)
    .map(((count, fate)) => "{count.with_noun("leaf", "leaves")} {fate}")
    .join(", ")
}
