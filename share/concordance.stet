// The table that links one numbering's numbers to another's.
import ./foliation { Folio, LeafId, Side, page_at }
import ./numbering { Numbering }

// One physical leaf, and its number in each. That's none if it wasn't in the volume then.
// `is_turned` says that it's in both, and lies differently.
pub data Link { leaf: LeafId, was: Int?, now: Int?, is_turned: Bool }

// The old folio and the new one of each of the leaf's pages, if it's in both numberings.
pub fn Link.pairs(self) -> List<(Folio, Folio)> {
  claim if @was is some(was) {
    @now is none
      or result.map(pair => pair.0)
        == [Folio { number: was, side: :front }, Folio { number: was, side: :back }]
  }

  (some(was), some(now)) = (@was, @now) else return []
  Side.all.map(
    side => (Folio { number: was, side }, Folio { number: now, side: side.turned_if(@is_turned) })
  )
}

// Gives the leaves in their current order, and then any that have been taken out.
pub fn links(earlier: Numbering, current: Numbering) -> List<Link> {
  claim every link in result {
    is_number_of(link.leaf, link.was, earlier) and is_number_of(link.leaf, link.now, current)
  }

  // An old citation leads to the same physical page.
  claim every link in result {
    every (was, now) in link.pairs() {
      page_at(earlier.order(), was) == page_at(current.order(), now)
    }
  }

  claim every link in result {
    if link.is_turned { link.was is not none and link.now is not none }
  }

  claim every leaf in current.leaves {
    any link in result { link.leaf == leaf }
  }

  claim every leaf in earlier.leaves {
    any link in result { link.leaf == leaf }
  }

  leaves = current.leaves + earlier.leaves.filter(leaf => not current.leaves.has(leaf))
  leaves.map(leaf => {
    (was, now) = (earlier.number_of(leaf), current.number_of(leaf))
    lies_differently = earlier.turned.has(leaf) != current.turned.has(leaf)
    Link { leaf, was, now, is_turned: lies_differently and was is not none and now is not none }
  })
}

spec fn is_number_of(leaf: LeafId, number: Int?, numbering: Numbering) -> Bool {
  match number {
    some(n) => 1 <= n <= numbering.leaves.size and numbering.leaves[n - 1] == leaf
    none => not numbering.leaves.has(leaf)
  }
}

pub fn Link.change(self) -> Str {
  match (@was, @now) {
    (none, _) => "Inserted"
    (_, none) => "Taken out"
    _ if @is_turned => "Turned over"
    else => if @was == @now { "" } else { "Renumbered" }
  }
}

test "a leaf may be unmoved, inserted, renumbered or taken out" {
  earlier = Numbering { serial: 1, leaves: [1, 2, 3], reason: "First", since: Moment.epoch() }
  found = links(earlier, Numbering { ..earlier, serial: 2, leaves: [1, 4, 2] })
  expect found.map(link => Text(link.change())) == ["", "Inserted", "Renumbered", "Taken out"]
}

test "a leaf is turned over only if it's in both numberings, and lies differently" {
  earlier = Numbering {
    serial: 2,
    leaves: [1, 2, 3, 4],
    reason: "Turned",
    since: Moment.epoch(),
    turned: Set.of([1, 2, 4]),
  }

  found = links(earlier, Numbering {
    ..earlier,
    serial: 4,
    leaves: [1, 3, 2, 5],
    turned: Set.of([1, 3, 5]),
  })

  expect found.map(link => link.is_turned) == [false, true, true, false, false]
  expect found.map(link => Text(link.change()))
    == ["", "Turned over", "Turned over", "Inserted", "Taken out"]
}
