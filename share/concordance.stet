// The table that links one numbering's numbers to another's.
import ./foliation { LeafId }
import ./numbering { Numbering }

// One physical leaf, and its number in each. That's none if it wasn't in the volume then.
pub data Link { leaf: LeafId, was: Int?, now: Int? }

// Gives the leaves in their current order, and then any that have been taken out.
pub fn links(earlier: Numbering, current: Numbering) -> List<Link> {
  claim every link in result {
    is_number_of(link.leaf, link.was, earlier) and is_number_of(link.leaf, link.now, current)
  }

  claim every leaf in current.leaves {
    any link in result { link.leaf == leaf }
  }

  claim every leaf in earlier.leaves {
    any link in result { link.leaf == leaf }
  }

  leaves = current.leaves + earlier.leaves.filter(leaf => not current.leaves.has(leaf))
  leaves.map(leaf => Link { leaf, was: earlier.number_of(leaf), now: current.number_of(leaf) })
}

spec fn is_number_of(leaf: LeafId, number: Int?, order: Numbering) -> Bool {
  match number {
    some(n) => 1 <= n <= order.leaves.size and order.leaves[n - 1] == leaf
    none => not order.leaves.has(leaf)
  }
}

pub fn Link.change(self) -> Str {
  match (@was, @now) {
    (none, _) => "Inserted"
    (_, none) => "Taken out"
    else => if @was == @now { "" } else { "Renumbered" }
  }
}

test "a leaf may be unmoved, inserted, renumbered or taken out" {
  earlier = Numbering { serial: 1, leaves: [1, 2, 3], reason: "First", since: Moment.epoch() }
  found = links(earlier, Numbering { ..earlier, serial: 2, leaves: [1, 4, 2] })
  expect found.map(link => Text(link.change())) == ["", "Inserted", "Renumbered", "Taken out"]
}
