import ../../share/foliation { LeafId, back, front, label_all, span }
import ../../share/opening { Opening }
import ../../share/outline { Leaf }

pub fn outline_of(serial: Int, ids: [LeafId], turned: [LeafId] = []) -> Outline {
  leaves = ids.map(id => Leaf { id, front: Opening {}, back: Opening {}, is_in_use: false })
  Outline { serial, leaves, turned: Set.of(turned) }
}

// 2v–3r of three leaves, in numbering 1.
fn sample() -> Selection {
  var work = Selection(outline_of(1, [1, 2, 3]))
  work.choice = work.choice.after_click(back(2)).after_click(front(3))
  work
}

test "a form keeps its numbering and its choice until the curator looks again" {
  var work = sample()
  (longer, renumbered) = (outline_of(1, [1, 2, 3, 4]), outline_of(2, [4, 1, 2, 3]))
  work.keep_up(longer)
  work.keep_up(renumbered)
  expect work.seen == longer and work.chosen() == span(back(2), front(3))
  work.look_again(renumbered)
  expect work.seen == renumbered and work.chosen() is none
}

test "a choice is found wherever its leaves have gone, unless they were taken out" {
  expect label_all(sample().found_in(outline_of(2, [3, 2, 1]))) == "1r, 2v"
  expect label_all(sample().found_in(outline_of(2, [1, 3]))) == "2r"
  expect sample().found_in(outline_of(2, [1])).is_empty()
}

test "a choice is found on the other side of a leaf that's turned over, or turned back" {
  turned = outline_of(2, [1, 2, 3], turned: [3])
  var work = sample()
  expect label_all(work.found_in(turned)) == "2v, 3v"
  work.look_again(turned)
  work.choice = sample().choice
  expect label_all(work.found_in(outline_of(3, [1, 2, 3], turned: [2]))) == "2r, 3v"
}
