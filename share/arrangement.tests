import ./foliation { back, front, label_all, span }

// Here 0 stands for a stray.
pub fn slots_of(leaves: [LeafId]) -> List<Slot> {
  leaves.map(leaf => if leaf == 0 { Slot.stray(1) } else { Slot.bound(leaf) })
}

test "a run of leaves moves forward, backward or to the start" {
  six = slots_of([1, 2, 3, 4, 5, 6])
  expect move_run(six, 2, 3, 6) == slots_of([1, 4, 5, 6, 2, 3])
  expect move_run(six, 4, 5, 1) == slots_of([1, 4, 5, 2, 3, 6])
  expect move_run(six, 6, 6, 0) == slots_of([6, 1, 2, 3, 4, 5])
  expect move_run(six, 3, 4, 2) == six
}

test "a run can't be backward, outside the volume, or moved into itself" {
  (first, last, after) =
    each((3, 2, 5), (0, 2, 5), (5, 7, 1), (1, 2, 7), (2, 4, 2), (2, 4, 4), (2, 4, -1))
  expect move_run(slots_of([1, 2, 3, 4, 5, 6]), first, last, after) is none
}

test "a preview splits a range at a stray, and is none if the range would lose a leaf" {
  (granted, four) = ([span(back(1), front(3))], Order { leaves: [1, 2, 3, 4] })
  expect preview(slots_of([3, 1, 0, 2]), granted, four).map(it => label_all(it)) == "1r, 2v, 4r–4v"
  expect preview(slots_of([1, 2, 4]), granted, four) is none
}
