import ./foliation { back, front, label_all, span }

// Here 0 stands for a stray, and -3 for leaf 3 turned over.
pub fn slots_of(leaves: [LeafId]) -> List<Slot> {
  leaves.map(leaf => if leaf == 0 {
    Slot.stray(1)
  } else if leaf < 0 {
    Slot.turned(-leaf)
  } else {
    Slot.bound(leaf)
  })
}

test "a run of leaves moves forward, backward or to the start" {
  six = slots_of([1, 2, 3, 4, 5, 6])
  expect move_run(six, 2, 3, 6) == slots_of([1, 4, 5, 6, 2, 3])
  expect move_run(six, 4, 5, 1) == slots_of([1, 4, 5, 2, 3, 6])
  expect move_run(six, 6, 6, 0) == slots_of([6, 1, 2, 3, 4, 5])
  expect move_run(six, 3, 4, 2) == six
}

test "a run can't be backward, outside the volume, or moved into itself" {
  (first, last, after) =
    each((3, 2, 5), (0, 2, 5), (5, 7, 1), (1, 2, 7), (2, 4, 2), (2, 4, 4), (2, 4, -1))
  expect move_run(slots_of([1, 2, 3, 4, 5, 6]), first, last, after) is none
}

test "a run turns as a block, in place, and a stray goes with it" {
  six = slots_of([1, 2, -3, 0, 5, 6])
  expect turn_run(six, 2, 2) == slots_of([1, -2, -3, 0, 5, 6])
  expect turn_run(six, 3, 6) == slots_of([1, 2, -6, -5, 0, 3])
  expect turn_run(six, 1, 6) == slots_of([-6, -5, 0, 3, -2, -1])
  expect turn_run(six, 4, 4) == six
}

test "a run that's backward or outside the volume can't be turned" {
  (first, last) = each((6, 4), (0, 0), (0, 2), (7, 7), (5, 7), (Int.min_value(), Int.max_value()))
  expect turn_run(slots_of([1, 2, 3, 4, 5, 6]), first, last) is none
}

test "a preview follows a turn, and goes by how the leaves lay when the proposal was begun" {
  (granted, current) = ([span(back(1), front(2))], Order { leaves: [1, 2], turned: Set.of([2]) })
  expect preview(slots_of([-1, 2]), Set.of([2]), granted, current).map(it => label_all(it))
    == "1r, 2r"
  expect preview(slots_of([1, -2]), Set.of([2]), granted, current).map(it => label_all(it))
    == "1v, 2v"
  expect preview(slots_of([1, -2]), Set(), granted, current).map(it => label_all(it)) == "1v–2r"
}

test "a preview splits a range at a stray, and is none if the range would lose a leaf" {
  (granted, four) = ([span(back(1), front(3))], Order { leaves: [1, 2, 3, 4] })
  expect preview(slots_of([3, 1, 0, 2]), Set(), granted, four).map(it => label_all(it))
    == "1r, 2v, 4r–4v"
  expect preview(slots_of([1, 2, 4]), Set(), granted, four) is none
}
