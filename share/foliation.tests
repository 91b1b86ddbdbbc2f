pub fn front(number: Int) -> Folio { Folio { number, side: :front } }
pub fn back(number: Int) -> Folio { Folio { number, side: :back } }
pub fn span(first: Folio, last: Folio) -> Range { Range { first, last } }

const ten_leaves: List<LeafId> = [1, 2, 3, 4, 5, 6, 7, 8, 9, 10]

// Grants 3v–9r of ten leaves, and then writes it for another order.
fn rewritten(leaves: List<LeafId>, turned: [LeafId] = []) -> Text {
  later = Order { leaves, turned: Set.of(turned) }
  label_all(rewrite([span(back(3), front(9))], Order { leaves: ten_leaves }, later))
}

test "a range takes only the sides that it names from the leaves at its ends" {
  expect pages_in(Order { leaves: [7, 4, 9] }, span(back(1), front(3))) == [
    Page { leaf: 7, side: :back },
    Page { leaf: 4, side: :front },
    Page { leaf: 4, side: :back },
    Page { leaf: 9, side: :front },
  ]
}

test "a range is rewritten to follow its leaves" {
  expect rewritten(ten_leaves) == "3v–9r"
  expect rewritten([11, 1, 2, 3, 4, 5, 6, 7, 8, 9, 10]) == "4v–10r"
  expect rewritten([1, 2, 3, 4, 5, 11, 6, 7, 8, 9, 10]) == "3v–5v, 7r–10r"
  expect rewritten([1, 2, 4, 5, 6, 7, 8, 9, 3, 10]) == "3r–8r, 9v"
  expect rewritten(ten_leaves.reversed()) == "2r, 3r–7v, 8v"
}

test "a range names the sides as they lie" {
  expect pages_in(Order { leaves: [7, 4, 9], turned: Set.of([7, 4]) }, span(back(1), front(3))) == [
    Page { leaf: 7, side: :front },
    Page { leaf: 4, side: :back },
    Page { leaf: 4, side: :front },
    Page { leaf: 9, side: :front },
  ]
}

test "a range is rewritten to follow the pages of a leaf that's turned over" {
  expect rewritten(ten_leaves, turned: [3]) == "3r, 4r–9r"
  expect rewritten(ten_leaves, turned: [1, 5]) == "3v–9r"
  expect rewritten([1, 2, 3, 4, 5, 6, 7, 10, 9, 8], turned: [8, 9, 10]) == "3v–7v, 9v–10v"
  expect rewritten(ten_leaves.reversed(), turned: ten_leaves) == "2v–8r"
}

test "a range has to run forward, inside the volume" {
  expect span(front(1), back(10)).fits(10) and span(back(4), back(4)).fits(10)
  expect not span(back(4), front(4)).fits(10)
  expect not span(front(0), back(2)).fits(10)
  expect not span(front(1), front(11)).fits(10)
}

test "any pages come back from their ranges" (
  leaves: List<u8>,
  turned: List<u8>,
  chosen: List<(u8, Side)>,
) {
  order = Order {
    leaves: leaves.map(leaf => Int(leaf % 16)),
    turned: Set.of(turned.map(leaf => Int(leaf % 16))),
  }

  pages = Set.of(chosen.map(((leaf, side)) => Page { leaf: leaf % 16, side }))
  read_back = ranges_of(order, pages).flat_map(range => pages_in(order, range))
  expect read_back.all(page => pages.has(page))
  for page in pages { expect read_back.has(page) == order.leaves.has(page.leaf) }
}
