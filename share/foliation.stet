// Physical pages, and the numbers that they go by. A Page is the same piece of paper for good,
// while a Folio such as 3v only means something in one order of a volume's leaves. Permissions are
// saved as Pages, and turned into Folios to be shown.

pub type Side = front | back

// A leaf keeps its id wherever it's moved, and no other leaf of its volume ever gets it.
pub type LeafId = Int

// `side` is as the leaf lay when it joined the volume, so it's never shown.
pub data Page { leaf: LeafId, side: Side }

// `number` is the leaf's place in the volume, counted from 1, and `side` is as the leaf lies there.
pub data Folio { number: Int, side: Side }

// How a volume's leaves lie. Those in `turned` are the other way round from when they joined it.
pub data Order { leaves: List<LeafId>, turned: Set<LeafId> = Set() }

pub fn Side.turned_if(self, is_turned: Bool) -> Side {
  claim (result != self) == is_turned

  if not is_turned { return self }
  if self is :front { :back } else { :front }
}

// The page that lies on this side of a leaf.
pub fn Order.page_on(self, leaf: LeafId, side: Side) -> Page {
  Page { leaf, side: side.turned_if(@turned.has(leaf)) }
}

// The side of its leaf that a page lies on.
spec fn Order.side_of(self, page: Page) -> Side { page.side.turned_if(@turned.has(page.leaf)) }

// A range includes both of its ends.
pub data Range { first: Folio, last: Folio }

pub fn Folio.is_before(self, other: Folio) -> Bool {
  @number < other.number or (@number == other.number and @side is :front and other.side is :back)
}

pub fn Range.has(self, folio: Folio) -> Bool {
  // Everything else rests on this, so it's checked against plain counting.
  claim result == (place(@first) <= place(folio) <= place(@last))

  not folio.is_before(@first) and not @last.is_before(folio)
}

// How many pages a reader passes before coming to this one.
pub spec fn place(folio: Folio) -> Int {
  2 * (folio.number - 1) + (if folio.side is :back { 1 } else { 0 })
}

// Whether the range runs forward, and lies inside a volume of this many leaves.
pub fn Range.fits(self, leaf_count: Int) -> Bool {
  claim result == (0 <= place(@first) <= place(@last) < 2 * leaf_count)

  1 <= @first.number and @last.number <= leaf_count and not @last.is_before(@first)
}

// Returns the page that has this folio when the leaves are in this order.
pub fn page_at(order: Order, folio: Folio) -> Page? {
  // Most claims rest on this, so it has its own.
  claim (result is not none) == (1 <= folio.number <= order.leaves.size)
  claim every at in 0..order.leaves.size {
    if folio.number == at + 1 {
      result is some(page)
        and page.leaf == order.leaves[at]
        and (page.side != folio.side) == order.turned.has(page.leaf)
    }
  }

  if folio.number < 1 or folio.number > order.leaves.size { return none }
  order.page_on(order.leaves[folio.number - 1], folio.side)
}

// Returns the pages that a range names, in reading order.
pub fn pages_in(order: Order, range: Range) -> List<Page> {
  claim every page: Page {
    result.has(page) == (any at in 0..order.leaves.size {
      order.leaves[at] == page.leaf
        and range.has(Folio { number: at + 1, side: order.side_of(page) })
    })
  }

  var pages = List<Page>()
  for at, leaf in order.leaves {
    if range.has(Folio { number: at + 1, side: :front }) { pages.push(order.page_on(leaf, :front)) }
    if range.has(Folio { number: at + 1, side: :back }) { pages.push(order.page_on(leaf, :back)) }
  }

  pages
}

pub fn pages_in_all(order: Order, ranges: [Range]) -> Set<Page> {
  claim every page: Page { result.has(page) == reaches(ranges, order, page) }

  var pages = Set<Page>()
  for range in ranges { pages.extend(pages_in(order, range)) }
  pages
}

// Writes a set of pages as ranges, in the numbers that this order gives them.
pub fn ranges_of(order: Order, pages: Set<Page>) -> List<Range> {
  // The ranges cover these pages, and nothing else.
  claim every folio: Folio { covers(result, folio) == is_among(order, pages, folio) }
  claim are_tidy(result)

  var ranges = List<Range>()
  for at, leaf in order.leaves {
    invariant every folio: Folio {
      covers(ranges, folio) == (folio.number <= at and is_among(order, pages, folio))
    }

    // So this leaf's folios come after all of the ranges, as `extend` needs.
    invariant are_tidy(ranges) and every range in ranges { range.last.number <= at }

    number = at + 1
    if pages.has(order.page_on(leaf, :front)) {
      extend(edit ranges, Folio { number, side: :front })
    }

    if pages.has(order.page_on(leaf, :back)) { extend(edit ranges, Folio { number, side: :back }) }
  }

  ranges
}

// Writes the pages that some ranges name in one order as ranges in another.
pub fn rewrite(ranges: [Range], earlier: Order, later: Order) -> List<Range> {
  claim every folio: Folio {
    covers(result, folio)
      == (page_at(later, folio) is some(page) and reaches(ranges, earlier, page))
  }

  ranges_of(later, pages_in_all(earlier, ranges))
}

// Adds a folio that comes after all of the ranges, to the last of them if it can.
fn extend(edit ranges: List<Range>, folio: Folio) {
  proved require are_tidy(ranges) and every range in ranges { place(range.last) < place(folio) }
  claim are_tidy(ranges) and every range in ranges { place(range.last) <= place(folio) }
  claim every other: Folio {
    covers(ranges, other) == (covers(old ranges, other) or other == folio)
  }

  if edit ranges.last() is some(range) and folio.follows(range.last) {
    range.last = folio
  } else {
    ranges.push(Range { first: folio, last: folio })
  }
}

fn Folio.follows(self, other: Folio) -> Bool {
  match other.side {
    :front => @side is :back and @number == other.number
    :back => @side is :front and @number > other.number and @number - 1 == other.number
  }
}

// Whether any of the ranges has this folio.
pub fn includes(ranges: [Range], folio: Folio) -> Bool {
  claim result == covers(ranges, folio)

  ranges.any(range => range.has(folio))
}

pub spec fn covers(ranges: [Range], folio: Folio) -> Bool {
  any i in 0..ranges.size { ranges[i].has(folio) }
}

// Whether someone who turns through the ranges comes to this page.
pub spec fn reaches(ranges: [Range], order: Order, page: Page) -> Bool {
  any at in 0..order.leaves.size {
    order.leaves[at] == page.leaf
      and covers(ranges, Folio { number: at + 1, side: order.side_of(page) })
  }
}

pub spec fn is_among(order: Order, pages: Set<Page>, folio: Folio) -> Bool {
  page_at(order, folio) is some(page) and pages.has(page)
}

// Each range runs forward, and they're in order with a gap after each, so no two could be joined.
spec fn are_tidy(ranges: [Range]) -> Bool {
  (every range in ranges { place(range.first) <= place(range.last) })
    and every i in 1..ranges.size { place(ranges[i - 1].last) + 1 < place(ranges[i].first) }
}

// ## Counting pages

pub fn Folio.pages_before(self) -> Int { 2 * (@number - 1) + Int(@side) }

fn folio_with_pages_before(count: Int) -> Folio {
  Folio { number: count / 2 + 1, side: if count % 2 == 0 { :front } else { :back } }
}

pub fn Range.page_count(self) -> Int { @last.pages_before() - @first.pages_before() + 1 }

pub fn page_count(ranges: [Range]) -> Int { ranges.sum(range => range.page_count()) }

// ## Turning pages

pub fn next_in(ranges: [Range], folio: Folio) -> Folio? {
  range = try ranges.first_where(it => folio.is_before(it.last))
  if range.has(folio) { folio_with_pages_before(folio.pages_before() + 1) } else { range.first }
}

pub fn previous_in(ranges: [Range], folio: Folio) -> Folio? {
  range = try ranges.last_where(it => it.first.is_before(folio))
  if range.has(folio) { folio_with_pages_before(folio.pages_before() - 1) } else { range.last }
}

// ## As people write them

// For recto and verso.
pub table Side.letter(self) -> Str {
  :front => "r"
  :back  => "v"
}

pub fn Folio.label(self) -> Text { "{@number}{@side.letter()}" }

pub fn Range.label(self) -> Text {
  if @first == @last { @first.label() } else { "{@first.label()}–{@last.label()}" }
}

pub fn label_all(ranges: [Range]) -> Text { ranges.map(range => range.label()).join(", ") }
