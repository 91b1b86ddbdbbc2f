// The orders that a volume's leaves have been in.
import json { Json }
import ./foliation { Folio, LeafId, Order, Page, page_at }

pub const max_leaves = 2_000

pub type LeafCount = Int where 1 <= it <= max_leaves, "Enter a number from 1 to 2,000."

pub type Reason = Text
  where not it.is_blank() and it.char_count() <= 300, "Give a reason, in up to 300 characters."

// A volume's first numbering has the serial 1. Leaf number 1 is `leaves[0]`. `turned` has all the
// leaves that lie the other way round from when they joined the volume, whenever that was done.
pub data Numbering {
  serial: Int,
  leaves: List<LeafId>,
  reason: Reason,
  since: Moment,
  turned: Set<LeafId> = Set(),
}

pub Numbering is Json

pub fn Numbering.order(self) -> Order { Order { leaves: @leaves, turned: @turned } }

pub fn Numbering.number_of(self, leaf: LeafId) -> Int? { @leaves.find(leaf).map(at => at + 1) }

pub fn Numbering.folio_of(self, page: Page) -> Folio? {
  claim (result is not none) == @leaves.has(page.leaf)
  claim if result is some(folio) { page_at(@order(), folio) == page }

  Folio { number: try @number_of(page.leaf), side: page.side.turned_if(@turned.has(page.leaf)) }
}
