// The orders that a volume's leaves have been in.
import json { Json }
import ./foliation { Folio, LeafId, Page }

pub const max_leaves = 2_000

pub type LeafCount = Int where 1 <= it <= max_leaves, "Enter a number from 1 to 2,000."

pub type Reason = Text
  where not it.is_blank() and it.char_count() <= 300, "Give a reason, in up to 300 characters."

// A volume's first numbering has the serial 1. Leaf number 1 is `leaves[0]`.
pub data Numbering { serial: Int, leaves: List<LeafId>, reason: Reason, since: Moment }

pub Numbering is Json

pub fn Numbering.number_of(self, leaf: LeafId) -> Int? { @leaves.find(leaf).map(at => at + 1) }

pub fn Numbering.folio_of(self, page: Page) -> Folio? {
  Folio { number: try @number_of(page.leaf), side: page.side }
}
