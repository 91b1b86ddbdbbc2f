// One scholar's permission to read some pages of one volume.
import time
import server/store
import ../share/foliation { LeafId, Page, Range }

// What was granted, which never changes. Only `pages` says what may be read. `range` and `serial`
// are a record of how the curator wrote it, and in which numbering.
pub data Terms {
  scholar_id: Text,
  volume_id: Text,
  pages: List<Page>,
  range: Range,
  serial: Int,
  last_day: time.Date?,
  granted: Signature,
}

// A leaf comes twice if both of its sides were granted.
pub fn Terms.leaves(self) -> List<LeafId> {
  claim every leaf: LeafId {
    result.has(leaf) == (any page in @pages { page.leaf == leaf })
  }

  @pages.map(page => page.leaf)
}

pub data Signature { curator_id: Text, at: Moment }

pub data Grant { terms: Terms, revoked: Signature? = none }

pub type Status = in_force | expired | revoked

pub fn Grant.status(self, today: time.Date) -> Status {
  if @revoked is not none { return :revoked }
  if @terms.last_day is some(last_day) and last_day < today { :expired } else { :in_force }
}

// What a grant is meant to allow. Claims compare the code with this, so it doesn't call `status`.
pub spec fn Grant.opens(self, volume_id: Str, page: Page, today: time.Date) -> Bool {
  @terms.volume_id == volume_id
    and @terms.pages.has(page)
    and @revoked is none
    and if @terms.last_day is some(last_day) { today <= last_day }
}

pub spec fn Grant.names(self, leaf: LeafId) -> Bool {
  any page in @terms.pages { page.leaf == leaf }
}

pub data GrantIndexes { scholar: store.Index<Text>, volume: store.Index<Text> }

pub GrantIndexes is store.Indexes<Text, Grant> {
  fn add_keys(edit self, _id: Text, grant: Grant) {
    @scholar.add(grant.terms.scholar_id)
    @volume.add(grant.terms.volume_id)
  }
}
