// Who may see what. Queries and mutations get their rows from these functions. One that takes
// `Staff` is for curators, since the server gives that to nobody else.
import calls
import time
import server/backend { Staff, User }
import server/private_rows
import ../share/foliation { Folio, LeafId, Order, Page, Range, covers, page_at, ranges_of, reaches }
import ../share/opening { Opening }
import ./grant { Grant }
import ./state { State, Transcription, Volume }

// What's written on a page. Claims compare the code with this, so it doesn't call `unlock`.
pub spec fn text_on(db: State, volume_id: Str, page: Page) -> Text {
  stored = db.transcriptions.row((volume_id, page.leaf)) else return ""
  leaf = stored.read(private_rows.read_as(volume_id)) else return ""
  if page.side is :front { leaf.front } else { leaf.back }
}

pub spec fn opening_on(db: State, volume_id: Str, page: Page) -> Opening {
  opening.of_page(text_on(db, volume_id, page))
}

// ## Curators

pub fn volume(db: State, _: Staff, id: Str) -> Volume {
  db.volumes.get(id) else fail calls.not_found("There's no such volume.")
}

pub fn all_volumes(db: State, _: Staff) -> List<(Text, Volume)> { db.volumes.all().to_list() }

pub fn transcription(db: State, _: Staff, volume_id: Str, leaf: LeafId) -> Transcription {
  unlock(db, volume_id, leaf)
}

pub fn saved_grant(db: State, _: Staff, id: Str) -> Grant {
  db.grants.get(id) else fail calls.not_found("There's no such grant.")
}

// The ids of those who have ever had a grant in this volume.
pub fn scholars_of(db: State, _: Staff, volume_id: Str) -> List<Text> {
  in_volume = db.grants.all_with_key(it => it.volume, volume_id).values()
  in_volume.group_by(saved => copy saved.terms.scholar_id).keys()
}

// ## Scholars

// What it means to be allowed a page. The order of the leaves has no part in it.
pub spec fn may_read(
  db: State,
  scholar_id: Str,
  volume_id: Str,
  page: Page,
  today: time.Date,
) -> Bool {
  any id: Text {
    db.grants.row(id) is some(saved)
      and saved.terms.scholar_id == scholar_id
      and saved.opens(volume_id, page, today)
  }
}

pub spec fn may_enter(db: State, scholar_id: Str, volume_id: Str, today: time.Date) -> Bool {
  db.volumes.row(volume_id) is not none
    and any page: Page { may_read(db, scholar_id, volume_id, page, today) }
}

pub fn grants_to(db: State, scholar_id: Str) -> List<(Text, Grant)> {
  claim every (id, saved) in result {
    db.grants.row(id) == saved and saved.terms.scholar_id == scholar_id
  }

  claim every id: Text {
    if db.grants.row(id) is some(saved) and saved.terms.scholar_id == scholar_id {
      result.has((id, saved))
    }
  }

  db.grants.all_with_key(it => it.scholar, scholar_id).to_list()
}

pub fn permitted_pages(db: State, scholar_id: Str, volume_id: Str, today: time.Date) -> Set<Page> {
  claim every page: Page {
    result.has(page) == may_read(db, scholar_id, volume_id, page, today)
  }

  grants = grants_to(db, scholar_id)
  var pages = Set<Page>()
  for done, (_, saved) in grants {
    invariant every page: Page {
      pages.has(page) == (any i in 0..done { grants[i].1.opens(volume_id, page, today) })
    }

    if saved.terms.volume_id == volume_id and saved.status(today) is :in_force {
      pages.extend(saved.terms.pages)
    }
  }

  pages
}

// Whether the ranges cover just what the scholar may read, in the volume's current numbering.
pub spec fn are_their_ranges(
  ranges: [Range],
  db: State,
  scholar_id: Str,
  volume_id: Str,
  today: time.Date,
) -> Bool {
  db.volumes.row(volume_id) is some(saved) and every folio: Folio {
    covers(ranges, folio)
      == (page_at(saved.numbering.order(), folio) is some(page)
        and may_read(db, scholar_id, volume_id, page, today))
  }
}

// That goes folio by folio, so it would pass over a page whose leaf had left the volume. This goes
// page by page: a scholar who turns through their ranges comes to each of theirs, and to none
// twice.
pub proof fn ranges_reach_each_page_once(
  ranges: [Range],
  db: State,
  scholar_id: Str,
  volume_id: Str,
  order: Order,
  today: time.Date,
) {
  require db.is_valid() and db.volumes.row(volume_id)?.numbering.order() == order
  require are_their_ranges(ranges, db, scholar_id, volume_id, today)

  claim every page: Page {
    reaches(ranges, order, page) == may_read(db, scholar_id, volume_id, page, today)
  }

  claim every a: Folio, b: Folio {
    if covers(ranges, a) and page_at(order, a) == page_at(order, b) { a == b }
  }

  prove every page: Page {
    if may_read(db, scholar_id, volume_id, page, today) { reaches(ranges, order, page) }
  } by {
    prove db.is_in_use(volume_id, page.leaf)
  }
}

// Every screen gets a scholar's ranges from this.
pub fn permitted_ranges(
  db: State,
  scholar_id: Str,
  volume_id: Str,
  today: time.Date,
) -> List<Range> {
  claim every folio: Folio {
    covers(result, folio)
      == (db.volumes.row(volume_id) is some(saved)
        and page_at(saved.numbering.order(), folio) is some(page)
        and may_read(db, scholar_id, volume_id, page, today))
  }

  claim if not result.is_empty() { may_enter(db, scholar_id, volume_id, today) }
  claim if db.is_valid() and may_enter(db, scholar_id, volume_id, today) { not result.is_empty() }

  saved = db.volumes.get(volume_id) else return []
  order = saved.numbering.order()
  ranges = ranges_of(order, permitted_pages(db, scholar_id, volume_id, today))
  prove if db.is_valid() and may_enter(db, scholar_id, volume_id, today) { ranges.size > 0 } by {
    ranges_reach_each_page_once(ranges, db, scholar_id, volume_id, order, today)
  }

  ranges
}

// The volumes in which the user has ever had a grant.
pub fn volumes_granted_to(db: State, user: User) -> List<(Text, Volume)> {
  claim every (id, found) in result { db.volumes.row(id) == found }
  claim every id: Text {
    if db.grants.row(id)?.terms is some(terms)
        and terms.scholar_id == user.id
        and db.volumes.row(terms.volume_id) is some(found) {
      result.has((terms.volume_id, found))
    }
  }

  ids = Set.of(grants_to(db, user.id).map(((_, saved)) => copy saved.terms.volume_id)).keys()
  prove every id: Text {
    if db.grants.row(id)?.terms is some(terms) and terms.scholar_id == user.id {
      ids.has(terms.volume_id)
    }
  }

  db.volumes.get_all(ids)
}

// A scholar's admission to one volume. Only this module can make one.
pub check Pass { volume_id: Text, pub readonly volume: Volume, pub readonly pages: Set<Page> }

// The refusal is the same whether or not the volume exists.
pub fn pass_for(db: State, user: User, volume_id: Str, today: time.Date) -> Pass {
  pages = permitted_pages(db, user.id, volume_id, today)
  if not pages.is_empty() and db.volumes.get(volume_id) is some(saved) {
    return Pass { volume_id, volume: saved, pages }
  }

  fail calls.not_found("No pages of this volume are open to you.")
}

// Returns none if the pass isn't for that page.
pub fn Pass.read(self, db: State, page: Page) -> Text? {
  claim (result is not none) == @pages.has(page)
  claim if result is some(text) { text == text_on(db, @volume_id, page) }

  if not @pages.has(page) { return none }
  leaf = unlock(db, @volume_id, page.leaf)
  match page.side {
    :front => leaf.front
    :back => leaf.back
  }
}

// main.stet lists the only functions that may reach this.
fn unlock(db: State, volume_id: Str, leaf: LeafId) -> Transcription {
  stored = db.transcriptions.get((volume_id, leaf)) else return Transcription {}
  stored.read(private_rows.read_as(volume_id)) else panic("a transcription's owner is its volume")
}
