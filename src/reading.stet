// What a scholar sees: their volumes, their ranges, and the pages that they may read.
import server/backend { Now, User }
import ../share/foliation { Folio, LeafId, Order, Page, Range, Side, covers, page_at, ranges_of }
import ../share/numbering { Numbering }
import ../share/opening { Opening, Openings }
import ./access { are_their_ranges, may_enter, may_read, opening_on, text_on }
import ./cairo
import ./excerpts { Excerpt }
import ./granting { ShownGrant, are_their_grants }
import ./state { State }
import ./volumes { Details }

pub data ShelvedVolume {
  key id: Text,
  details: Details,
  leaf_count: Int,
  serial: Int,
  ranges: List<Range>,
}

spec fn ShelvedVolume.is_true_to(self, db: State, user: User, now: Now) -> Bool {
  may_enter(db, user.id, @id, cairo.date_at(now))
    and are_their_ranges(@ranges, db, user.id, @id, cairo.date_at(now))
    and db.volumes.row(@id)?.numbering.serial == @serial
}

// `ended` has the titles of the volumes in which all of their grants have expired or been revoked.
pub data Shelf { open: List<ShelvedVolume> = [], ended: List<Text> = [] }

export query shelf(user: User, db: State, now: Now) -> Shelf {
  claim succeeds and every shelved in result.open { shelved.is_true_to(db, user, now) }

  // It leaves out no volume in which they may read something.
  claim every id: Text {
    if db.is_valid() and may_enter(db, user.id, id, cairo.date_at(now)) {
      succeeds and any shelved in result.open { shelved.id == id }
    }
  }

  var mine = Shelf {}
  granted = access.volumes_granted_to(db, user)
  for done, (id, volume) in granted {
    invariant every i in 0..done {
      if db.is_valid() and may_enter(db, user.id, granted[i].0, cairo.date_at(now)) {
        any shelved in mine.open { shelved.id == granted[i].0 }
      }
    }

    Numbering { serial, leaves, .. } = volume.numbering
    ranges = access.permitted_ranges(db, user.id, id, cairo.date_at(now))
    if ranges.is_empty() {
      mine.ended.push(volume.details.title)
    } else {
      mine.open.push(ShelvedVolume {
        id,
        details: volume.details,
        leaf_count: leaves.size,
        serial,
        ranges,
      })
    }
  }

  mine
}

// These come in one reply, so that the ranges are never shown beside another numbering's table.
// `openings` has the words for that table, which there isn't until a renumbering.
pub data OpenVolume {
  details: Details,
  numbering: Numbering,
  past_numberings: List<Numbering>,
  openings: Openings,
  ranges: List<Range>,
  grants: List<ShownGrant>,
}

export query open_volume(user: User, db: State, now: Now, id: Text) -> OpenVolume {
  claim succeeds == may_enter(db, user.id, id, cairo.date_at(now))
  claim if succeeds {
    every folio: Folio {
      covers(result.ranges, folio)
        == (page_at(result.numbering.order(), folio) is some(page)
          and may_read(db, user.id, id, page, cairo.date_at(now)))
    }
  }

  claim if succeeds { db.volumes.row(id)?.numbering == result.numbering }
  claim if succeeds { db.are_past_numberings(result.past_numberings, id) }
  claim if succeeds {
    are_their_grants(result.grants, db, user.id, id, cairo.date_at(now))
  }

  claim if succeeds {
    if result.past_numberings.is_empty() {
      result.openings == []
    } else {
      result.openings == result.numbering.leaves.flat_map(
        leaf => their_opening(db, user, now, id, result.numbering.order(), leaf)
            .map(words => [(leaf, words)])
          else []
      )
    }
  }

  // No leaf is given another's words, or a closed page's.
  claim if succeeds {
    every (leaf, words) in result.openings {
      any side: Side {
        may_read(db, user.id, id, Page { leaf, side }, cairo.date_at(now))
          and words == opening_on(db, id, Page { leaf, side })
      }
    }
  }

  today = cairo.date_at(now)
  pass = access.pass_for(db, user, id, today)
  prove may_enter(db, user.id, id, today)
  mine = granting.reader(db, user.id, id, pass.volume.numbering, today)
  past_numberings = db.past_numberings_of(id)
  OpenVolume {
    details: pass.volume.details,
    numbering: pass.volume.numbering,
    past_numberings,
    openings: if past_numberings.is_empty() { [] } else { openings_for(db, pass) },
    ranges: mine.ranges,
    grants: mine.grants,
  }
}

// The words that a scholar's table has for a leaf.
pub spec fn their_opening(
  db: State,
  user: User,
  now: Now,
  id: Str,
  order: Order,
  leaf: LeafId,
) -> Opening? {
  (front, back) = (order.page_on(leaf, :front), order.page_on(leaf, :back))
  today = cairo.date_at(now)
  match (may_read(db, user.id, id, front, today), may_read(db, user.id, id, back, today)) {
    (false, false) => none
    (true, false) => opening_on(db, id, front)
    (false, true) => opening_on(db, id, back)
    (true, true) =>
      opening_on(db, id, if opening_on(db, id, front).words == "" { back } else { front })
  }
}

fn openings_for(db: State, pass: access.Pass) -> Openings {
  var openings: Openings = []
  for leaf in pass.volume.numbering.leaves {
    if opening_for(db, pass, leaf) is some(words) { openings.push((leaf, words)) }
  }

  openings
}

fn opening_for(db: State, pass: access.Pass, leaf: LeafId) -> Opening? {
  order = pass.volume.numbering.order()
  opening.of_leaf(side => opening.of_page(try pass.read(db, order.page_on(leaf, side))))
}

pub data OpenPage { page: Page, text: Text }

// Opens the page that's wanted, or else the first that the scholar may read. Gives none for a page
// that's closed to them, since a refusal would take their whole desk away.
export query open_page(user: User, db: State, now: Now, id: Text, wanted: Page?) -> OpenPage? {
  claim succeeds == may_enter(db, user.id, id, cairo.date_at(now))
  claim if succeeds and wanted is none { result is not none }
  claim if succeeds and result is some(opened) {
    may_read(db, user.id, id, opened.page, cairo.date_at(now))
      and opened.text == text_on(db, id, opened.page)
  }

  claim if wanted is some(page) and succeeds {
    result?.page
      == (if may_read(db, user.id, id, page, cairo.date_at(now)) { some(page) } else { none })
  }

  pass = access.pass_for(db, user, id, cairo.date_at(now))
  page = wanted else first_page(pass)
  OpenPage { page, text: try pass.read(db, page) }
}

fn first_page(pass: access.Pass) -> Page {
  order = pass.volume.numbering.order()
  range = ranges_of(order, pass.pages).first() else panic("a granted leaf stays in its volume")
  page_at(order, range.first) else panic("a range lies inside its volume")
}

pub type SearchWords = Text
  where not it.is_blank() and it.char_count() <= 100, "Enter up to 100 characters."

pub data Hit { page: Page, excerpt: Excerpt }

// Gives each of the scholar's pages that has the words, in reading order.
export query search(user: User, db: State, now: Now, id: Text, words: SearchWords) -> List<Hit> {
  claim succeeds == may_enter(db, user.id, id, cairo.date_at(now))
  claim if succeeds {
    every hit in result { may_read(db, user.id, id, hit.page, cairo.date_at(now)) }
  }

  claim if succeeds {
    db.volumes.row(id) is some(volume)
      and result == volume.numbering.leaves.flat_map(leaf => {
        hit_on(db, user, now, id, volume.numbering.order().page_on(leaf, :front), words)
          + hit_on(db, user, now, id, volume.numbering.order().page_on(leaf, :back), words)
      })
  }

  pass = access.pass_for(db, user, id, cairo.date_at(now))
  order = pass.volume.numbering.order()
  var hits = List<Hit>()
  for leaf in order.leaves {
    for side in Side.all {
      page = order.page_on(leaf, side)
      text = pass.read(db, page) else continue
      if excerpts.around(text, words) is some(excerpt) { hits.push(Hit { page, excerpt }) }
    }
  }

  hits
}

// What one page adds to a search: an excerpt of its own text if it's open, and otherwise nothing.
pub spec fn hit_on(db: State, user: User, now: Now, id: Str, page: Page, words: Str) -> [Hit] {
  if not may_read(db, user.id, id, page, cairo.date_at(now)) { return [] }
  excerpt = excerpts.around(text_on(db, id, page), words) else return []
  [Hit { page, excerpt }]
}
