// Proves that no reply to a scholar depends on a page that's closed to them. Nothing calls this
// code, and main.stet only imports it to have it proved. Add a proof for each new query of theirs.
// Each proof swaps all of the library's transcriptions for any others.
import server/backend { Now, User }
import ../share/foliation { Page }
import ./access { may_read, text_on }
import ./cairo
import ./reading { SearchWords, their_opening }
import ./state { State, Transcriptions }

// A refusal can give something away too, so those are compared as well.
type Outcome<T, E> = replied(T) | refused(E)

fn outcome<T, E>(query: fn() -> T fails E) -> Outcome<T, E> {
  :replied(query() catch refusal { return :refused(refusal) })
}

spec fn agree_on_open_pages(a: State, b: State, user: User, now: Now, id: Str) -> Bool {
  every page: Page {
    if may_read(a, user.id, id, page, cairo.date_at(now)) {
      text_on(a, id, page) == text_on(b, id, page)
    }
  }
}

pub fn shelf_ignores_all_texts(
  edit db: State,
  others: Transcriptions,
  user: User,
  now: Now,
) -> ProofOnly<Bool> fails nothing {
  claim result

  before = outcome(() => reading.shelf(user, db, now))
  db.transcriptions = copy others
  after = outcome(() => reading.shelf(user, db, now))
  proof_only(identical(before, after))
}

pub fn open_volume_ignores_closed_pages(
  edit db: State,
  others: Transcriptions,
  user: User,
  now: Now,
  id: Text,
) -> ProofOnly<Bool> fails nothing {
  claim result

  before = outcome(() => reading.open_volume(user, db, now, id))
  db.transcriptions = copy others
  after = outcome(() => reading.open_volume(user, db, now, id))

  // The table's words are the only part of the reply that comes from a page.
  prove if agree_on_open_pages(old db, db, user, now, id) and db.volumes.row(id) is some(volume) {
    order = volume.numbering.order()
    every leaf in order.leaves {
      their_opening(old db, user, now, id, order, leaf)
        == their_opening(db, user, now, id, order, leaf)
    }
  }

  proof_only(if agree_on_open_pages(old db, db, user, now, id) { identical(before, after) })
}

pub fn open_page_ignores_closed_pages(
  edit db: State,
  others: Transcriptions,
  user: User,
  now: Now,
  id: Text,
  wanted: Page?,
) -> ProofOnly<Bool> fails nothing {
  claim result

  before = outcome(() => reading.open_page(user, db, now, id, wanted))
  db.transcriptions = copy others
  after = outcome(() => reading.open_page(user, db, now, id, wanted))
  proof_only(if agree_on_open_pages(old db, db, user, now, id) { identical(before, after) })
}

pub fn search_ignores_closed_pages(
  edit db: State,
  others: Transcriptions,
  user: User,
  now: Now,
  id: Text,
  words: SearchWords,
) -> ProofOnly<Bool> fails nothing {
  claim result

  before = outcome(() => reading.search(user, db, now, id, words))
  db.transcriptions = copy others
  after = outcome(() => reading.search(user, db, now, id, words))
  proof_only(if agree_on_open_pages(old db, db, user, now, id) { identical(before, after) })
}
