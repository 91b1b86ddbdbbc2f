// Giving scholars pages, and taking them back.
import calls
import time
import server/backend { Now, Staff, Tx }
import ../share/foliation { Folio, Page, Range, covers, page_at, pages_in, ranges_of, reaches }
import ../share/numbering { Numbering }
import ../share/roles { Role }
import ./access { are_their_ranges, may_read }
import ./account
import ./cairo
import ./grant { Grant, Signature, Terms }
import ./state { State }

pub type Status = grant.Status

// `ranges` is in the current numbering, and `granted_as` in the one that has this `serial`.
pub data ShownGrant {
  key id: Text,
  ranges: List<Range>,
  granted_as: Range,
  serial: Int,
  last_day: time.Date?,
  status: Status,
  granted: Act,
  revoked: Act?,
}

pub data Act { curator: Text, day: time.Date }

// Someone who has had a grant in a volume. `ranges` is all that they may read of it today.
pub data Reader { key id: Text, name: Text, ranges: List<Range>, grants: List<ShownGrant> }

pub data Register { numbering: Numbering, readers: List<Reader> }

export query register(staff: Staff, db: State, now: Now, id: Text) -> Register {
  claim succeeds == (db.volumes.row(id) is not none)
  claim if succeeds { db.volumes.row(id)?.numbering == result.numbering }
  claim if succeeds {
    every listed in result.readers {
      are_their_ranges(listed.ranges, db, listed.id, id, cairo.date_at(now))
        and are_their_grants(listed.grants, db, listed.id, id, cairo.date_at(now))
    }
  }

  // Nobody has a grant that the curators can't see.
  claim every grant_id: Text {
    if succeeds and db.grants.row(grant_id) is some(saved) and saved.terms.volume_id == id {
      any listed in result.readers { listed.id == saved.terms.scholar_id }
    }
  }

  current = access.volume(db, staff, id).numbering
  today = cairo.date_at(now)
  readers =
    access.scholars_of(db, staff, id).map(scholar_id => reader(db, scholar_id, id, current, today))
  Register { numbering: current, readers }
}

// The curators' screens and the scholar's own both show this, so they can't disagree.
pub fn reader(
  db: State,
  scholar_id: Str,
  volume_id: Str,
  current: Numbering,
  today: time.Date,
) -> Reader {
  proved require db.volumes.row(volume_id)?.numbering == current
  claim result.id == scholar_id
  claim are_their_ranges(result.ranges, db, scholar_id, volume_id, today)
  claim are_their_grants(result.grants, db, scholar_id, volume_id, today)

  Reader {
    id: scholar_id,
    name: account.name_of(db, scholar_id),
    ranges: access.permitted_ranges(db, scholar_id, volume_id, today),
    grants: access.grants_to(db, scholar_id)
      .filter(((_, saved)) => saved.terms.volume_id == volume_id)
      .map(((id, saved)) => shown(db, id, saved, current, today)),
  }
}

// Whether these are all of the scholar's grants in the volume, and nobody else's.
pub spec fn are_their_grants(
  grants: [ShownGrant],
  db: State,
  scholar_id: Str,
  volume_id: Str,
  today: time.Date,
) -> Bool {
  (every listed in grants {
    db.grants.row(listed.id) is some(saved)
      and (saved.terms.scholar_id == scholar_id and saved.terms.volume_id == volume_id)
      and db.volumes.row(volume_id) is some(volume)
      and listed.is_true_to(saved, volume.numbering, today)
  })
    and every id: Text {
      if db.grants.row(id)?.terms is some(terms)
          and terms.scholar_id == scholar_id
          and terms.volume_id == volume_id {
        any listed in grants { listed.id == id }
      }
    }
}

// Its ranges cover just the grant's pages, it's shown as in force only while it opens them, and its
// terms are shown as they were granted.
spec fn ShownGrant.is_true_to(self, saved: Grant, current: Numbering, today: time.Date) -> Bool {
  (every folio: Folio {
    covers(@ranges, folio)
      == (page_at(current.order(), folio) is some(page) and saved.terms.pages.has(page))
  })
    and every page in saved.terms.pages {
      saved.opens(saved.terms.volume_id, page, today) == (@status is :in_force)
    }
    and (@granted_as == saved.terms.range and @serial == saved.terms.serial)
    and @last_day == saved.terms.last_day
}

fn shown(db: State, id: Str, saved: Grant, current: Numbering, today: time.Date) -> ShownGrant {
  claim result.id == id and result.is_true_to(saved, current, today)

  ShownGrant {
    id,
    ranges: ranges_of(current.order(), Set.of(saved.terms.pages)),
    granted_as: saved.terms.range,
    serial: saved.terms.serial,
    last_day: saved.terms.last_day,
    status: saved.status(today),
    granted: act(db, saved.terms.granted),
    revoked: saved.revoked.map(signature => act(db, signature)),
  }
}

fn act(db: State, signature: Signature) -> Act {
  Act { curator: account.name_of(db, signature.curator_id), day: cairo.date_at(signature.at) }
}

// `serial` is that of the numbering in which the curator chose the range.
export mutation give(
  staff: Staff,
  edit db: State,
  edit tx: Tx,
  id: Text,
  serial: Int,
  scholar_id: Text,
  range: Range,
  last_day: time.Date?,
) -> Text {
  // What's saved is what was asked for, and `State.rules` holds that to the current numbering.
  claim if succeeds {
    db.grants.row(result)?.terms is some(saved)
      and (saved.volume_id == id and saved.serial == serial and saved.range == range)
      and (saved.scholar_id == scholar_id and saved.last_day == last_day)
  }

  claim if (old db).volumes.row(id)?.numbering.serial != serial { fails }

  // It's refused for no other reasons than these.
  claim succeeds
    == ((old db).volumes.row(id)?.numbering is some(numbering)
      and numbering.serial == serial
      and range.fits(numbering.leaves.size)
      and (old tx.members).get(scholar_id) is some(member)
      and (member.role == Role.scholar.rank() and not member.disabled)
      and if last_day is some(day) { cairo.date_at(old tx.now) <= day })

  // The scholar gains the range's pages until its last day, and nobody gains or loses any other.
  claim if succeeds {
    every anyone: Text, volume_id: Text, page: Page, day: time.Date {
      may_read(db, anyone, volume_id, page, day)
        == (may_read(old db, anyone, volume_id, page, day)
          or (anyone == scholar_id
            and volume_id == id
            and db.volumes.row(id) is some(volume)
            and reaches([range], volume.numbering.order(), page)
            and day <= (last_day else day)))
    }
  }

  current = access.volume(db, staff, id).numbering
  check_range(range, serial, current)
  check_scholar(tx, scholar_id)
  if last_day is some(day) and day < cairo.date_at(tx.now) {
    fail calls.invalid("That day has already passed in Cairo.", field: "last_day")
  }

  terms = Terms {
    scholar_id,
    volume_id: id,
    pages: pages_in(current.order(), range),
    range,
    serial,
    last_day,
    granted: Signature { curator_id: tx.user_id, at: tx.now },
  }

  grant_id = tx.new_id()
  db.grants.insert(grant_id, Grant { terms })
  grant_id
}

fn check_range(range: Range, serial: Int, current: Numbering) {
  claim succeeds == (serial == current.serial and range.fits(current.leaves.size))

  if serial != current.serial {
    fail calls.invalid(
      "Nothing was granted, since this volume has been renumbered. Look again first.",
      field: "range",
    )
  }

  if range.last.is_before(range.first) {
    fail calls.invalid("That range ends before it begins.", field: "range")
  }

  if not range.fits(current.leaves.size) {
    fail calls.invalid(
      "This volume's leaves are numbered 1 to {current.leaves.size}.",
      field: "range",
    )
  }
}

fn check_scholar(tx: Tx, scholar_id: Str) {
  if tx.members.get(scholar_id) is some(member)
      and member.role == Role.scholar.rank()
      and not member.disabled {
    return
  }

  fail calls.invalid("Choose a scholar whose account is open.", field: "scholar_id")
}

// A grant never changes, so its id says all that the curator saw. If two revoke it, the first
// stands.
export mutation revoke(staff: Staff, edit db: State, edit tx: Tx, id: Text) {
  claim succeeds == ((old db).grants.row(id) is not none)
  claim if (old db).grants.row(id) is some(was) {
    db.grants.row(id) == Grant {
      terms: was.terms,
      revoked: was.revoked else Signature { curator_id: tx.user_id, at: tx.now },
    }
  }

  claim every other: Text {
    other == id or db.grants.row(other) == (old db).grants.row(other)
  }

  mark_revoked(edit db, staff, tx, id)
}

pub fn mark_revoked(edit db: State, staff: Staff, tx: Tx, id: Str) {
  var saved = access.saved_grant(db, staff, id)
  if saved.revoked is not none { return }
  saved.revoked = Signature { curator_id: tx.user_id, at: tx.now }
  db.grants.put(id, saved)
}
