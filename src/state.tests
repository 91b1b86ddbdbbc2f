// These tests break each rule in `State.rules` on purpose. The mutations never do, so nothing else
// would notice if a rule were weakened or removed.

import ../share/foliation { back, front, span }
import ./grant { Signature, Terms }

fn volume_of(serial: Int, leaves: List<LeafId>, turned: [LeafId] = []) -> Volume {
  Volume {
    details: Details { shelfmark: "MS 1", title: "Optics" },
    numbering: Numbering {
      serial,
      leaves,
      reason: "Rebound",
      since: Moment.epoch(),
      turned: Set.of(turned),
    },
    last_leaf_id: max(5, leaves.max() else 0),
  }
}

// There was once a fifth leaf, which has been taken out.
fn sample_volume() -> Volume { volume_of(2, [1, 2, 3, 4]) }

fn signature() -> Signature { Signature { curator_id: "ann", at: Moment.epoch() } }

fn sample_grant() -> Grant {
  range = span(back(1), front(2))
  terms = Terms {
    scholar_id: "sara",
    volume_id: "optics",
    pages: pages_in(foliation.Order { leaves: [1, 2, 3, 4] }, range),
    range,
    serial: 2,
    last_day: none,
    granted: signature(),
  }

  Grant { terms }
}

fn written(text: PageText) -> Private<Transcription> {
  Private("optics", Transcription { front: text })
}

// Leaves 1 and 2 are granted, leaf 3 is transcribed, and leaf 4 is neither.
fn sample_state() -> State {
  var sample = State {}
  sample.volumes.insert("optics", sample_volume())
  sample.past_numberings.insert(("optics", 1), volume_of(1, [1, 2, 3, 4, 5]).numbering)
  sample.transcriptions.insert(("optics", 3), written("On light"))
  sample.grants.insert("first", sample_grant())
  sample.grants.insert("ended", Grant { ..sample_grant(), revoked: signature() })
  sample
}

fn renumber(edit db: State, leaves: List<LeafId>, turned: [LeafId] = []) {
  db.past_numberings.insert(("optics", 2), sample_volume().numbering)
  db.volumes.put("optics", volume_of(3, leaves, turned: turned))
}

// Returns whether the rules let Ann make this edit, if she has this role.
fn is_allowed(role: Role, make_edit: fn(edit State)) -> Bool {
  before = sample_state()
  var after = copy before, tx = saved_state.fake_tx("ann", Moment.epoch(), role.rank())
  make_edit(edit after)
  saved_state.run_rules(before, after, edit tx)
  tx.broken_rule is none
}

test "only staff can set someone else's name" {
  expect is_allowed(:scholar, db => db.names.put("ann", "Ann"))
  expect not is_allowed(:scholar, db => db.names.put("bo", "Bo"))
  expect is_allowed(:curator, db => db.names.put("bo", "Bo"))
}

test "only curators change volumes, transcriptions and grants" {
  role = each(Role.scholar, Role.curator)
  may = role is :curator
  expect may == is_allowed(role, db => db.volumes.put("optics", volume_of(2, [1, 2, 3, 4, 6])))
  expect may
    == is_allowed(role, db => db.past_numberings.put(("optics", 2), sample_volume().numbering))
  expect may == is_allowed(role, db => db.transcriptions.put(("optics", 1), written("On mirrors")))
  expect may == is_allowed(role, db => db.grants.put("second", sample_grant()))
}

fn shelved_as(shelfmark: Shelfmark) -> Volume {
  Volume { ..volume_of(1, [1]), details: Details { shelfmark, title: "Algebra" } }
}

test "no change gives a volume a shelfmark that reads as another's" {
  expect is_allowed(:curator, db => db.volumes.put("algebra", shelved_as("MS1")))
  twin = shelved_as(each("MS\u{a0}1", "ms  1", "MS \u{200f}1"))
  expect not is_allowed(:curator, db => db.volumes.put("algebra", twin))
}

test "a rearrangement can't change a grant or a transcription too" {
  expect is_allowed(:curator, db => renumber(edit db, [2, 1, 3, 4]))
  expect not is_allowed(:curator, db => {
    renumber(edit db, [2, 1, 3, 4])
    db.grants.put("first", Grant { ..sample_grant(), revoked: signature() })
  })

  expect not is_allowed(:curator, db => {
    renumber(edit db, [2, 1, 3, 4])
    db.transcriptions.put(("optics", 1), written("On light"))
  })
}

test "a grant can be revoked, but not altered, erased or brought back" {
  expect is_allowed(:curator, db => db.grants.put("first", Grant {
    ..sample_grant(),
    revoked: signature(),
  }))

  var altered = sample_grant()
  altered.terms.scholar_id = "omar"
  expect not is_allowed(:admin, db => db.grants.put("first", altered))
  expect not is_allowed(:admin, db => db.grants.remove("first"))
  expect not is_allowed(:admin, db => db.grants.put("ended", sample_grant()))
}

test "a new grant is in the current numbering, and has just its range's pages" {
  var outdated = sample_grant(), wider = sample_grant()
  outdated.terms.serial = 1
  wider.terms.pages.push(foliation.Page { leaf: 2, side: :back })
  expect not is_allowed(:curator, db => db.grants.put("second", outdated))
  expect not is_allowed(:curator, db => db.grants.put("second", wider))
}

test "new numbers make a new numbering, and the old one is kept" {
  expect not is_allowed(:curator, db => db.volumes.put("optics", volume_of(each(1, 2, 3), [
    2, 1, 3, 4,
  ])))
  expect not is_allowed(:curator, db => db.past_numberings.remove(("optics", 1)))
  expect not is_allowed(:curator, db => db.volumes.remove("optics"))
}

test "a turn makes a new numbering, though no leaf's number changes" {
  expect is_allowed(:curator, db => renumber(edit db, [1, 2, 3, 4], turned: [1]))
  turned = volume_of(each(1, 2, 3), [1, 2, 3, 4], turned: [1])
  expect not is_allowed(:curator, db => db.volumes.put("optics", turned))
}

test "only a leaf that's blank and was never granted can be taken out" {
  expect is_allowed(:curator, db => renumber(edit db, [1, 2, 3]))
  expect not is_allowed(:curator, db => renumber(edit db, [1, 2, 4]))
  expect not is_allowed(:curator, db => renumber(edit db, [1, 3, 4]))
}

test "no leaf is bound twice, or given an earlier leaf's id" {
  expect is_allowed(:curator, db => renumber(edit db, [1, 6, 2, 3, 4]))
  expect not is_allowed(:curator, db => renumber(edit db, [1, 1, 2, 3, 4]))
  expect not is_allowed(:curator, db => renumber(edit db, [1, 5, 2, 3, 4]))
}

test "a text can't be saved for a leaf that isn't in the volume" {
  (id, leaf) = each(("optics", 5), ("optics", 6), ("algebra", 1))
  expect not is_allowed(:curator, db => db.transcriptions.put((id, leaf), written("On mirrors")))
}

test "a leaf can't have an id that's still to be given out" {
  expect not is_allowed(:curator, db => {
    db.volumes.put("optics", Volume { ..volume_of(2, [1, 2, 3, 4, 6]), last_leaf_id: 5 })
  })
}

test "a start's test of the rows finds a leaf that's repeated, or in use and missing" {
  expect sample_state().has_valid_rows()
  for leaves in [[1, 2, 3, 3], [1, 2, 4, 5], [1, 3, 4, 5]] {
    var damaged = sample_state()
    damaged.volumes.put("optics", volume_of(2, leaves))
    expect not damaged.has_valid_rows()
  }
}
