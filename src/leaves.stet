// A volume's leaves and their transcriptions, for curators. A leaf is named by its id and never by
// its number, so a text is saved on the right one even if it was moved while that was being typed.
import calls { Edit }
import server/backend { Staff }
import server/private_rows { Private }
import ../share/foliation { LeafId, Page }
import ../share/numbering { max_leaves }
import ../share/opening
import ../share/outline { Leaf, Outline }
import ../share/unseen
import ./access { opening_on, text_on }
import ./state { PageText, State, Transcription, Volume }

// These are a Page's sides, so they don't change places when the leaf is turned over.
pub data Sides { front: PageText = "", back: PageText = "" }

fn Sides.new(saved: Transcription) -> Sides { Sides { front: saved.front, back: saved.back } }

spec fn Sides.are_on(self, db: State, id: Str, leaf: LeafId) -> Bool {
  @front == text_on(db, id, Page { leaf, side: :front })
    and @back == text_on(db, id, Page { leaf, side: :back })
}

// While `is_turned`, `sides.back` lies in front.
pub data OpenLeaf { number: Int, is_turned: Bool, previous: LeafId?, next: LeafId?, sides: Sides }

export query outline(staff: Staff, db: State, id: Text) -> Outline {
  // The grant form and a plan both take this serial to stand for this order.
  claim if succeeds {
    db.volumes.row(id)?.numbering is some(numbering)
      and result.serial == numbering.serial
      and result.leaves.map(leaf => leaf.id) == numbering.leaves
      and result.turned == numbering.turned
  }

  claim if succeeds and db.volumes.row(id)?.numbering is some(numbering) {
    every leaf in result.leaves {
      leaf.front == opening_on(db, id, numbering.order().page_on(leaf.id, :front))
        and leaf.back == opening_on(db, id, numbering.order().page_on(leaf.id, :back))
    }
  }

  current = access.volume(db, staff, id).numbering
  (order, in_use) = (current.order(), db.leaves_in_use(id))
  leaves = current.leaves.map(leaf => {
    text = access.transcription(db, staff, id, leaf)
    Leaf {
      id: leaf,
      front: opening.of_page(text.on(order.page_on(leaf, :front))),
      back: opening.of_page(text.on(order.page_on(leaf, :back))),
      is_in_use: in_use.has(leaf),
    }
  })

  Outline { serial: current.serial, leaves, turned: current.turned }
}

export query open(staff: Staff, db: State, id: Text, leaf: LeafId) -> OpenLeaf {
  claim if succeeds { result.sides.are_on(db, id, leaf) }
  claim if succeeds {
    db.volumes.row(id)?.numbering.turned.has(leaf) == result.is_turned
  }

  volume = access.volume(db, staff, id)
  number = number_in(volume, leaf)
  OpenLeaf {
    number,
    is_turned: volume.numbering.turned.has(leaf),
    previous: volume.numbering.leaves.get(number - 2),
    next: volume.numbering.leaves.get(number),
    sides: Sides(access.transcription(db, staff, id, leaf)),
  }
}

export mutation transcribe(
  staff: Staff,
  edit db: State,
  id: Text,
  leaf: LeafId,
  change: Edit<Sides>,
) -> Sides {
  // Each side gets what was typed for it, and a leaf with nothing to see on it is emptied.
  claim if succeeds { result.are_on(db, id, leaf) }
  claim every was: Sides {
    if was.are_on(old db, id, leaf) and (old db).is_bound(id, leaf) {
      if change.over(was) returns typed {
        succeeds
          and result
            == (if unseen.is_blank(typed.front) and unseen.is_blank(typed.back) {
              Sides {}
            } else {
              typed
            })
      }
    }
  }

  // It isn't saved over a text that the curator hadn't seen.
  claim every was: Sides {
    if succeeds and was.are_on(old db, id, leaf) { change.over(was) succeeds }
  }

  claim every volume_id: Text, page: Page {
    (volume_id == id and page.leaf == leaf)
      or text_on(db, volume_id, page) == text_on(old db, volume_id, page)
  }

  _ = number_in(access.volume(db, staff, id), leaf)
  text = change.over(Sides(access.transcription(db, staff, id, leaf)))
  written = Transcription { front: text.front, back: text.back }
  if written.is_blank() {
    db.transcriptions.remove((id, leaf))
    return Sides {}
  }

  db.transcriptions.put((id, leaf), Private(id, written))
  text
}

// Adds a blank leaf at the end. No leaf's number changes, so this isn't a new numbering.
export mutation append(staff: Staff, edit db: State, id: Text) -> LeafId {
  claim if succeeds {
    (old db).volumes.row(id)?.numbering is some(was)
      and db.volumes.row(id)?.numbering is some(now)
      and (now.serial == was.serial and now.leaves == was.leaves + [result])
      and now.turned == was.turned
  }

  var volume = access.volume(db, staff, id)
  if volume.numbering.leaves.size >= max_leaves {
    fail calls.invalid("A volume can't have more than 2,000 leaves.")
  }

  volume.last_leaf_id += 1
  volume.numbering.leaves.push(volume.last_leaf_id)
  db.volumes.put(id, volume)
  volume.last_leaf_id
}

fn number_in(volume: Volume, leaf: LeafId) -> Int {
  volume.numbering.number_of(leaf) else fail calls.not_found("That leaf isn't in this volume.")
}
