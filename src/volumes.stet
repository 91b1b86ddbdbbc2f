// The catalogue of volumes, which only curators see.
import calls { Edit }
import fields
import server/backend { Staff, Tx }
import ../share/numbering { LeafCount, Numbering }
import ./access
import ./state { State, Volume, shelfmark_key }

pub type Details = state.Details

pub data ListedVolume {
  key id: Text,
  details: Details,
  leaf_count: Int,
  transcribed_count: Int,
  serial: Int,
}

pub ListedVolume is fields.Fields

fn listed(db: State, id: Str, volume: Volume) -> ListedVolume {
  ListedVolume {
    id,
    details: volume.details,
    leaf_count: volume.numbering.leaves.size,
    transcribed_count: db.transcriptions.count_by(it => it.written, id),
    serial: volume.numbering.serial,
  }
}

export query list(staff: Staff, db: State) -> List<ListedVolume> {
  access.all_volumes(db, staff).map(((id, volume)) => listed(db, id, volume))
}

export query one(staff: Staff, db: State, id: Text) -> ListedVolume {
  listed(db, id, access.volume(db, staff, id))
}

export mutation add(
  _: Staff,
  edit db: State,
  edit tx: Tx,
  details: Details,
  leaf_count: LeafCount,
) -> Text {
  id = tx.new_id()
  check_shelfmark_is_free(db, id, details.shelfmark)
  leaves = List.filled_by(leaf_count, at => at + 1)
  first = Numbering { serial: 1, leaves, reason: "As first catalogued", since: tx.now }
  db.volumes.insert(id, Volume { details, numbering: first, last_leaf_id: leaf_count })
  id
}

export mutation describe(staff: Staff, edit db: State, id: Text, change: Edit<Details>) -> Details {
  var volume = access.volume(db, staff, id)
  details = change.over(volume.details)

  // A volume that has long shared its shelfmark can still have its other details corrected.
  if details.shelfmark != volume.details.shelfmark {
    check_shelfmark_is_free(db, id, details.shelfmark)
  }

  volume.details = details
  db.volumes.put(id, volume)
  volume.details
}

fn check_shelfmark_is_free(db: State, id: Str, shelfmark: Str) {
  holders = db.volumes.all_with_key(it => it.shelfmark, shelfmark_key(shelfmark)).to_list()
  if holders.first_where(((other_id, _)) => other_id != id) is some((_, other)) {
    fail calls.invalid("“{other.details.title}” already has that shelfmark.", field: "shelfmark")
  }
}
