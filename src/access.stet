// Who may see what. Queries and mutations get their rows from these functions. One that takes
// `Staff` is for curators, since the server gives that to nobody else.
import calls
import server/backend { Staff }
import server/private_rows
import ../share/foliation { LeafId }
import ./state { State, Transcription, Volume }

// ## Curators

pub fn volume(db: State, _: Staff, id: Str) -> Volume {
  db.volumes.get(id) else fail calls.not_found("There's no such volume.")
}

pub fn all_volumes(db: State, _: Staff) -> List<(Text, Volume)> { db.volumes.all().to_list() }

pub fn transcription(db: State, _: Staff, volume_id: Str, leaf: LeafId) -> Transcription {
  unlock(db, volume_id, leaf)
}

// main.stet lists the only functions that may reach this.
fn unlock(db: State, volume_id: Str, leaf: LeafId) -> Transcription {
  stored = db.transcriptions.get((volume_id, leaf)) else return Transcription {}
  stored.read(private_rows.read_as(volume_id)) else panic("a transcription's owner is its volume")
}
