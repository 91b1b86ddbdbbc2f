// Who may see what. Queries and mutations get their rows from these functions. One that takes
// `Staff` is for curators, since the server gives that to nobody else.
import calls
import server/backend { Staff }
import ./state { State, Volume }

// ## Curators

pub fn volume(db: State, _: Staff, id: Str) -> Volume {
  db.volumes.get(id) else fail calls.not_found("There's no such volume.")
}

pub fn all_volumes(db: State, _: Staff) -> List<(Text, Volume)> { db.volumes.all().to_list() }
