// The catalogue of volumes, which only curators see.
import server/backend { Staff }
import ./state { State }

pub data ListedVolume { key id: Text, shelfmark: Text, title: Text }

export query list(_: Staff, db: State) -> List<ListedVolume> {
  db.volumes.all().to_list().map(((id, volume)) => ListedVolume {
    id,
    shelfmark: volume.details.shelfmark,
    title: volume.details.title,
  })
}
