// The volumes and grants that scenes start with, and the calls that change or read them.
import calls { Edit }
import time
import server/scenarios { TestClient }
import ../../share/arrangement { slots_of }
import ../../share/foliation { LeafId, Page, Range, Side, back, front, label_all, span }
import ../../share/numbering { LeafCount }
import ../binding { Proposal }
import ../granting { Reader }
import ../leaves { Sides }
import ../reading
import ../volumes { Details }
import ./accounts { invited, signed_in }

// ## Volumes

// Catalogues a blank volume, and returns its id. Each leaf's id is its first number.
pub fn catalogued(
  curator: TestClient,
  leaf_count: LeafCount = 10,
  shelfmark: Str = "MS 1",
) -> Text {
  curator.send(Server.volumes.add(Details { shelfmark, title: "Optics" }, leaf_count))
}

// Catalogues the sample volume: ten leaves, A to J, whose pages read A1 (1r), A2 (1v), B1 (2r) and
// so on to J2 (10v).
pub fn transcribed(curator: TestClient, shelfmark: Str = "MS 1") -> Text {
  id = catalogued(curator, shelfmark: shelfmark)
  for at, letter in ["A", "B", "C", "D", "E", "F", "G", "H", "I", "J"] {
    write(curator, id, at + 1, "{letter}1", "{letter}2")
  }

  id
}

pub fn write(curator: TestClient, id: Str, leaf: LeafId, front: Str, back: Str) {
  was = curator.send(Server.leaves.open(id, leaf)).sides
  _ = curator.send(Server.leaves.transcribe(id, leaf, Edit.of(was, Sides { front, back })))
}

// `order` has the leaves' ids, with a minus sign on each that's to be turned, and 0 for a stray.
pub fn proposal_for(curator: TestClient, id: Str, order: [LeafId]) -> Proposal {
  outline = curator.send(Server.leaves.outline(id))
  Proposal { serial: outline.serial, leaf_count: outline.leaves.size, slots: slots_of(order) }
}

pub fn rebind(curator: TestClient, id: Str, order: [LeafId], reason: Str = "Rebound") {
  curator.send(Server.binding.rearrange(id, proposal_for(curator, id, order), reason))
}

pub const stray_after_five: List<LeafId> = [1, 2, 3, 4, 5, 0, 6, 7, 8, 9, 10]
pub const third_turned: List<LeafId> = [1, 2, -3, 4, 5, 6, 7, 8, 9, 10]

// Asks for every page that the volume could have, and returns the texts that come.
pub fn readable(scholar: TestClient, id: Str) -> List<Text> {
  var texts = List<Text>()
  for leaf in 0..=14 {
    for side in Side.all {
      opened = scholar.send(Server.reading.open_page(id, Page { leaf, side })) catch e {
        expect e.kind is :not_found
        continue
      }

      if opened is some(it) { texts.push(it.text) }
    }
  }

  texts
}

// ## Rooms

// A curator, a volume, and Sara, who is a scholar.
pub data Room { curator: TestClient, id: Text, sara: TestClient, sara_id: Text }

// Has the sample volume, and no grants.
pub fn Room.new() -> Room {
  (curator, (sara, sara_id)) = (signed_in("admin"), invited("sara"))
  Room { id: transcribed(curator), curator, sara, sara_id }
}

pub fn blank_room(leaf_count: LeafCount) -> Room {
  (curator, (sara, sara_id)) = (signed_in("admin"), invited("sara"))
  Room { id: catalogued(curator, leaf_count), curator, sara, sara_id }
}

// Unless she's given another range, Sara has 3v–9r of the sample volume, which is C2 through I1.
pub fn granted_room(saras: Range = span(back(3), front(9))) -> Room {
  room = Room()
  room.give(saras)
  room
}

// Sara has 3r–9v, and the first two leaves have been swapped, so there's a table of numbers.
pub fn swapped_room() -> Room {
  room = granted_room(saras: span(front(3), back(9)))
  room.rebind([2, 1, 3, 4, 5, 6, 7, 8, 9, 10])
  room
}

pub fn Room.give(self, range: Range, serial: Int = 1, last_day: Str = "") -> ignorable Text {
  @curator.send(Server.granting.give(@id, serial, @sara_id, range, time.Date.parse(last_day)))
}

pub fn Room.rebind(self, order: [LeafId]) { rebind(@curator, @id, order) }

pub fn Room.write_fronts(self, fronts: [(LeafId, Str)]) {
  for (leaf, text) in fronts {
    write(@curator, @id, leaf, text, @curator.send(Server.leaves.open(@id, leaf)).sides.back)
  }
}

pub fn Room.readers(self) -> List<Reader> { @curator.send(Server.granting.register(@id)).readers }

pub fn Room.saras_ranges(self) -> Text { label_all(@readers().flat_map(it => it.ranges)) }
