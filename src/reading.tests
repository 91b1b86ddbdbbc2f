import random
import server/scenarios { TestClient, wait }
import ../share/foliation { Side, back, front, span }
import ./account { joined, signed_in }
import ./granting { Room, stray_after_five }
import ./leaves { transcribed, write }
import ./main { play }

with scenarios

// Asks for every page that the volume could have, and returns the texts that come.
fn readable(scholar: TestClient, id: Str) -> List<Text> {
  var texts = List<Text>()
  for leaf in 0..=14 {
    for side in Side.all {
      opened = scholar.send(Server.reading.open_page(id, Page { leaf, side })) catch e {
        expect e.kind is :forbidden | :not_found
        continue
      }

      texts.push(opened.text)
    }
  }

  texts
}

test "a scholar reads just the granted sides, before and after a stray is put between them" {
  play(() => {
    room = Room()
    room.give(span(back(5), front(6)))
    expect readable(room.sara, room.id) == ["back of E", "front of F"]
    room.rebind(stray_after_five)
    write(room.curator, room.id, 11, "front of the stray", "back of the stray")
    expect readable(room.sara, room.id) == ["back of E", "front of F"]
  })
}

test "a grant opens nothing to another scholar, or in another volume" {
  play(() => {
    room = Room()
    room.give(span(front(1), back(10)))
    omar = joined("omar")
    expect readable(omar, room.id).is_empty() and omar.send(Server.reading.shelf()) == Shelf {}
    expect omar.send(Server.reading.open_volume(room.id)) fails e and e.kind is :not_found
    expect readable(room.sara, transcribed(room.curator, shelfmark: "MS 2")).is_empty()
  })
}

test "a grant ends when it's revoked, or at midnight in Cairo after its last day" {
  play(() => {
    room = Room()
    room.give(span(front(1), front(1)), last_day: "2027-03-01")
    lasting = room.give(span(front(2), front(2)))

    // A scene starts at 11:00 in Cairo.
    wait(12h + 55m)
    expect readable(signed_in("sara"), room.id) == ["front of A", "front of B"]
    wait(10m)
    expect readable(room.sara, room.id) == ["front of B"]
    room.curator.send(Server.granting.revoke(lasting))
    expect readable(room.sara, room.id).is_empty()
    expect room.sara.send(Server.reading.shelf()) == Shelf { ended: ["Optics"] }
  })
}

// What a curator finds by turning from one end of each range to the other. This counts pages, and
// shares no code with the server's ranges.
fn texts_in(room: Room, ranges: [Range]) -> List<Text> {
  outline = room.curator.send(Server.leaves.outline(room.id))
  texts = outline.leaves.flat_map(leaf => [copy leaf.front, copy leaf.back])
  ranges.flat_map(range => texts[counted(range.first)..counted(range.last) + 1].list())
}

fn counted(folio: Folio) -> Int {
  2 * folio.number - (if folio.side is :front { 2 } else { 1 })
}

fn random_range(edit rng: random.Rng, leaf_count: Int) -> Range {
  (a, b) = (rng.below(2 * leaf_count), rng.below(2 * leaf_count))
  ends = [min(a, b), max(a, b)].map(at => Folio { number: at / 2 + 1, side: Side.all[at % 2] })
  span(ends[0], ends[1])
}

test "through grants, strays and shuffles, what's read and what's shown are what was granted" (
  seed: u32,
) {
  set_time_limit(2m)
  play(() => {
    room = Room()
    var rng = random.new(seed), granted = Set<Text>()
    for serial in 1..=3 {
      leaf_count = 9 + serial
      range = random_range(edit rng, leaf_count)
      room.give(range, serial: serial)
      granted.extend(texts_in(room, [range]))

      var order = List.filled_by(leaf_count + 1, leaf => leaf)
      rng.shuffle(edit order)
      room.rebind(order)
      write(room.curator, room.id, leaf_count + 1, "front of {serial}", "back of {serial}")

      shown = room.sara.send(Server.reading.open_volume(room.id)).ranges
      expect readable(room.sara, room.id).sorted() == granted.keys().sorted()
      expect texts_in(room, shown).sorted() == granted.keys().sorted()
      expect room.sara.send(Server.reading.shelf()).open[0].ranges == shown
    }
  })
}
