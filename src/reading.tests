import random
import test_tabs { css }
import server/scenarios { wait }
import ../share/foliation { Side, back, front, span }
import ./granting
import ./helpers/accounts { invited, signed_in }
import ./helpers/rooms {
  Room, blank_room, granted_room, readable, stray_after_five, swapped_room, third_turned,
  transcribed, write,
}
import ./helpers/screens { open_desk, pages_found, search_for, shown_page }
import ./leaves
import ./main { play }

with scenarios

test "a scholar reads just the granted sides, before and after a stray is put between them" {
  play(() => {
    room = Room()
    room.give(span(back(5), front(6)))
    expect readable(room.sara, room.id) == ["E2", "F1"]
    room.rebind(stray_after_five)
    write(room.curator, room.id, 11, "K1", "K2")
    expect readable(room.sara, room.id) == ["E2", "F1"]
  })
}

test "a grant opens nothing to another scholar, or in another volume" {
  play(() => {
    room = Room()
    room.give(span(front(1), back(10)))
    (omar, _) = invited("omar")
    expect readable(omar, room.id).is_empty() and omar.send(Server.reading.shelf()) == Shelf {}
    expect omar.send(Server.reading.open_volume(room.id)) fails e and e.kind is :not_found
    expect readable(room.sara, transcribed(room.curator, shelfmark: "MS 2")).is_empty()
  })
}

test "a grant ends when it's revoked, or at midnight in Cairo after its last day" {
  play(() => {
    room = Room()
    room.give(span(front(1), front(1)), last_day: "2027-03-01")
    lasting = room.give(span(front(2), front(2)))

    // A scene starts at 11:00 in Cairo.
    wait(12h + 55m)
    expect readable(signed_in("sara"), room.id) == ["A1", "B1"]
    wait(10m)
    expect readable(room.sara, room.id) == ["B1"]
    room.curator.send(Server.granting.revoke(lasting))
    expect readable(room.sara, room.id).is_empty()
    expect room.sara.send(Server.reading.shelf()) == Shelf { ended: ["Optics"] }
  })
}

// What a curator finds by turning from one end of each range to the other. This counts pages, and
// shares no code with the server's ranges.
fn texts_in(room: Room, ranges: [Range]) -> List<Text> {
  outline = room.curator.send(Server.leaves.outline(room.id))
  texts = outline.leaves.flat_map(leaf => [copy leaf.front.words, copy leaf.back.words])
  ranges.flat_map(range => texts[counted(range.first)..counted(range.last) + 1].list())
}

fn counted(folio: Folio) -> Int {
  2 * folio.number - (if folio.side is :front { 2 } else { 1 })
}

fn random_range(edit rng: random.Rng, leaf_count: Int) -> Range {
  (a, b) = (rng.below(2 * leaf_count), rng.below(2 * leaf_count))
  ends = [min(a, b), max(a, b)].map(at => Folio { number: at / 2 + 1, side: Side.all[at % 2] })
  span(ends[0], ends[1])
}

// Each page is told from the others by its text, and one search for "of" finds them all.
fn write_sides_of(room: Room, leaf: LeafId) {
  write(room.curator, room.id, leaf, "front of {leaf}", "back of {leaf}")
}

test "through grants, strays, shuffles and turns, what's read and shown is what was granted" (
  seed: u32,
) {
  set_time_limit(2m)
  play(() => {
    room = blank_room(10)
    for leaf in 1..=10 { write_sides_of(room, leaf) }
    var rng = random.new(seed), granted = Set<Text>()
    for serial in 1..=3 {
      leaf_count = 9 + serial
      range = random_range(edit rng, leaf_count)
      room.give(range, serial: serial)
      granted.extend(texts_in(room, [range]))

      var order = List.filled_by(leaf_count + 1, leaf => leaf)
      rng.shuffle(edit order)
      room.rebind(order.map(leaf => if rng.below(2) == 0 { -leaf } else { leaf }))
      write_sides_of(room, leaf_count + 1)

      shown = room.sara.send(Server.reading.open_volume(room.id)).ranges
      expect readable(room.sara, room.id).sorted() == granted.keys().sorted()
      expect texts_in(room, shown).sorted() == granted.keys().sorted()
      expect room.sara.send(Server.reading.shelf()).open[0].ranges == shown

      // A search's hits are in reading order, and the desk opens at the first.
      hits = room.sara.send(Server.reading.search(room.id, "of"))
      expect hits.map(hit => hit.excerpt.before + hit.excerpt.found + hit.excerpt.after)
        == texts_in(room, shown)
      expect room.sara.send(Server.reading.open_page(room.id, none))?.page == hits[0].page
    }
  })
}

// ## Through the page

test "a scholar turns through their pages, and passes over a stray" with test_tabs {
  play(() => {
    room = Room()
    room.give(span(back(5), front(7)))
    room.rebind(stray_after_five)
    tab = room.sara.open_tab("/")
    expect tab.texts(css(".range-summary *")) == ["5v, 7r–8r", "4 pages"]
    tab.click(css(".shelf a"))
    expect shown_page(tab) == ["5v the back of leaf 5", "E2"]
    expect tab.is_disabled("Previous page") and tab.is_disabled("Page 5r")
    expect tab.texts(css(".page-map span")) == ["5", "7", "8"]
    tab.click("Next page")
    expect shown_page(tab) == ["7r the front of leaf 7", "F1"]
    tab.press("right")
    expect shown_page(tab) == ["7v the back of leaf 7", "F2"]
    tab.click("Page 8r")
    expect shown_page(tab) == ["8r the front of leaf 8", "G1"] and tab.is_disabled("Next page")
    for _ in 0..3 { tab.press("left") }
    expect shown_page(tab) == ["5v the back of leaf 5", "E2"]
  })
}

test "an open page stays open through a renumbering, beside the new ranges and their table"
    with test_tabs {
  play(() => {
    room = Room()
    room.give(span(back(5), front(7)))
    tab = open_desk(room)
    expect tab.is_visible("This volume has never been renumbered.")
    room.rebind(stray_after_five)
    room.rebind([7, 1, 2, 3, 4, 5, 11, 6, 8, 9, 10])
    wait(3s)
    expect shown_page(tab) == ["6v the back of leaf 6", "E2"]
    expect tab.texts(css(".range-summary *")) == ["1r, 6v, 8r–8v", "4 pages"]
    expect tab.texts(css("td:nth-child(1)")) == ["7", "5", "6"]
    expect tab.texts(css("td:nth-child(2)")) == ["1", "6", "8"]
    expect tab.texts(css("td:nth-child(3)")) == ["G1 1r", "E2 6v", "F1 8r, 8v"]
    tab.click("Include leaves that aren't mine")
    expect tab.texts(css("td:nth-child(1)")).join(" ") == "7 1 2 3 4 5 — 6 8 9 10"
  })
}

test "a page leaves the screen when its grant is revoked" with test_tabs {
  play(() => {
    room = Room()
    grant_id = room.give(span(front(1), back(1)))
    tab = open_desk(room)
    expect tab.is_visible("A1")
    room.curator.send(Server.granting.revoke(grant_id))
    wait(3s)
    expect not tab.is_visible("A1")
    expect tab.is_visible("No pages of this volume are open to you.")
    tab.click("Go to the reading room")
    expect tab.texts(css(".ended-volumes li")) == ["Optics"]
  })
}

test "the desk stays when its page is closed, until nothing in the volume is open" with test_tabs {
  set_time_limit(2m)
  play(() => {
    room = Room()
    room.write_fronts([(3, "saffron")])
    (lasting, brief) = (room.give(span(back(3), front(9))), room.give(span(front(1), back(1))))
    (tab, notice) = (open_desk(room), "This page isn't open to you.")
    expect shown_page(tab) == ["1r the front of leaf 1", "A1"]
    expect search_for(tab, "A1") == ["1r", "A1"]
    room.curator.send(Server.granting.revoke(brief))
    wait(3s)
    expect not tab.has_text(css(".desk .paper, .hits"), "A1") and tab.is_visible(notice)
    expect tab.texts(css(".ranges")) == ["3v–9r"] and tab.value("Search your pages") == "A1"
    expect search_for(tab, "D2") == ["4v", "D2"]
    tab.click("Go to your first page, 3v")
    expect shown_page(tab) == ["3v the back of leaf 3", "C2"] and not tab.is_visible(notice)

    // The other side of a granted page, and then a leaf that isn't in the volume.
    for leaf in [3, 99] {
      tab.visit("/read/{room.id}?leaf_id={leaf}&side=front")
      expect tab.is_visible(notice) and tab.is_visible("Go to your first page, 3v")
      expect tab.texts(css(".ranges")) == ["3v–9r"] and tab.is_visible("Search your pages")
    }

    room.rebind(third_turned)
    wait(3s)
    expect tab.is_visible("Go to your first page, 3r")
    expect not tab.received_text().contains("saffron")

    room.curator.send(Server.granting.revoke(lasting))
    wait(3s)
    expect tab.is_visible("No pages of this volume are open to you.")
      and tab.count(css(".desk")) == 0
  })
}

test "a search finds only the scholar's pages, by their current numbers" with test_tabs {
  play(() => {
    room = Room()
    room.give(span(back(5), front(7)))
    tab = open_desk(room)
    expect search_for(tab, "E1").is_empty()
    expect tab.is_visible("“E1” is on none of your pages.")
    expect search_for(tab, "f1") == ["6r", "F1"]
    expect pages_found(tab, "1") == "6r 7r" and tab.is_visible("“1” is on 2 of your pages.")

    room.rebind([7, 1, 2, 3, 4, 5, 6, 8, 9, 10])
    wait(3s)
    expect tab.texts(css(".hits a")) == ["1r", "7r"]
    tab.click(css(".hits a", text: "7r"))
    expect shown_page(tab) == ["7r the front of leaf 7", "F1"]
  })
}

test "a search finds other spellings in Arabic, Greek and Syriac, but only on open pages"
    with test_tabs {
  play(() => {
    room = Room()
    write(room.curator, room.id, 3, "في المقالة", "λόγοϲ ܐܰܠܳܗܳܐ")
    write(room.curator, room.id, 4, "ΛΟΓΟΣ", "في المقالة λόγοϲ ܐܰܠܳܗܳܐ ΛΟΓΟΣ")
    room.give(span(front(3), front(4)))
    tab = open_desk(room)
    expect search_for(tab, "المقاله") == ["3r", "المقالة"]
    expect search_for(tab, "λογος") == ["3v", "λόγοϲ", "4r", "ΛΟΓΟΣ"]
    expect search_for(tab, "ܐܠܗܐ") == ["3v", "ܐܰܠܳܗܳܐ"]
    expect search_for(tab, "ΛΟΓΟϹ") == ["3v", "λόγοϲ", "4r", "ΛΟΓΟΣ"]
  })
}

test "a search that finds nothing says that a word split over two lines isn't found"
    with test_tabs {
  play(() => {
    room = Room()
    write(room.curator, room.id, 1, "ὁ λο\nγος ἦν", "")
    room.give(span(front(1), front(1)))
    tab = open_desk(room)
    notice = "A word that's split over two lines isn't found."
    expect not tab.is_visible(notice)
    expect search_for(tab, "λογος").is_empty() and tab.is_visible(notice)
    expect search_for(tab, "γος") == ["1r", "γος"] and not tab.is_visible(notice)
  })
}

test "a search takes up to 100 characters" with test_tabs {
  play(() => {
    room = granted_room()
    room.write_fronts([(4, "a".repeat(101))])
    (desk, refusal) = (open_desk(room), "Enter up to 100 characters.")
    expect pages_found(desk, "a".repeat(100)) == "4r" and not desk.is_visible(refusal)
    _ = search_for(desk, "a".repeat(101))
    expect desk.is_visible(refusal)
  })
}

test "each volume shows its own ranges and grants, with any that has ended" with test_tabs {
  play(() => {
    room = Room()
    other = Room { ..room, id: transcribed(room.curator, shelfmark: "MS 2") }
    room.give(span(front(1), back(2)), last_day: "2027-03-01")
    room.give(span(front(6), back(10)))
    other.give(span(back(3), back(3)))
    wait(14h)
    tab = room.sara.open_tab("/")
    expect tab.texts(css(".range-summary *")) == ["6r–10v", "10 pages", "3v", "1 page"]
    expect tab.attribute(css(".shelf li:first-child .range-bar span"), "style")
      == "left: 50%; width: 50%;"
    tab.visit("/read/{room.id}")
    expect tab.texts(css(".grant p > *")) == ["6r–10v", "1r–2v", "Ended Mar 1, 2027"]
    tab.visit("/read/{room.id}?leaf_id=1&side=front")
    expect tab.is_visible("This page isn't open to you.") and not tab.is_visible("A1")
    expect tab.is_visible("Go to your first page, 6r")
  })
}

// ## Pasted text

test "unseen characters and a verse's end hide no phrase, but a note interrupts one"
    with test_tabs {
  set_time_limit(2m)
  play(() => {
    room = swapped_room()
    room.write_fronts([
      (3, "قال \u{200f}\nالحسن بن الهيثم"),
      (4, "قال\u{200c} الحسن"),
      (5, "قال ۝ الحسن"),
      (6, "قال [sic] الحسن"),
      (10, "قال الحسن"),
    ])

    desk = open_desk(room)
    expect pages_found(desk, "قال الحسن") == "3r 4r 5r"
    expect pages_found(desk, "الحسن\u{200b}") == "3r 4r 5r 6r"
  })
}

test "a search sees through brackets and presentation forms, and quotes the page" with test_tabs {
  set_time_limit(2m)
  play(() => {
    room = swapped_room()
    shaped = "\u{fe8d}\u{fedf}\u{fee4}\u{fee8}\u{fe8e}\u{fec7}\u{feae}"
    room.write_fronts([
      (3, "كتاب الم[نا]ظر"),
      (4, "كتاب [المناظر]"),
      (5, shaped),
      (6, "بسم \u{fdf2} \u{fefb}"),
    ])

    desk = open_desk(room)
    for words in ["المناظر", "الم[نا]ظر", shaped] {
      expect search_for(desk, words) == ["3r", "الم[نا]ظر", "4r", "المناظر", "5r", shaped]
    }

    expect pages_found(desk, "كتاب المناظر") == "3r 4r"
    expect search_for(desk, "الله") == ["6r", "\u{fdf2}"]
    expect search_for(desk, "لا") == ["6r", "\u{fefb}"]
    expect pages_found(desk, "[]") == ""
  })
}
