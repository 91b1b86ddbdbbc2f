// Turning leaves over, through the page.
import test_tabs { BrowserTab, css }
import server/scenarios { kill, start, wait }
import ../share/foliation { back, front, span }
import ./helpers/accounts { invited }
import ./helpers/rooms { Room, blank_room, catalogued, granted_room, readable, third_turned, write }
import ./helpers/screens {
  expect_to_fit, insert_stray, open_access, open_desk, open_order, open_typing, save, search_for,
  shown_page, turn,
}
import ./leaves
import ./main { play }
import ./volumes

with scenarios

fn openings(tab: BrowserTab) -> Text { tab.texts(css(".opening")).join(" ") }

// The numbers of the rows that are marked as turned.
fn marked(tab: BrowserTab) -> Text {
  rows = tab.texts(css(".planned-leaf", showing: "Turned over"))
  rows.map(row => Text(row.cut(' ').0)).join(" ")
}

fn previewed(tab: BrowserTab) -> List<Text> { tab.texts(css(".effects .yours")) }

fn serial_of(room: Room) -> Int { room.curator.send(Server.volumes.one(room.id)).serial }

// The rows of the table of old and new numbers that are marked as turned.
fn turned_rows(tab: BrowserTab) -> List<Text> {
  tab.texts(css(".concordance tr", showing: "Turned over"))
}

test "one leaf is turned by its row's button, and Sara keeps her side of it" with test_tabs {
  set_time_limit(2m)
  play(() => {
    room = granted_room()
    her_pages = readable(room.sara, room.id)
    tab = open_order(room)
    tab.click("Turn over leaf 3")
    expect openings(tab) == "A1 B1 C2 D1 E1 F1 G1 H1 I1 J1" and marked(tab) == "3"
    expect tab.is_visible("1 leaf turned over") and previewed(tab) == ["3r, 4r–9r"]
    expect tab.is_focused("Turn over leaf 3")
    save(tab)
    expect serial_of(room) == 2 and marked(tab) == ""

    for is_restarted in [false, true] {
      if is_restarted {
        kill()
        start([])
      }

      granted_as = "Granted as 3v–9r in numbering 1, on Mar 1, 2027, by Admin"
      tab.visit("/volumes/{room.id}/access")
      expect tab.texts(css(".ranges")) == ["3r, 4r–9r"] and tab.is_visible(granted_as)
      tab.visit("/volumes/{room.id}")
      expect tab.texts(css(".opening"))[3..7] == ["B2", "C2", "C1", "D1"]
      tab.click("Numberings")
      expect turned_rows(tab) == ["3 3 C2 Turned over 3r → 3v 3v → 3r"]

      desk = room.sara.open_tab("/")
      expect desk.texts(css(".ranges")) == ["3r, 4r–9r"]
      desk.click(css(".shelf a"))
      expect desk.texts(css(".ranges")) == ["3r, 4r–9r"] and desk.is_visible(granted_as)
      expect shown_page(desk) == ["3r the front of leaf 3", "C2"] and desk.is_disabled("Page 3v")
      expect turned_rows(desk) == ["3 3 C2 3r Turned over 3r → 3v 3v → 3r"]
      desk.click("Next page")
      expect shown_page(desk) == ["4r the front of leaf 4", "D1"]
      desk.click("Previous page")
      expect shown_page(desk) == ["3r the front of leaf 3", "C2"]
      expect search_for(desk, "C1").is_empty() and readable(room.sara, room.id) == her_pages
      desk.close()
    }
  })
}

test "a run is turned as a block, and is read and searched in its new order" with test_tabs {
  set_time_limit(2m)
  play(() => {
    room = granted_room()
    (tab, desk) = (open_order(room), open_desk(room))
    expect search_for(desk, "H") == ["8r", "H", "8v", "H"]
    turn(tab, "8", "10")
    save(tab)
    wait(3s)
    expect desk.texts(css(".ranges")) == ["3v–7v, 9v–10v"]
    desk.click("Include leaves that aren't mine")
    expect turned_rows(desk) == [
      "10 8 Turned over 10r → 8v 10v → 8r",
      "9 9 I1 9v Turned over 9r → 9v 9v → 9r",
      "8 10 H2 10r, 10v Turned over 8r → 10v 8v → 10r",
    ]

    // The results that were showing have followed their pages, and a new search gives the same.
    expect desk.texts(css(".hits li")) == ["10r H2", "10v H1"]
    expect search_for(desk, "H") == ["10r", "H", "10v", "H"]
    desk.click(css(".hits a", text: "10v"))
    expect shown_page(desk) == ["10v the back of leaf 10", "H1"]
    desk.click("Previous page")
    expect shown_page(desk) == ["10r the front of leaf 10", "H2"]
    desk.click("Previous page")
    expect shown_page(desk) == ["9v the back of leaf 9", "I1"]
  })
}

test "a whole volume is turned, and a leaf that's then added isn't" with test_tabs {
  set_time_limit(2m)
  play(() => {
    room = granted_room()
    tab = open_order(room)
    turn(tab, "1", "10")
    save(tab)
    desk = open_desk(room)
    expect room.saras_ranges() == "2v–8r" and shown_page(desk) == ["2v the back of leaf 2", "I1"]
    desk.click("Page 8r")
    expect shown_page(desk) == ["8r the front of leaf 8", "C2"]

    tab.click("Leaves")
    tab.click("Add a leaf at the end")
    tab.type("Front (11r)", "K1")
    tab.click("Save")
    tab.click("Rearrange")
    expect openings(tab) == "J2 I2 H2 G2 F2 E2 D2 C2 B2 A2 K1" and marked(tab) == ""
    tab.click("Numberings")
    tab.scroll_by(css(".concordance"), 0.0, 2000.0)
    expect tab.texts(css(".concordance tr", showing: "11")) == ["— 11 K1 Inserted"]
    expect serial_of(room) == 2
  })
}

test "turns mix with strays and moves, and are saved as one numbering" with test_tabs {
  set_time_limit(2m)
  play(() => {
    room = granted_room()
    tab = open_order(room)
    insert_stray(tab, "5")
    turn(tab, "3", "7")
    tab.type("Move leaves", "7")
    tab.type("to follow", "0")
    tab.click("Move")
    fronts = "C2 A1 B1 F2 Blank E2 D2 G1 H1 I1 J1"
    expect tab.is_visible("1 leaf inserted, 10 leaves renumbered, 4 leaves turned over")
    expect openings(tab) == fronts and marked(tab) == "1 4 6 7"
    expect previewed(tab) == ["1r, 4r–4v, 6r–10r"] and not tab.is_visible("Turn over leaf 5")
    save(tab)
    expect openings(tab) == fronts and serial_of(room) == 2
    expect room.saras_ranges() == "1r, 4r–4v, 6r–10r"
  })
}

test "a turned leaf stays turned when it's dragged, and isn't counted once it's taken out"
    with test_tabs {
  set_time_limit(2m)
  play(() => {
    room = blank_room(3)
    write(room.curator, room.id, 1, "A1", "A2")
    write(room.curator, room.id, 2, "B1", "")
    tab = open_order(room)
    for number in 1..=3 { tab.click("Turn over leaf {number}") }
    tab.click("Take out leaf 3")
    tab.press_in(css(".planned-leaves li:first-child > button"), "space")
    tab.press("down")
    tab.press("space")
    expect tab.is_visible("1 leaf taken out, 2 leaves renumbered, 2 leaves turned over")
    expect openings(tab) == "B1 A2" and marked(tab) == "1 2"
    save(tab)
    tab.click("Leaves")
    expect tab.texts(css(".opening")) == ["Front is blank", "B1", "A2", "A1"]
  })
}

test "a bad run is refused, and turning twice restores the pages" with test_tabs {
  set_time_limit(2m)
  play(() => {
    room = granted_room()
    tab = open_order(room)
    as_bound = openings(tab)
    for (first, last) in [("6", "4"), ("0", ""), ("11", ""), ("9", "11")] {
      turn(tab, first, last)
      expect tab.is_visible("Choose leaves from 1 to 10, with the lower number first.")
      expect openings(tab) == as_bound and not tab.is_visible("Save the new order")
    }

    turn(tab, "4", "6")
    expect openings(tab) == "A1 B1 C1 F2 E2 D2 G1 H1 I1 J1"
    turn(tab, "4", "6")
    expect openings(tab) == as_bound and not tab.is_visible("Save the new order")

    for ranges in ["3r, 4r–9r", "3v–9r"] {
      turn(tab, "3")
      expect marked(tab) == "3" and previewed(tab) == [ranges]
      save(tab)
      expect room.saras_ranges() == ranges
    }

    expect serial_of(room) == 3 and openings(tab) == as_bound
    tab.click("Numberings")
    expect turned_rows(tab) == ["3 3 C1 Turned over 3r → 3v 3v → 3r"]
    tab.type("Old numbers from", "Numbering 1, of Mar 1, 2027")
    expect turned_rows(tab) == [] and tab.count(css(".concordance .change")) == 10
  })
}

test "the largest volume is turned, and its table can be read on a small phone" with test_tabs {
  set_time_limit(5m)
  play(() => {
    small = Room()
    room = Room { ..small, id: catalogued(small.curator, 2_000, shelfmark: "MS 2") }
    room.give(span(back(3), front(9)))
    tab = open_order(room)
    turn(tab, "1", "2000")
    expect previewed(tab) == ["1992v–1998r"]
    save(tab)
    expect room.saras_ranges() == "1992v–1998r"

    // This leaves the widest numbers on both sides of an arrow.
    room.give(span(front(1000), back(1000)), serial: 2)
    desk = open_desk(room)
    tab.click("Numberings")
    for phone in [tab, desk] { phone.resize(320, 700) }
    expect turned_rows(desk)[0]
      == "1001 1000 Blank 1000r, 1000v Turned over 1001r → 1000v 1001v → 1000r"
    expect turned_rows(tab)[0] == "2000 1 Blank Turned over 2000r → 1v 2000v → 1r"
    for phone in [tab, desk] { expect_to_fit(phone) }
  })
}

test "a colleague's turn outdates an unsaved order, whose preview stays true to its rows"
    with test_tabs {
  set_time_limit(2m)
  play(() => {
    room = granted_room()
    tab = open_order(room)
    turn(tab, "9")
    room.rebind(third_turned)
    wait(3s)
    expect previewed(tab) == ["3v–8v, 9v"]
    save(tab)
    expect tab.has_text(css("main"), "Nothing was saved") and room.saras_ranges() == "3r, 4r–9r"
    tab.click("Start again")
    expect openings(tab) == "A1 B1 C2 D1 E1 F1 G1 H1 I1 J1" and marked(tab) == ""
  })
}

test "a turn outdates a grant form, which then grants the sides as they lie" with test_tabs {
  set_time_limit(2m)
  play(() => {
    (room, (omar, _)) = (granted_room(), invited("omar"))
    tab = open_access(room)
    tab.type("Scholar", "omar@example.com (omar)")
    tab.click("Page 1r")
    tab.click("Page 3r")
    tab.type("Last day (optional)", "2027-04-30")
    room.rebind(third_turned)
    wait(3s)
    tab.click("Grant")
    expect tab.has_text(css("form"), "Nothing was granted") and room.readers().size == 1

    tab.click("Look again")
    expect tab.is_visible("What you had chosen as 1r–3r is now 1r–2v, 3v.")
    for _ in 0..2 { tab.click("Page 3v") }
    expect tab.texts(css(".range-end .opening")) == ["C1", "C1"]
    tab.click("Grant")
    expect tab.is_visible("Granted 3v through Apr 30, 2027.")
    expect readable(omar, room.id) == ["C1"]
    expect readable(room.sara, room.id).filter(text => text.starts_with("C")) == ["C2"]
  })
}

// ## Typing

// What's in the boxes that are labelled as the front and the back.
fn boxes(tab: BrowserTab) -> (Text, Text) { (tab.value("Front (3r)"), tab.value("Back (3v)")) }

fn saved_third_leaf(room: Room) -> (Text, Text) {
  leaf = copy room.curator.send(Server.leaves.outline(room.id)).leaves[2]
  (leaf.front.words, leaf.back.words)
}

test "an open page and unsaved typing stay with their sides through a colleague's turn"
    with test_tabs {
  set_time_limit(2m)
  play(() => {
    room = granted_room()
    (tab, desk) = (open_typing(room, 3), open_desk(room))
    link = desk.address()
    expect shown_page(desk) == ["3v the back of leaf 3", "C2"]
    tab.type("Front (3r)", "C1 corrected")
    expect tab.count(css(".alert")) == 0
    room.rebind(third_turned)
    wait(3s)
    expect shown_page(desk) == ["3r the front of leaf 3", "C2"]
    desk.visit(link)
    expect shown_page(desk) == ["3r the front of leaf 3", "C2"]

    expect tab.has_text(css(".alert"), "This leaf has been turned over since you opened it.")
    expect boxes(tab) == ("C2", "C1 corrected") and tab.is_focused("Back (3v)")
    for key in ["space", "t", "w", "i", "c", "e"] { tab.press(key) }
    tab.click("Save")
    expect saved_third_leaf(room) == ("C2", "C1 corrected twice")
    expect search_for(desk, "corrected").is_empty()
  })
}

test "a turned leaf opens at its new front, and each further turn is announced" with test_tabs {
  play(() => {
    room = granted_room()
    room.rebind(third_turned)
    tab = open_typing(room, 3)
    expect tab.texts(css(".sides label")) == ["Front (3r)", "Back (3v)"]
      and tab.is_focused("Front (3r)")
    expect boxes(tab) == ("C2", "C1") and tab.count(css(".alert")) == 0
    tab.type("Front (3r)", "C2 corrected")
    room.rebind(third_turned)
    wait(3s)
    expect boxes(tab) == ("C1", "C2 corrected") and tab.has_text(css(".alert"), "turned over")
    room.rebind(third_turned)
    wait(3s)
    expect boxes(tab) == ("C2 corrected", "C1") and tab.has_text(css(".alert"), "turned back")
    tab.click("Save")
    expect saved_third_leaf(room) == ("C2 corrected", "C1")
  })
}

test "typing comes back to its own side after a reload, whenever the leaf was turned"
    with test_tabs {
  was_seen = each(false, true)
  play(() => {
    room = granted_room()
    tab = open_typing(room, 3)
    tab.type("Front (3r)", "C1 corrected")
    if not was_seen { tab.hide() }
    room.rebind(third_turned)
    wait(3s)
    tab.reload()
    tab.show()
    expect boxes(tab) == ("C2", "C1 corrected")
    tab.click("Save")
    expect saved_third_leaf(room) == ("C2", "C1 corrected")
  })
}

test "another tab's typing is continued on its own side" with test_tabs {
  play(() => {
    room = granted_room()
    first = open_typing(room, 3)
    first.type("Front (3r)", "C1 corrected")
    room.rebind(third_turned)
    wait(3s)
    (second, caution) = (open_typing(room, 3), "headed as the leaf lay when it was typed")
    wait(3s)
    expect second.has_text(css("form"), caution) and not first.has_text(css("form"), caution)
    second.click("Continue here")
    expect boxes(second) == ("C2", "C1 corrected") and not second.has_text(css("form"), caution)
  })
}

test "a save that a turn overtakes on its way goes to the side that it was typed for"
    with test_tabs {
  play(() => {
    room = granted_room()
    tab = open_typing(room, 3)
    tab.type("Front (3r)", "C1 corrected")
    tab.set_network(:late_request(2s))
    tab.click("Save")
    room.rebind(third_turned)
    wait(10s)
    expect saved_third_leaf(room) == ("C2", "C1 corrected") and boxes(tab) == ("C2", "C1 corrected")
  })
}
