// Opening words in the table of old and new numbers.
import random
import test_tabs { BrowserTab, css }
import server/scenarios { wait }
import ../share/foliation { back, front, span }
import ./granting
import ./helpers/rooms { Room, catalogued, granted_room, stray_after_five, swapped_room, write }
import ./helpers/screens { expect_to_fit, open_desk, open_numberings, open_order, save, turn }
import ./leaves
import ./main { play }

with scenarios

fn room_of_whole_leaves() -> Room { granted_room(saras: span(front(3), back(9))) }

fn words(tab: BrowserTab) -> Text { tab.texts(css(".concordance .opening")).join(" ") }

fn rows(tab: BrowserTab) -> List<Text> { tab.texts(css(".concordance tr:has(.change)")) }

test "a curator's table has each leaf's words, and takes in a stray and a correction"
    with test_tabs {
  set_time_limit(2m)
  play(() => {
    room = granted_room()
    tab = open_numberings(room)
    expect tab.is_visible("This volume has never been renumbered.") and words(tab) == ""
    room.rebind(stray_after_five)
    wait(3s)
    expect words(tab) == "A1 B1 C1 D1 E1 Blank F1 G1 H1 I1 J1"
    expect rows(tab)[4..7] == ["5 5 E1", "— 6 Blank Inserted", "6 7 F1 Renumbered"]
    write(room.curator, room.id, 11, " \n", "K2")
    wait(3s)
    expect rows(tab)[5] == "— 6 K2 Inserted"
  })
}

test "a leaf that's been taken out has no words, and isn't called blank" with test_tabs {
  set_time_limit(2m)
  play(() => {
    room = granted_room()
    _ = room.curator.send(Server.leaves.append(room.id))
    room.rebind([1, 2, 3, 4, 5, 6, 7, 8, 9, 10])
    tab = open_numberings(room)
    expect words(tab) == "A1 B1 C1 D1 E1 F1 G1 H1 I1 J1" and rows(tab)[10] == "11 — Taken out"
  })
}

test "a scholar's words stay beside their numbers when the table is sorted" with test_tabs {
  set_time_limit(2m)
  play(() => {
    room = room_of_whole_leaves()
    room.rebind(stray_after_five)
    desk = open_desk(room)
    expect words(desk) == "C1 D1 E1 F1 G1 H1 I1" and rows(desk)[3] == "6 7 F1 7r, 7v"
    for _ in 0..2 { desk.click("Old") }
    expect words(desk) == "I1 H1 G1 F1 E1 D1 C1" and rows(desk)[3] == "6 7 F1 7r, 7v"

    // New ranges don't start the table afresh.
    room.give(span(front(11), back(11)), serial: 2)
    wait(3s)
    expect words(desk) == "J1 I1 H1 G1 F1 E1 D1 C1"
  })
}

test "the words are those that lie in front now, whichever numbering is chosen" with test_tabs {
  set_time_limit(2m)
  play(() => {
    room = room_of_whole_leaves()
    (order, tab, desk) = (open_order(room), open_numberings(room), open_desk(room))
    turn(order, "4", "6")
    save(order)
    wait(3s)
    expect words(tab) == "A1 B1 C1 F2 E2 D2 G1 H1 I1 J1" and words(desk) == "C1 F2 E2 D2 G1 H1 I1"
    expect rows(tab)[3] == "6 4 F2 Turned over 6r → 4v 6v → 4r"
    expect rows(desk)[1] == "6 4 F2 4r, 4v Turned over 6r → 4v 6v → 4r"

    room.rebind([6, 1, 2, 3, 5, 4, 7, 8, 9, 10])
    wait(3s)
    for it in [tab, desk] { it.type("Old numbers from", "Numbering 1, of Mar 1, 2027") }
    expect rows(tab)[0] == "6 1 F2 Turned over 6r → 1v 6v → 1r"
    expect rows(desk)[0] == "6 1 F2 1r, 1v Turned over 6r → 1v 6v → 1r"
    for it in [tab, desk] { it.type("Old numbers from", "Numbering 2, of Mar 1, 2027") }
    expect rows(tab)[0] == "4 1 F2 Renumbered" and rows(desk)[0] == "4 1 F2 1r, 1v"
  })
}

test "a scholar's old numbers are those of her oldest grant that's in force" with test_tabs {
  set_time_limit(2m)
  play(() => {
    room = Room()
    first = room.give(span(back(3), front(9)))
    room.rebind(stray_after_five)
    room.give(span(front(7), back(7)), serial: 2)
    room.rebind([6, 1, 2, 3, 4, 5, 11, 7, 8, 9, 10])
    desk = open_desk(room)
    expect desk.value("Old numbers from") == "1" and rows(desk)[0] == "6 1 F1 1r, 1v"

    room.curator.send(Server.granting.revoke(first))
    wait(3s)
    expect desk.value("Old numbers from") == "2" and rows(desk) == ["7 1 F1 1r, 1v"]
    expect desk.texts(css(".ranges")) == ["1r–1v"]
  })
}

test "an open desk takes in corrections" with test_tabs {
  set_time_limit(2m)
  play(() => {
    room = room_of_whole_leaves()
    room.rebind(stray_after_five)
    desk = open_desk(room)
    for (recto, verso, shown) in [
      ("", "D2", "D2"), ("", "", "Blank"), ("D1 corrected", "", "D1 corrected"),
    ] {
      write(room.curator, room.id, 4, recto, verso)
      wait(3s)
      expect rows(desk)[1] == "4 4 {shown} 4r, 4v"
    }
  })
}

test "both tables shorten a first line, and run it the way that a page does" with test_tabs {
  set_time_limit(2m)
  play(() => {
    room = room_of_whole_leaves()
    room.rebind(stray_after_five)
    (arabic, english) = ("[lacuna] في المقالة الأولى", "[كذا] On light")
    write(room.curator, room.id, 3, english, "C2")
    write(room.curator, room.id, 4, arabic, "D2")
    write(room.curator, room.id, 5, "\n{"ض".repeat(60)}\nsecond", "E2")
    for tab in [open_numberings(room), open_desk(room)] {
      expect tab.texts(css(".concordance [dir=rtl]")) == [arabic, "{"ض".repeat(47)}…"]
      expect tab.texts(css(".concordance [dir=ltr]")).has(english)
    }
  })
}

test "a scholar's rows say nothing of a page that's closed to them" with test_tabs {
  set_time_limit(2m)
  play(() => {
    room = granted_room()
    brief = room.give(span(front(1), back(1)))
    room.rebind(stray_after_five)
    desk = open_desk(room)
    desk.click("Include leaves that aren't mine")
    expect words(desk) == "A1 C2 D1 E1 F1 G1 H1 I1"
    expect rows(desk)[1..3] == ["2 2", "3 3 C2 3v"] and rows(desk)[5] == "— 6"

    // Her sides of C and I are emptied, and she can't tell that only I has words on the other.
    write(room.curator, room.id, 3, "", "")
    write(room.curator, room.id, 9, "", "saffron")
    room.curator.send(Server.granting.revoke(brief))
    wait(3s)
    expect words(desk) == "Back is blank D1 E1 F1 G1 H1 Front is blank" and rows(desk)[0] == "1 1"

    write(room.curator, room.id, 3, "saffron", "")
    room.rebind([1, 2, -3, 4, 5, 11, 6, 7, 8, -9, 10])
    wait(3s)
    expect words(desk) == "Front is blank D1 E1 F1 G1 H1 Back is blank"
    expect not desk.received_text().contains("saffron")
  })
}

test "pasted spaces and direction marks are blank on every screen" with test_tabs {
  set_time_limit(2m)
  play(() => {
    room = swapped_room()
    room.write_fronts([(4, "\u{a0}\n\u{200f}\nOn light"), (5, "\u{a0}")])
    (tab, desk) = (open_numberings(room), open_desk(room))
    expect words(tab) == "B1 A1 C1 On light E2 F1 G1 H1 I1 J1"
    expect words(desk) == "C1 On light E2 F1 G1 H1 I1"
    tab.click("Rearrange")
    expect tab.texts(css(".opening"))[3..5] == ["On light", "E2"]
    tab.click("Leaves")
    expect tab.texts(css(".opening"))[6..10] == ["On light", "D2", "Front is blank", "E2"]

    room.write_fronts([(3, "\u{200f}")])
    wait(3s)
    expect desk.is_visible("Nothing has been transcribed on this page.")
    expect rows(desk)[0] == "3 3 C2 3r, 3v"
  })
}

// ## Against a model

// A piece of paper, with its sides in the order that they now lie.
data Sheet { id: Int, was: Int?, sides: List<SheetSide> }
data SheetSide { text: Text, is_hers: Bool }

// The old number, the new one and the words that a row should begin with.
fn modeled_row(sheet: Sheet, now: Int, is_curator: Bool) -> Text {
  seen = sheet.sides.filter(side => is_curator or side.is_hers)
  blank = match seen.size {
    0 => ""
    1 => if sheet.sides[0].is_hers { "Front is blank" } else { "Back is blank" }
    else => "Blank"
  }

  shown = seen.first_where(side => side.text != "")?.text else blank
  "{sheet.was.map(n => "{n}") else "—"} {now} {shown}".trim()
}

fn random_sheet(edit rng: random.Rng, room: Room, id: Int) -> Sheet {
  sides = ["a", "b"].map(name => SheetSide {
    text: if rng.below(3) == 0 { "" } else { "{id}{name}" },
    is_hers: false,
  })

  write(room.curator, room.id, id, sides[0].text, sides[1].text)
  Sheet { id, was: if id <= 6 { some(id) } else { none }, sides }
}

test "through shuffles, turns, grants and sorts, each row has its own leaf's words" with test_tabs {
  set_time_limit(5m)
  seed = each(0..6)  // Each is a slow run in Chromium.
  play(() => {
    small = Room()
    room = Room { ..small, id: catalogued(small.curator, 6, shelfmark: "MS 2") }
    var rng = random.new(seed)
    var sheets = List.filled_by(6, at => random_sheet(edit rng, room, at + 1))
    room.give(span(back(1), back(1)))
    sheets[0].sides[1].is_hers = true
    (tab, desk) = (open_numberings(room), open_desk(room))
    for serial in 2..=4 {
      rng.shuffle(edit sheets)
      var order = List<Int>()
      for edit sheet in sheets {
        is_turned = rng.below(2) == 0
        if is_turned { sheet.sides.reverse() }
        order.push(if is_turned { -sheet.id } else { sheet.id })
      }

      place = rng.below(sheets.size + 1)
      order.insert(place, 0)
      room.rebind(order)
      sheets.insert(place, random_sheet(edit rng, room, sheets.size + 1))
      for _ in 0..3 {
        (at, side) = (rng.below(sheets.size), rng.below(2))
        folio = if side == 0 { front(at + 1) } else { back(at + 1) }
        room.give(span(folio, folio), serial: serial)
        sheets[at].sides[side].is_hers = true
      }

      wait(3s)
      if serial == 2 { desk.click("Include leaves that aren't mine") }
      for (it, is_curator) in [(tab, true), (desk, false)] {
        it.type("Old numbers from", "Numbering 1, of Mar 1, 2027")
        it.click(if rng.below(2) == 0 { "Old" } else { "Now" })
        cells = it.texts(css(".concordance tr:has(.change) :is(td:not(:last-child), .opening)"))
        modeled = List.filled_by(sheets.size, at => modeled_row(sheets[at], at + 1, is_curator))
        numbers =
          it.texts(css(".concordance td:nth-child(2)")).map(n => n.to_int() else panic("a number"))
        expect numbers.size == sheets.size
        expect cells.join(" ") == numbers.map(n => copy modeled[n - 1]).join(" ")
      }
    }
  })
}

// ## Fitting

test "the largest volume's words, numbers and pairs fit beside the page and on a small phone"
    with test_tabs {
  set_time_limit(5m)
  play(() => {
    small = Room()
    room = Room { ..small, id: catalogued(small.curator, 2_000, shelfmark: "MS 2") }
    write(room.curator, room.id, 1, "On light", "")
    write(room.curator, room.id, 2, "ض".repeat(60), "")
    write(room.curator, room.id, 1_999, "W".repeat(60), "")
    write(room.curator, room.id, 2_000, "The end", "")
    room.give(span(front(1), back(2_000)))
    room.rebind(List.filled_by(2_000, at => at - 2_000))
    for (tab, first, last) in [
      (open_numberings(room), "", ""),
      (open_desk(room), " 1r, 1v", " 2000r, 2000v"),
    ] {
      expect_to_fit(tab)
      tab.resize(320, 700)
      expect rows(tab)[0] == "2000 1 The end{first} Turned over 2000r → 1v 2000v → 1r"
      expect not tab.overflows_horizontally(css(".concordance .opening", text: "The end"))
      expect_to_fit(tab)
      tab.scroll_by(css(".concordance"), 0.0, 200_000.0)
      wait(1s)
      expect rows(tab).last() == "1 2000 On light{last} Turned over 1r → 2000v 1v → 2000r"
      expect not tab.overflows_horizontally(css(".concordance .opening", text: "On light"))
      expect_to_fit(tab)
    }
  })
}
