import test_tabs { css }
import server/scenarios
import ./helpers/accounts { invited, signed_in }
import ./helpers/rooms { Room, blank_room, catalogued, swapped_room, transcribed, write }
import ./helpers/screens { open_order, open_typing }
import ./main { play }
import ./volumes

with scenarios

test "a curator types in a volume leaf by leaf" with test_tabs {
  play(() => {
    curator = signed_in("admin")
    tab = curator.open_tab("/volumes/{catalogued(curator, 2)}")
    tab.click("Leaf 1")
    tab.type("Front (1r)", "كتاب المناظر\nالمقالة الأولى")
    tab.type("Back (1v)", "On sight")
    tab.click("Save and go to the next leaf")
    tab.type("Back (2v)", "On light")
    tab.click("Save")
    tab.click("Previous leaf")
    expect tab.value("Back (1v)") == "On sight" and not tab.is_visible("Previous leaf")
    tab.click("All leaves")
    expect tab.texts(css(".opening")) == ["كتاب المناظر", "On sight", "Front is blank", "On light"]

    tab.click("Add a leaf at the end")
    expect tab.value("Front (3r)") == ""
    tab.click("Volumes")
    expect tab.texts(css("tbody td")) == ["Optics", "MS 1", "3", "2 of 3", "1"]
  })
}

test "typing that wasn't saved comes back after a reload" with test_tabs {
  play(() => {
    curator = signed_in("admin")
    tab = curator.open_tab("/volumes/{catalogued(curator)}/leaves/1")
    tab.type("Front (1r)", "Half a line")
    tab.reload()
    expect tab.value("Front (1r)") == "Half a line"
  })
}

test "two curators on one page don't overwrite each other unasked" with test_tabs {
  play(() => {
    (mona, (karim, _)) = (signed_in("admin"), invited("karim", :curator))
    id = catalogued(mona)
    tab = karim.open_tab("/volumes/{id}/leaves/1")
    tab.type("Front (1r)", "Karim's reading")
    write(mona, id, 1, "Mona's reading", "")
    tab.click("Save")
    expect mona.send(Server.leaves.open(id, 1)).sides.front == "Mona's reading"
    tab.click("Keep mine")
    tab.click("Save")
    expect mona.send(Server.leaves.open(id, 1)).sides.front == "Karim's reading"
  })
}

test "a leaf that's cleared no longer counts as transcribed" {
  play(() => {
    curator = signed_in("admin")
    id = transcribed(curator)
    write(curator, id, 4, " ", "")
    expect curator.send(Server.volumes.one(id)).transcribed_count == 9
  })
}

test "a leaf with nothing to see on it isn't transcribed, and can be taken out" with test_tabs {
  set_time_limit(2m)
  play(() => {
    room = blank_room(3)
    Room { curator, id, .. } = room
    write(curator, id, 1, "\u{200f}", "\u{a0}\n\u{ad}\u{61c}")
    write(curator, id, 2, "\u{200f}\n", "On light\u{200b}")
    expect curator.send(Server.leaves.open(id, 2)).sides
      == Sides { front: "\u{200f}\n", back: "On light\u{200b}" }
    expect curator.send(Server.volumes.one(id)).transcribed_count == 1
    tab = open_order(room)
    expect tab.texts(css(".opening")) == ["Blank", "On light", "Blank"]
    expect tab.is_visible("Take out leaf 1") and not tab.is_visible("Take out leaf 2")
  })
}

test "there's no leaf beyond a volume's own, or beyond the limit" {
  play(() => {
    curator = signed_in("admin")
    id = catalogued(curator, 2_000)
    change = Edit.of(Sides {}, Sides { front: "On light" })
    expect curator.send(Server.leaves.transcribe(id, 2_001, change)) fails e
      and e.kind is :not_found
    expect curator.send(Server.leaves.append(id)) fails e and e.message.contains("2,000 leaves")
  })
}

test "opening words run the way of their line, on each of a curator's screens" with test_tabs {
  set_time_limit(2m)
  play(() => {
    curator = signed_in("admin")
    id = catalogued(curator, 4)
    (arabic, english) = ("[lacuna] في المقالة الأولى", "[كذا] On light")
    long_note = "[the first three lines are lost where the leaf is torn] في البصر"
    for at, line in [arabic, english, long_note, "[كذا]"] { write(curator, id, at + 1, line, "") }
    cut_note = "[the first three lines are lost where the leaf …"

    tab = curator.open_tab("/volumes/{id}")
    for screen in ["Leaves", "Rearrange"] {
      tab.click(screen)
      expect tab.texts(css(".opening[dir=rtl]")) == [arabic, cut_note]
      expect tab.texts(css(".opening[dir=ltr]")) == [english]
      expect tab.texts(css(".opening[dir=auto]:not(.muted)")) == ["[كذا]"]
    }

    tab.click("Access")
    tab.click("Page 1r")
    tab.click("Page 2r")
    expect tab.texts(css(".range-end .opening[dir=rtl]")) == [arabic]
    expect tab.texts(css(".range-end .opening[dir=ltr]")) == [english]
  })
}

test "a typing box runs the way of its lines, if they agree" with test_tabs {
  set_time_limit(2m)
  play(() => {
    room = swapped_room()
    room.write_fronts([
      (7, "On light\n[lacuna] في البصر"),
      (8, "[lacuna] قال الحسن [sic] في المقالة الأولى"),
    ])
    tab = open_typing(room, 8)
    expect tab.attribute("Front (8r)", "dir") == "rtl"
    tab.click("Previous leaf")
    expect tab.attribute("Front (7r)", "dir") == "auto"
    tab.type("Front (7r)", "[كذا] On light")
    expect tab.attribute("Front (7r)", "dir") == "ltr"
  })
}
