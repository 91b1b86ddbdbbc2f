import tasks
import test_tabs { css }
import server/scenarios { TestClient, wait }
import ../share/foliation { back, front, span }
import ./granting
import ./helpers/accounts { invited, signed_in }
import ./helpers/rooms {
  Room, blank_room, catalogued, granted_room, proposal_for, rebind, stray_after_five, third_turned,
  transcribed, write,
}
import ./helpers/screens { insert_stray, open_numberings, open_order, save }
import ./leaves { Sides }
import ./main { play }
import ./volumes

with scenarios

// The letter on each leaf of the sample volume, or "_" for a blank one.
fn letters(curator: TestClient, id: Str) -> Text {
  outline = curator.send(Server.leaves.outline(id))
  outline.leaves.map(leaf => Text(leaf.front.words.strip_suffix("1") else "_")).join("")
}

test "a transcription moves with its leaf, and a stray comes in blank" {
  play(() => {
    curator = signed_in("admin")
    id = transcribed(curator)
    rebind(curator, id, [9, 10, 0, 1, 2, 3, 4, 5, 0, 6, 7, 8])
    expect letters(curator, id) == "IJ_ABCDE_FGH"
    expect curator.send(Server.volumes.one(id)).serial == 2
  })
}

test "a turn alone makes a new numbering, and lasts through moves until it's turned again" {
  play(() => {
    room = granted_room()
    begun = proposal_for(room.curator, room.id, stray_after_five)
    room.rebind(third_turned)
    expect room.saras_ranges() == "3r, 4r–9r"
    expect room.give(span(front(1), front(3))) fails e and e.message.contains("Look again")
    expect room.curator.send(Server.binding.rearrange(room.id, begun, "A stray")) fails e
      and e.message.contains("leaves have changed")
    expect room.rebind([1, 2, 3, 4, 5, 6, 7, 8, 9, 10]) fails e
      and e.message.contains("already in that order")

    room.rebind([3, 1, 2, 4, 5, 6, 7, 8, 9, 10])
    expect room.saras_ranges() == "1r, 4r–9r"
    room.rebind([-3, 1, 2, 4, 5, 6, 7, 8, 9, 10])
    expect room.saras_ranges() == "1v, 4r–9r"
    expect room.curator.send(Server.volumes.one(room.id)).serial == 4
  })
}

test "an order that repeats, invents or loses a leaf, or changes nothing, is refused" {
  play(() => {
    curator = signed_in("admin")
    id = catalogued(curator, 3)
    write(curator, id, 2, "", "On light")
    expect rebind(curator, id, [1, 2, 2, 3]) fails e and e.message.contains("repeats a leaf")
    expect rebind(curator, id, [1, 2, -2, 3]) fails e and e.message.contains("repeats a leaf")
    expect rebind(curator, id, [1, 2, 3, -4]) fails e and e.message.contains("isn't in this volume")
    expect rebind(curator, id, [1, 2, 3, 4]) fails e and e.message.contains("isn't in this volume")
    expect rebind(curator, id, [1, 3]) fails e and e.message.contains("Leaf 2 has been transcribed")
    expect rebind(curator, id, [1, 2, 3]) fails e and e.message.contains("already in that order")
    expect rebind(curator, id, []) fails e and e.message.contains("1 to 2,000 leaves")
  })
}

test "a blank leaf can be taken out, and no later one gets its id" {
  play(() => {
    curator = signed_in("admin")
    id = catalogued(curator, 3)
    rebind(curator, id, [1, 2])
    expect curator.send(Server.leaves.append(id)) == 4
    expect curator.send(Server.leaves.open(id, 3)) fails e and e.kind is :not_found
  })
}

test "a proposal can't take out a leaf that was added after it was begun" {
  play(() => {
    curator = signed_in("admin")
    id = catalogued(curator, 2)
    begun = proposal_for(curator, id, [2, 1])
    _ = curator.send(Server.leaves.append(id))
    expect curator.send(Server.binding.rearrange(id, begun, "Swapped")) fails e
      and e.message.contains("leaves have changed")
  })
}

test "of two rearrangements at once, exactly one is saved" {
  play(() => {
    simulate(only: [], () => {
      curator = signed_in("admin")
      id = catalogued(curator, 3)
      proposals = [proposal_for(curator, id, [3, 2, 1]), proposal_for(curator, id, [2, 1, 3])]
      replies = tasks.map_index(
        2,
        i => curator.post_call(Server.binding.rearrange(id, proposals[i], "Rebound")),
      )
      expect replies.count(reply => reply.status() == 200) == 1
      expect curator.send(Server.volumes.one(id)).serial == 2
    })
  })
}

test "a leaf that's taken out just as it's granted or transcribed is either kept or unused" {
  play(() => {
    (curator, (_, sara_id)) = (signed_in("admin"), invited("sara"))
    id = catalogued(curator, 2)
    taking_out = Server.binding.rearrange(id, proposal_for(curator, id, [1]), "Miscounted")
    giving = Server.granting.give(id, 1, sara_id, span(front(2), front(2)), none)
    writing = Server.leaves.transcribe(id, 2, calls.Edit.of(Sides {}, Sides { front: "B1" }))
    replies = simulate(only: [], () => {
      tasks.map_index(3, i => match i {
        0 => curator.post_call(taking_out)
        1 => curator.post_call(giving)
        else => curator.post_call(writing)
      })
    })

    statuses = replies.map(reply => reply.status())
    readers = curator.send(Server.granting.register(id)).readers
    if statuses[0] == 200 {
      expect statuses == [200, 400, 404] and letters(curator, id) == "_" and readers.is_empty()
    } else {
      expect statuses == [400, 200, 200] and letters(curator, id) == "_B"
      expect readers[0].ranges == [span(front(2), front(2))]
    }
  })
}

// ## Through the page

test "a text is saved on its own leaf, though that was moved while it was typed" with test_tabs {
  play(() => {
    curator = signed_in("admin")
    id = catalogued(curator, 3)
    tab = curator.open_tab("/volumes/{id}/leaves/1")
    tab.type("Front (1r)", "A1")
    tab.set_network(:late_request(2s))
    tab.click("Save")
    rebind(curator, id, [2, 3, 1])
    wait(5s)
    expect letters(curator, id) == "__A"
  })
}

test "the table links the numbers of any earlier numbering to today's" with test_tabs {
  play(() => {
    room = blank_room(4)
    rebind(room.curator, room.id, [1, 0, 2, 3, 4], reason: "A stray was found")
    rebind(room.curator, room.id, [1, 3, 5, 2], reason: "Resewn")
    tab = open_numberings(room)
    (old_numbers, new_numbers) = (css("td:nth-child(1)"), css("td:nth-child(2)"))
    expect tab.texts(old_numbers) == ["1", "4", "2", "3", "5"]
    expect tab.texts(new_numbers) == ["1", "2", "3", "4", "—"]

    tab.type("Old numbers from", "Numbering 1, of Mar 1, 2027")
    expect tab.texts(old_numbers) == ["1", "3", "—", "2", "4"]
    expect tab.texts(css("td:nth-child(3)"))
      == ["Blank", "Blank Renumbered", "Blank Inserted", "Blank Renumbered", "Taken out"]
    expect tab.texts(css(".history bdi")) == ["Resewn", "A stray was found", "As first catalogued"]
  })
}

test "a curator moves a gathering, inserts a stray, and sees the effect before saving"
    with test_tabs {
  play(() => {
    room = granted_room()
    tab = open_order(room)
    tab.type("Move leaves", "9")
    tab.type("through", "10")
    tab.type("to follow", "9")
    tab.click("Move")
    expect tab.has_text(css(".tools"), "another for them to follow")
    tab.type("to follow", "1")
    tab.click("Move")
    insert_stray(tab, "7")
    expect tab.is_visible("1 leaf inserted, 9 leaves renumbered")
    expect tab.texts(css(".effects :is(p, small)")) == ["2r, 5v–7v, 9r–11v", "was 3v–9r"]
    expect letters(room.curator, room.id) == "ABCDEFGHIJ"

    save(tab)
    expect letters(room.curator, room.id) == "AIJBCDE_FGH"
    expect room.saras_ranges() == "2r, 5v–7v, 9r–11v"
    expect tab.is_visible("Numbering 3") and not tab.is_visible("Start again")
  })
}

test "a stray needs a place in the volume, and taking it out again leaves nothing to save"
    with test_tabs {
  set_time_limit(2m)
  play(() => {
    room = granted_room()
    tab = open_order(room)
    insert_stray(tab, "11")
    expect tab.is_visible("Choose a leaf from 1 to 10, or 0 for the start.")
    expect not tab.is_visible("Save the new order")

    insert_stray(tab, "9")
    expect tab.is_visible("1 leaf inserted, 1 leaf renumbered")
    expect tab.texts(css(".effects :is(p, small)")) == ["3v–9r", "as before"]

    tab.click("Take out leaf 10")
    expect not tab.is_visible("Save the new order")
    tab.click("Access")
    expect tab.address() == "/volumes/{room.id}/access" and tab.browser_messages().is_empty()
  })
}

test "a curator moves a leaf by its handle, and takes out a blank one" with test_tabs {
  play(() => {
    room = blank_room(3)
    room.write_fronts([(1, "A1")])
    tab = open_order(room)
    expect not tab.is_visible("Take out leaf 1")
    tab.click("Take out leaf 3")
    tab.press_in(css(".planned-leaves li:first-child > button"), "space")
    tab.press("down")
    tab.press("space")
    expect tab.is_visible("1 leaf taken out, 2 leaves renumbered")
    expect tab.texts(css(".planned-leaf .badge")) == ["was 2", "was 1"]
    save(tab)
    expect letters(room.curator, room.id) == "_A"
  })
}

test "a plan isn't saved over a colleague's rearrangement" with test_tabs {
  play(() => {
    room = Room()
    tab = open_order(room)
    insert_stray(tab, "0")
    tab.type("Reason, which scholars will see", "A flyleaf")
    room.rebind(stray_after_five)
    wait(3s)
    tab.click("Save the new order")
    expect tab.has_text(css("main"), "Nothing was saved")
    expect letters(room.curator, room.id) == "ABCDE_FGHIJ"
    tab.click("Start again")
    expect tab.texts(css(".opening"))[4..7] == ["E1", "Blank", "F1"]
  })
}

test "a plan that leaves out a leaf that has since been granted promises nobody their pages"
    with test_tabs {
  play(() => {
    room = Room()
    _ = room.curator.send(Server.leaves.append(room.id))
    tab = open_order(room)
    tab.click("Take out leaf 11")
    room.give(span(front(10), back(11)))
    wait(3s)
    expect tab.texts(css(".effects p")) == []
    expect tab.is_visible(
      "This order leaves out a leaf that has been granted, so it can't be saved."
    )
    save(tab)
    expect tab.has_text(css("main"), "Leaf 11 has been transcribed or granted")
    expect room.saras_ranges() == "10r–11v"
  })
}

test "an unsaved order isn't lost to a look at who has access" with test_tabs {
  play(() => {
    tab = open_order(blank_room(3))
    tab.click("Take out leaf 3")
    tab.click("Access")  // The browser asks whether to leave, and a test's tab says no.
    expect tab.is_visible("1 leaf taken out")
  })
}

test "every way out of an unsaved order asks first" with test_tabs {
  play(() => {
    curator = signed_in("admin")
    id = catalogued(curator, 3)
    tab = curator.open_tab("/volumes/{id}")
    tab.click("Rearrange")
    tab.click("Take out leaf 3")
    for way_out in [
      "Leaves", "Access", "Rearrange", "Numberings", "Leaf by Leaf", "Volumes", "People",
      "Your account", "Sign out",
    ] {
      tab.click(way_out)
      expect tab.is_visible("1 leaf taken out")
    }

    tab.back()
    expect tab.is_visible("1 leaf taken out")
    tab.set_allowed(:dialogs, true)
    tab.click("Access")
    expect tab.address() == "/volumes/{id}/access"
    expect tab.texts(css(".volume-tabs [aria-current]")) == ["Access"]
  })
}
