import random
import tasks
import test_tabs { BrowserTab, css }
import server/scenarios { kill, start, wait }
import ../share/foliation { Side, back, front, span }
import ./binding
import ./helpers/accounts { id_of, invited, signed_in }
import ./helpers/rooms {
  Room, catalogued, granted_room, proposal_for, readable, rebind, stray_after_five, third_turned,
  write,
}
import ./helpers/screens { open_access }
import ./leaves
import ./main { play }
import ./people
import ./reading

with scenarios

test "a grant follows its leaves, and leaves out a stray that's put among them" {
  play(() => {
    room = granted_room()
    room.rebind(stray_after_five)
    expect room.saras_ranges() == "3v–5v, 7r–10r"
    room.rebind([9, 10, 1, 2, 3, 4, 5, 11, 6, 7, 8])
    expect room.saras_ranges() == "1r, 5v–7v, 9r–11v"
  })
}

test "an outdated numbering is refused every time, even once its order has come back" {
  play(() => {
    room = Room()
    room.rebind([2, 1, 3, 4, 5, 6, 7, 8, 9, 10])
    room.rebind([1, 2, 3, 4, 5, 6, 7, 8, 9, 10])
    for serial in [1, 1, 2, 4] {
      expect room.give(span(back(3), front(9)), serial: serial) fails e
        and e.message.contains("Look again")
    }

    expect room.readers().is_empty()
    room.give(span(back(3), front(9)), serial: 3)
  })
}

test "a leaf that's added at the end outdates no screen, and joins no grant" {
  play(() => {
    room = Room()
    room.give(span(front(9), back(10)))
    _ = room.curator.send(Server.leaves.append(room.id))
    room.give(span(front(1), front(1)))
    expect room.saras_ranges() == "1r, 9r–10v"
  })
}

test "a grant that races a rearrangement gets the leaves that were meant, or none" {
  play(() => {
    room = Room()
    proposal = proposal_for(room.curator, room.id, [10, 1, 2, 3, 4, 5, 6, 7, 8, 9])
    rearranging = Server.binding.rearrange(room.id, proposal, "Rebound")
    giving = Server.granting.give(room.id, 1, room.sara_id, span(front(1), back(2)), none)
    replies = simulate(only: [], () => {
      tasks.map_index(2, i => if i == 0 {
        room.curator.post_call(giving)
      } else {
        room.curator.post_call(rearranging)
      })
    })

    expect replies[1].status() == 200
    expect room.saras_ranges() == (if replies[0].status() == 200 { "2r–3v" } else { "" })
  })
}

test "a grant that races a turn gets the side that was meant, or none" {
  play(() => {
    room = Room()
    turning =
      Server.binding.rearrange(room.id, proposal_for(room.curator, room.id, third_turned), "Turned")
    giving = Server.granting.give(room.id, 1, room.sara_id, span(front(3), front(3)), none)
    replies = simulate(only: [], () => {
      tasks.map_index(2, i => if i == 0 {
        room.curator.post_call(giving)
      } else {
        room.curator.post_call(turning)
      })
    })

    expect replies[1].status() == 200
    expect room.saras_ranges() == (if replies[0].status() == 200 { "3v" } else { "" })
  })
}

test "a grant whose reply was lost is made once, across a restart and a renumbering" {
  play(() => {
    room = Room()
    same_call = room.curator.with_header("idempotency-key", "first")
    giving = Server.granting.give(room.id, 1, room.sara_id, span(back(3), front(9)), none)
    grant_id = same_call.send(giving)
    room.rebind(stray_after_five)
    kill()
    start([])
    expect same_call.send(giving) == grant_id
    expect room.readers()[0].grants.size == 1 and room.saras_ranges() == "3v–5v, 7r–10r"
  })
}

test "revoking one of two grants that overlap leaves the other whole" {
  play(() => {
    room = Room()
    first = room.give(span(front(1), back(4)))
    room.give(span(back(3), front(9)))
    expect room.saras_ranges() == "1r–9r"
    for _ in 0..2 { room.curator.send(Server.granting.revoke(first)) }
    expect room.saras_ranges() == "3v–9r"
  })
}

test "a range that's backward or outside the volume, or a day that has passed, is refused" {
  play(() => {
    room = Room()
    expect room.give(span(back(3), front(3))) fails e
      and e.message.contains("ends before it begins")
    for range in [
      span(front(0), back(2)), span(front(1), front(11)), span(back(1), back(Int.max_value())),
    ] {
      expect room.give(range) fails e and e.message.contains("numbered 1 to 10")
    }

    expect room.give(span(front(1), back(1)), last_day: "2027-02-28") fails e
      and e.message.contains("already passed")
    room.give(span(front(1), back(1)), last_day: "2027-03-01")
    room.give(span(front(2), back(2)), last_day: "9999-12-31")
    expect room.saras_ranges() == "1r–2v"
  })
}

test "pages are granted only to a scholar whose account is open" {
  play(() => {
    room = Room()
    room.curator.send(Server.people.set_disabled(room.sara_id, true))
    for scholar_id in [copy room.sara_id, id_of(room.curator, "admin"), "nobody"] {
      giving = Server.granting.give(room.id, 1, scholar_id, span(front(1), back(1)), none)
      expect room.curator.send(giving) fails e and e.field == "scholar_id"
    }
  })
}

test "withdrawing an invitation revokes its grants, whose leaves still can't be taken out" {
  play(() => {
    curator = signed_in("admin")
    curator.send(Server.people.invite("Omar", "omar@example.com", :scholar))
    (id, omar_id) = (catalogued(curator, 2), id_of(curator, "omar"))
    _ = curator.send(Server.granting.give(id, 1, omar_id, span(back(2), back(2)), none))
    curator.send(Server.people.withdraw(omar_id))
    omar = copy curator.send(Server.granting.register(id)).readers[0]
    expect omar.name == "Omar" and omar.ranges.is_empty() and omar.grants[0].status is :revoked
    expect rebind(curator, id, [1]) fails e and e.message.contains("can't be taken out")
  })
}

// ## Through the page

fn fill_in_grant(tab: BrowserTab, first: Str, last: Str) {
  tab.type("Scholar", "sara@example.com (sara)")
  tab.click("Page {first}")
  tab.click("Page {last}")
}

test "a curator grants a range, sees it follow a stray, and revokes it" with test_tabs {
  play(() => {
    room = Room()
    tab = room.curator.open_tab("/volumes/{room.id}")
    tab.click("Access")
    fill_in_grant(tab, "9r", "3v")
    expect tab.texts(css(".range-end .opening")) == ["C2", "I1"]
    expect tab.count(css(".page-map .lit")) == 12
    tab.type("Last day (optional)", "2027-04-30")
    tab.click("Grant")
    expect tab.texts(css(".reader .range-summary *")) == ["3v–9r", "12 pages"]
    expect tab.attribute(css(".range-bar span"), "style") == "left: 25%; width: 60%;"
    expect tab.is_visible("Through Apr 30, 2027") and tab.value("From leaf") == ""

    room.rebind(stray_after_five)
    wait(3s)
    expect tab.texts(css(".reader .range-summary *")) == ["3v–5v, 7r–10r", "12 pages"]
    expect tab.is_visible("Granted as 3v–9r in numbering 1, on Mar 1, 2027, by Admin")
    tab.click("Revoke 3v–5v, 7r–10r from sara")
    tab.click("Revoke the grant")
    expect tab.is_visible("No pages are open to them now.")
    expect tab.is_visible("Revoked Mar 1, 2027 by Admin")
  })
}

test "a scholar with no pages left goes to the end of the register, and out of a preview"
    with test_tabs {
  set_time_limit(2m)
  play(() => {
    (room, (_, omar_id)) = (granted_room(), invited("omar"))
    _ = room.curator.send(Server.granting.give(room.id, 1, omar_id, span(front(1), back(2)), none))
    tab = open_access(room)
    expect tab.texts(css(".reader h3")) == ["omar", "sara"]
    tab.click("Revoke 1r–2v from omar")
    tab.click("Revoke the grant")
    expect tab.texts(css(".reader h3")) == ["sara", "omar"]

    tab.click("Rearrange")
    tab.click("Turn over leaf 1")
    expect tab.texts(css(".effects :is(bdi, p, small)")) == ["sara", "3v–9r", "as before"]
  })
}

test "the register marks a disabled scholar, who reads the same pages once they're enabled"
    with test_tabs {
  play(() => {
    (room, (_, omar_id)) = (Room(), invited("omar"))
    room.give(span(back(3), front(9)))
    _ = room.curator.send(Server.granting.give(room.id, 1, omar_id, span(front(1), back(2)), none))
    her_pages = readable(room.sara, room.id)
    tab = open_access(room)
    notice = "They can't sign in. Their pages will be open again if they're enabled."

    room.curator.send(Server.people.set_disabled(room.sara_id, true))
    wait(3s)
    expect tab.texts(css(".reader h3, .reader .badge, .reader .ranges"))
      == ["omar", "1r–2v", "sara", "Disabled", "3v–9r"]
    expect tab.is_visible(notice)
    expect room.sara.send(Server.reading.shelf()) fails e and e.kind is :signed_out

    room.curator.send(Server.people.set_disabled(room.sara_id, false))
    wait(3s)
    expect not tab.is_visible("Disabled") and not tab.is_visible(notice)
    expect her_pages.size == 12 and readable(signed_in("sara"), room.id) == her_pages
  })
}

test "a disabled scholar's grant can be revoked, and no pages are then promised" with test_tabs {
  play(() => {
    room = granted_room()
    room.curator.send(Server.people.set_disabled(room.sara_id, true))
    tab = open_access(room)
    tab.click("Revoke 3v–9r from sara")
    tab.click("Revoke the grant")
    expect room.saras_ranges() == ""
    expect tab.is_visible("Disabled") and not tab.has_text(css(".reader"), "open again")
  })
}

test "an outdated form is refused at each press, until the curator looks again" with test_tabs {
  play(() => {
    room = Room()
    tab = open_access(room)
    fill_in_grant(tab, "3v", "9r")
    room.rebind(stray_after_five)
    wait(3s)
    for _ in 0..2 {
      tab.click("Grant")
      expect tab.has_text(css("form"), "Nothing was granted") and room.readers().is_empty()
    }

    tab.click("Look again")
    expect tab.is_visible("What you had chosen as 3v–9r is now 3v–5v, 7r–10r.")
    expect tab.value("From leaf") == "" and not tab.has_text(css("form"), "Nothing was granted")
    fill_in_grant(tab, "7r", "10r")
    tab.click("Grant")
    expect room.saras_ranges() == "7r–10r"
  })
}

// What the grant form's fields show.
data Entries {
  scholar: Text = "",
  from: Text = "",
  through: Text = "",
  sides: (Text, Text) = ("front", "back"),
  last_day: Text = "",
}

fn entries(tab: BrowserTab) -> Entries {
  Entries {
    scholar: tab.value("Scholar"),
    from: tab.value("From leaf"),
    through: tab.value("Through leaf"),
    sides: (tab.value("From side"), tab.value("Through side")),
    last_day: tab.value("Last day (optional)"),
  }
}

// Each grant's scholar, range as it was written, and last day.
fn Room.granted(self) -> List<(Text, Text, Text)> {
  @readers().flat_map(reader => {
    reader.grants.map(
      it => (copy reader.name, it.granted_as.label(), it.last_day.map(day => "{day}") else "")
    )
  })
}

test "a grant's last day is confirmed, and doesn't go to the next scholar" with test_tabs {
  play(() => {
    (room, _) = (Room(), invited("omar"))
    tab = open_access(room)
    fill_in_grant(tab, "3v", "9r")
    tab.type("Last day (optional)", "2027-04-30")
    tab.click("Grant")
    expect entries(tab) == Entries {}
    expect tab.is_visible("Granted 3v–9r through Apr 30, 2027.")

    tab.type("Scholar", "omar@example.com (omar)")
    tab.type("From leaf", "1")
    tab.type("Through leaf", "2")
    tab.click("Grant")
    expect tab.is_visible("Granted 1r–2v with no last day.")
    expect room.granted() == [("sara", "3v–9r", "2027-04-30"), ("omar", "1r–2v", "")]
  })
}

test "looking again keeps the scholar and the last day, and clears the range" with test_tabs {
  play(() => {
    room = Room()
    tab = open_access(room)
    fill_in_grant(tab, "3v", "9r")
    tab.type("Last day (optional)", "2027-04-30")
    kept = Entries { scholar: "sara@example.com (sara)", last_day: "2027-04-30" }
    room.rebind(stray_after_five)
    wait(3s)
    tab.click("Grant")
    expect tab.has_text(css("form"), "Nothing was granted")
    expect entries(tab) == Entries { ..kept, from: "3", through: "9", sides: ("back", "front") }

    tab.click("Look again")
    expect tab.is_visible("What you had chosen as 3v–9r is now 3v–5v, 7r–10r.")
    expect entries(tab) == kept
    tab.click("Grant")
    expect room.granted().is_empty()

    tab.click("Page 7r")
    tab.click("Page 10r")
    tab.click("Grant")
    expect room.granted() == [("sara", "7r–10r", "2027-04-30")]
    expect tab.texts(css(".reader .range-summary *")) == ["7r–10r", "7 pages"]
  })
}

// Fills in some of the form and leaves the rest. The range may be backward, and the day past.
fn enter_some(tab: BrowserTab, edit form: Entries, edit rng: random.Rng) {
  if rng.below(4) > 0 {
    form.scholar = ["sara@example.com (sara)", "omar@example.com (omar)"][rng.below(2)]
    tab.type("Scholar", form.scholar)
  }

  if rng.below(4) > 0 {
    (form.from, form.through) = ("{1 + rng.below(5)}", "{3 + rng.below(8)}")
    form.sides = (Side.all[rng.below(2)].name, Side.all[rng.below(2)].name)
    tab.type("From leaf", form.from)
    tab.type("From side", form.sides.0)
    tab.type("Through leaf", form.through)
    tab.type("Through side", form.sides.1)
  }

  if rng.below(2) > 0 {
    form.last_day = ["", "2027-02-28", "2027-04-30", "9999-12-31"][rng.below(4)]
    tab.type("Last day (optional)", form.last_day)
  }
}

// The grant that a form shows, or none if it's incomplete or has to be refused.
fn Entries.grant(self) -> (Text, Text, Text)? {
  first = Folio { number: try @from.to_int(), side: try Side.from_name(@sides.0) }
  last = Folio { number: try @through.to_int(), side: try Side.from_name(@sides.1) }
  if @scholar == "" or last.is_before(first) or @last_day == "2027-02-28" { return none }
  (@scholar.cut('@').0, span(first, last).label(), @last_day)
}

test "whatever a curator does, a grant is what its form showed, and only the right fields clear"
    with test_tabs {
  set_time_limit(5m)
  seed = each(0..10)  // Each is a slow run in Chromium.
  play(() => {
    (room, _) = (Room(), invited("omar"))
    tab = open_access(room)
    var rng = random.new(seed), order = List.filled_by(10, at => at + 1)
    var form = Entries {}, granted = room.granted(), is_outdated = false
    for _ in 0..16 {
      enter_some(tab, edit form, edit rng)
      if rng.below(4) == 0 {
        order.reverse()
        room.rebind(order)
        wait(3s)
        is_outdated = true
      }

      if is_outdated and rng.below(2) == 0 {
        tab.click("Look again")
        (form, is_outdated) = (Entries { scholar: form.scholar, last_day: form.last_day }, false)
        expect not tab.has_text(css("form"), "Nothing was granted")
      }

      expect entries(tab) == form
      tab.click("Grant")
      if not is_outdated and form.grant() is some(shown_grant) {
        granted.push(shown_grant)
        form = Entries {}
      }

      expect entries(tab) == form
      expect room.granted().sorted() == granted.sorted()
    }
  })
}

test "a grant that a rearrangement overtakes on its way is refused" with test_tabs {
  play(() => {
    room = Room()
    tab = open_access(room)
    fill_in_grant(tab, "3v", "9r")
    tab.set_network(:late_request(2s))
    tab.click("Grant")
    room.rebind(stray_after_five)
    wait(10s)
    expect tab.has_text(css("form"), "Nothing was granted") and room.readers().is_empty()
  })
}

test "numbers that were typed in one numbering don't come back in the next" with test_tabs {
  play(() => {
    room = Room()
    tab = open_access(room)
    tab.type("From leaf", "6")
    room.rebind(stray_after_five)
    tab.reload()
    expect tab.value("From leaf") == ""
  })
}

test "a form keeps a leaf that was added while it was open, once it's outdated" with test_tabs {
  play(() => {
    room = Room()
    tab = open_access(room)
    added = room.curator.send(Server.leaves.append(room.id))
    wait(3s)
    fill_in_grant(tab, "10r", "11v")
    write(room.curator, room.id, added, "K1", "K2")
    wait(3s)
    room.rebind([11, 1, 2, 3, 4, 5, 6, 7, 8, 9, 10])
    wait(3s)
    expect tab.count(css(".page-map li")) == 11 and tab.count(css(".page-map .lit")) == 4
    expect tab.texts(css(".range-end .opening")) == ["J1", "K2"]
    tab.click("Grant")
    expect tab.has_text(css("form"), "Nothing was granted") and room.readers().is_empty()

    tab.click("Look again")
    expect tab.is_visible("What you had chosen as 10r–11v is now 1r–1v, 11r–11v.")
  })
}

test "looking again says so if the chosen leaves have been taken out" with test_tabs {
  set_time_limit(2m)
  play(() => {
    room = granted_room()
    _ = room.curator.send(Server.leaves.append(room.id))
    tab = open_access(room)
    fill_in_grant(tab, "11r", "11v")
    room.rebind([1, 2, 3, 4, 5, 6, 7, 8, 9, 10])
    wait(3s)
    tab.click("Look again")
    expect tab.is_visible("The leaves of 11r–11v have been taken out.")
    expect entries(tab) == Entries { scholar: "sara@example.com (sara)" }
    expect tab.count(css(".page-map li")) == 10 and tab.count(css(".page-map .lit")) == 0
  })
}

test "a leaf that's added while a form is being filled in can be granted from it" with test_tabs {
  play(() => {
    room = Room()
    tab = open_access(room)
    fill_in_grant(tab, "10r", "10v")
    _ = room.curator.send(Server.leaves.append(room.id))
    wait(3s)
    expect not tab.is_visible("Look again") and tab.value("From leaf") == "10"
    tab.type("Through leaf", "11")
    tab.click("Grant")
    expect room.saras_ranges() == "10r–11v"
  })
}

test "a scholar's address picks them, and not a stranger who poses as them" with test_tabs {
  play(() => {
    // The wide spaces push whatever follows them out of the field.
    _ = invited("eve", alias: "sara (sara@example.com){"\u{2003}".repeat(70)}")
    _ = invited("a.sara", alias: "sara")
    _ = invited("s\u{430}ra", alias: "sara")
    room = Room()
    tab = open_access(room)
    tab.type("From leaf", "3")
    tab.type("Through leaf", "9")
    tab.type("Scholar", "sara@example.com")
    tab.press("enter")
    tab.click("Grant")
    expect room.readers().map(reader => copy reader.id) == [room.sara_id]
  })
}

test "Enter picks nobody by a name or part of an address, but the curator can" with test_tabs {
  play(() => {
    _ = invited("eve", alias: "sara, or omar@example.com")
    room = Room()
    tab = open_access(room)
    tab.type("From leaf", "3")
    tab.type("Through leaf", "9")
    for typed in ["omar@example.com", "eve@example.co", "sara"] {
      tab.type("Scholar", typed)
      tab.press("enter")
      expect tab.value("Scholar") == typed and room.readers().is_empty()
    }

    tab.type("Scholar", "Sara")
    expect tab.count(css("[role=option]")) == 2
    tab.click(css("[role=option]", showing: "sara@example.com"))
    tab.click("Grant")
    expect room.readers().map(reader => copy reader.id) == [room.sara_id]
  })
}
