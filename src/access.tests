import calls { Edit }
import test_tabs { BrowserTab, css }
import server/access_test { Customer }
import server/request_search
import server/scenarios { TestClient, anonymous }
import server/two_worlds
import ../share/foliation { Page, Side, back, front, span }
import ./binding
import ./granting
import ./helpers/accounts { invited, signed_in }
import ./helpers/rooms { Room, granted_room, proposal_for, rebind, write }
import ./helpers/screens { open_typing }
import ./leaves { Sides }
import ./main { play }
import ./people
import ./reading
import ./volumes { Details }

// This fails if a user can see or change what's another's, or use what's only for staff. It finds
// each export by itself.
test "each route keeps users apart" with scenarios {
  set_time_limit(5m)
  access_test.run(play, set_up_users, [
    :shared("/_calls/account/join"),
    :shared("/_calls/reset/*"),
  ])
}

// The test above lets a `:shared` route send anything. This one plays a scene twice, changing only
// a secret, and fails if any route then sends an outsider something different.
test "only staff can tell what a member's email address is" with scenarios {
  set_time_limit(5m)
  two_worlds.run(play, worlds => {
    (admin, (bo, _)) = (signed_in("admin"), invited("bo"))
    _ = worlds.secretly_either(
      owner: admin,
      outsiders: [bo, anonymous()],
      () => admin.post_call(Server.people.invite("Ann", "ann@example.com", :scholar)),
      () => admin.post_call(Server.people.invite("Ann", "amy@example.com", :scholar)),
    )
  })
}

test "a scholar learns nothing of the pages beside theirs, or of a stray among them"
    with scenarios {
  set_time_limit(5m)
  two_worlds.run(play, worlds => {
    room = granted_room()
    room.curator.send(Server.granting.revoke(room.give(span(front(1), back(1)))))
    room.rebind([1, 2, -3, 4, 5, 0, 6, 7, 8, 9, 10])  // Leaf 3 is turned, and leaf 9 isn't.
    _ = worlds.secretly_either(
      owner: room.curator,
      outsiders: [copy room.sara, anonymous()],
      () => write_on_closed_pages(room, "saffron"),
      () => write_on_closed_pages(room, "myrrh and aloes"),
    )

    expect room.sara.send(Server.reading.search(room.id, "saffron")).is_empty()
    _ = room.sara.post_call(Server.reading.open_page(room.id, none))
    for leaf in 0..=12 {
      for side in Side.all {
        _ = room.sara.post_call(Server.reading.open_page(room.id, Page { leaf, side }))
      }
    }
  })
}

fn write_on_closed_pages(room: Room, secret: Str) -> scenarios.Reply {
  write(room.curator, room.id, 1, secret, secret)
  write(room.curator, room.id, 3, secret, "C2")
  write(room.curator, room.id, 9, "I1", secret)
  change = Edit.of(Sides {}, Sides { front: secret, back: secret })
  room.curator.post_call(Server.leaves.transcribe(room.id, 11, change))
}

test "a scholar can't tell what another has been granted" with scenarios {
  set_time_limit(5m)
  two_worlds.run(play, worlds => {
    (room, (_, omar_id)) = (Room(), invited("omar"))
    room.give(span(back(3), front(9)))
    giving = Server.granting.give(room.id, 1, omar_id, span(front(1), back(4)), none)
    _ = worlds.secretly(
      owner: room.curator,
      outsiders: [copy room.sara],
      () => room.curator.post_call(giving),
    )

    taking_out = Server.binding.rearrange(room.id, proposal_for(room.curator, room.id, [9]), "Mine")
    expect room.sara.send(taking_out) fails e and e.kind is :forbidden
  })
}

test "a scholar who opens a curator's address is refused, and is sent none of its text"
    with scenarios, test_tabs {
  play(() => {
    room = granted_room()
    tab = room.sara.open_tab("/volumes/{room.id}/leaves/1")
    expect_to_be_refused(tab)
    tab.visit("/people")
    expect_to_be_refused(tab)

    // The quotes keep an id from passing for the text.
    for text in [`"A1"`, `"A2"`] {
      expect not tab.received_text().contains(text)
      expect open_typing(room, 1).received_text().contains(text)
    }
  })
}

fn expect_to_be_refused(tab: BrowserTab) {
  expect tab.texts(css("main h1, main a"))
    == ["You don't have permission to do that.", "Go to the reading room"]
}

test "no request breaks a rule" (seed: request_search.Seed) with scenarios {
  set_time_limit(5m)
  request_search.run(play, seed, set_up_users)
}

// List what a lower role may use after `except`, so that a route that's added later is refused too.
const only_for_admins = """
  /_calls/people/* except /_calls/people/list /_calls/people/invite /_calls/people/withdraw
  /_calls/people/set_disabled
  """

// This is called for each of two users, on one server. If the test can't make an export work, it
// prints a line to add here, and a release waits for that.
fn set_up_users(name: Str) -> Customer {
  ((user, user_id), (signed_out, _)) = (invited(name), invited("old-{name}"))
  admin = signed_in("admin")
  expect signed_out.post("/_calls/sign_out", "").status() == 204
  ((clerk, _), (leaver, leaver_id)) =
    (invited("clerk-{name}", :curator), invited("left-{name}", :curator))
  set_up_volume(admin, name, user_id)
  Customer {
    people: [user],
    staff: [copy admin, copy clerk],  // They may see every user's data.
    staff_only: [
      "/_calls/people/*", "/_calls/volumes/*", "/_calls/leaves/*", "/_calls/binding/*",
      "/_calls/granting/*",
    ],
    refused: [(signed_out, "/_calls/account/my_name"), (clerk, only_for_admins)],
    leavers: [(leaver, admin.new_call(Server.people.set_disabled(leaver_id, true)))],
  }
}

// Gives a scholar a volume of their own, with their name in its title and on its pages.
fn set_up_volume(curator: TestClient, name: Str, scholar_id: Str) {
  id = curator.send(Server.volumes.add(Details { shelfmark: name, title: "The book of {name}" }, 3))
  write(curator, id, 1, "front for {name}", "back for {name}")
  rebind(curator, id, [1, 3, 0, 2], reason: "Rebound for {name}")
  _ = curator.send(Server.granting.give(id, 2, scholar_id, span(front(1), front(2)), none))
}
