import test_tabs { css, open_tab }
import server/scenarios { TestClient, anonymous, checkpoint, wait }
import ../share/foliation { back, front, span }
import ../share/roles { Role }
import ./granting
import ./helpers/accounts { id_of, invited, mailed_code, signed_in }
import ./helpers/rooms { readable, swapped_room, transcribed }
import ./helpers/screens { sign_in_by_form }
import ./leaves
import ./main { play }
import ./people
import ./reset

fn role_of(staff: TestClient, name: Str) -> Role? {
  staff.send(Server.people.list()).first_where(it => it.email == "{name}@example.com")?.role
}

test "a scholar whom a curator invites chooses a password, signs in, and reads their pages"
    with scenarios, test_tabs {
  play(() => {
    ((mona, _), since) = (invited("mona", :curator), checkpoint())
    mona.send(Server.people.invite("Omar", "omar@example.com", :scholar))
    id = transcribed(mona)
    _ = mona.send(Server.granting.give(id, 1, id_of(mona, "omar"), span(back(3), front(9)), none))

    tab = open_tab("/reset#{mailed_code("omar", since)}")
    tab.type("Password", "omars-password")
    tab.click("Set password")
    tab.click("Sign in with it")
    sign_in_by_form(tab, "omar", "omars-password")
    expect tab.texts(css(".range-summary *")) == ["3v–9r", "12 pages"]
    tab.click(css(".shelf a"))
    expect tab.texts(css(".lines li")) == ["C2"]
  })
}

test "an admin invites someone as a curator, demotes them, and disables them"
    with scenarios, test_tabs {
  play(() => {
    (office, since) = (signed_in("admin").open_tab("/account"), checkpoint())
    office.click("People")
    office.click("Invite someone")
    office.type("Their name", "ann")
    office.type("Their email", "ann@example.com")
    office.type("Their role", "curator")
    office.click("Invite")
    anonymous().send(Server.reset.set_password(mailed_code("ann", since), "a-password"))

    ann = signed_in("ann")
    expect ann.send(Server.people.list()).size == 2
    office.click("Change ann@example.com")
    office.click("Make scholar")
    expect ann.send(Server.people.list()) fails e and e.kind is :forbidden
    office.click("Change ann@example.com")
    office.click("Disable")
    expect ann.send(Server.people.list()) fails e and e.kind is :signed_out
  })
}

test "curators can't give a role, or change their equals or an admin" with scenarios {
  play(() => {
    ((ann, _), _) = (invited("ann", :curator), invited("bo", :curator))
    inviting = Server.people.invite("cy", "cy@example.com", :curator)
    expect ann.send(inviting) fails e and e.kind is :forbidden
    for person in ann.send(Server.people.list()) {
      expect ann.send(Server.people.set_disabled(person.id, true)) fails e and e.kind is :forbidden
    }
  })
}

test "an admin can disable another, even the first, but not themselves" with scenarios {
  play(() => {
    ((ann, ann_id), first) = (invited("ann", :admin), signed_in("admin"))
    ann.send(Server.people.set_disabled(id_of(ann, "admin"), true))
    expect first.send(Server.people.list()) fails e and e.kind is :signed_out
    expect ann.send(Server.people.set_disabled(ann_id, true)) fails e and e.kind is :forbidden
  })
}

test "a curator withdraws an invitation" with scenarios, test_tabs {
  play(() => {
    (mona, _) = invited("mona", :curator)
    mona.send(Server.people.invite("Omar", "omar@example.com", :scholar))
    tab = mona.open_tab("/people")
    tab.click("Change omar@example.com")
    tab.click("Withdraw the invitation")
    tab.click("Withdraw")
    expect not tab.is_visible("omar@example.com") and mona.send(Server.people.list()).size == 2
  })
}

test "making a scholar an admin or a curator asks first, and making her a scholar doesn't"
    with scenarios, test_tabs {
  set_time_limit(2m)
  play(() => {
    room = swapped_room()
    her_pages = readable(room.sara, room.id)
    office = room.curator.open_tab("/people")
    office.click("Change sara@example.com")
    office.click("Make admin")
    expect role_of(room.curator, "sara") is :scholar
    expect office.has_text(css("dialog"), "sara@example.com")
    expect office.has_text(css("dialog"), "read and change every page, and give out roles")
    office.click("Cancel")
    expect role_of(room.curator, "sara") is :scholar and readable(room.sara, room.id) == her_pages
    expect room.sara.send(Server.leaves.open(room.id, 10)) fails e and e.kind is :forbidden

    office.click("Change sara@example.com")
    office.click("Make curator")
    office.click(css("dialog button", text: "Make curator"))
    expect room.sara.send(Server.leaves.open(room.id, 10)).sides.front == "J1"

    office.click("Change sara@example.com")
    office.click("Make scholar")
    expect office.count(css("dialog")) == 0 and room.saras_ranges() == "3r–9v"
    expect room.sara.send(Server.leaves.open(room.id, 10)) fails e and e.kind is :forbidden
    expect readable(room.sara, room.id) == her_pages
  })
}

// What the question has to say that each role allows.
table powers_of(role: Role) -> Str {
  :scholar => "nothing"
  :curator => "read and change every page"
  :admin   => "read and change every page, and give out roles"
}

test "by the menu or a second invitation, a role rises only if the admin is asked and agrees"
    with scenarios, test_tabs {
  set_time_limit(5m)
  is_by_menu = each(true, false)
  play(() => {
    admin = signed_in("admin")
    admin.send(Server.people.invite("Omar", "omar@example.com", :scholar))
    (id, office) = (id_of(admin, "omar"), admin.open_tab("/people"))
    for from_at, was in Role.all {
      for to_at, wanted in Role.all {
        if wanted == was { continue }
        for agrees in [false, true] {
          admin.send(Server.people.set_role(id, was))
          office.reload()
          if is_by_menu {
            office.click("Change omar@example.com")
            office.click("Make {wanted.name}")
          } else {
            office.click("Invite someone")
            office.type("Their name", "Omar")
            office.type("Their email", "Omar@example.com")
            office.type("Their role", wanted.name)
            office.click("Invite")
          }

          (question, is_raised) = (css("[role=alertdialog]"), to_at > from_at)
          expect office.count(question) == (if is_raised { 1 } else { 0 })
          if is_raised {
            expect role_of(admin, "omar") == was and office.has_text(question, "omar@example.com")
            expect office.has_text(question, powers_of(wanted))
            expect office.has_text(question, "give out roles") == (wanted is :admin)
            answer = if agrees { "Make {wanted.name}" } else { "Cancel" }
            office.click(css("[role=alertdialog] button", text: answer))
          }

          expect role_of(admin, "omar") == (if is_raised and not agrees { was } else { wanted })
        }
      }
    }
  })
}

test "what an outdated screen takes for lowering a role never raises one"
    with scenarios, test_tabs {
  set_time_limit(2m)
  play(() => {
    (admin, (_, id)) = (signed_in("admin"), invited("ann", :admin))
    office = admin.open_tab("/people")
    office.click("Change ann@example.com")
    office.set_network(:late_request(2s))
    office.click("Make curator")
    admin.send(Server.people.set_role(id, :scholar))
    wait(10s)
    expect role_of(admin, "ann") is :scholar
    expect office.has_text(css("body"), "Their role has changed")
  })
}
