// Typing that a curator hasn't saved.
import random
import test_tabs { BrowserTab, TabStorageArea, css }
import server/scenarios
import ./helpers/rooms { Room, granted_room, swapped_room }
import ./helpers/screens { open_typing, sign_in_by_form }
import ./main { play }
import ./leaves

with scenarios, test_tabs

const leaving =
  "Leave without saving what you've typed? Signing out erases all unsaved text, on any leaf."

const erasing = "Sign out, and erase your unsaved text?"

fn open_leaf(room: Room, number: Int) -> BrowserTab {
  tab = room.curator.open_tab("/volumes/{room.id}")
  tab.click("Leaf {number}")
  tab
}

fn has_stored(tab: BrowserTab, text: Str) -> Bool {
  TabStorageArea.all.any(area => {
    tab.stored_keys(area).any(key => (tab.stored(area, key) else "").contains(text))
  })
}

fn is_signed_in(tab: BrowserTab) -> Bool { tab.is_visible("Sign out") }

test "a curator is asked before leaving unsaved typing, and not once it's saved" {
  set_time_limit(2m)
  play(() => {
    room = swapped_room()
    tab = open_leaf(room, 4)
    tab.type("Front (4r)", "saffron")
    tab.click("Next leaf")
    expect tab.browser_messages() == [leaving] and tab.value("Front (4r)") == "saffron"
    tab.click("All leaves")
    tab.back()
    expect tab.browser_messages() == [leaving, leaving, leaving]
    expect tab.value("Front (4r)") == "saffron"

    tab.click("Save and go to the next leaf")
    expect tab.value("Front (5r)") == "E1"
    tab.click("All leaves")
    expect tab.texts(css(".opening"))[6] == "saffron" and tab.browser_messages().size == 3
  })
}

test "a page that's too long isn't saved, and its text is kept and asked about" {
  set_time_limit(2m)
  play(() => {
    room = granted_room()
    (tab, longest) = (open_typing(room, 4), "ض".repeat(20_000))
    tab.type("Front (4r)", "{longest}ض")
    tab.click("Save and go to the next leaf")
    expect tab.is_visible("A page holds up to 20,000 characters.")
    expect tab.is_visible("Leaf 4") and tab.value("Front (4r)") == "{longest}ض"
    tab.click("Next leaf")
    expect tab.browser_messages() == [leaving]
    expect room.curator.send(Server.leaves.open(room.id, 4)).sides.front == "D1"

    tab.type("Front (4r)", longest)
    tab.click("Save and go to the next leaf")
    expect tab.value("Front (5r)") == "E1" and tab.browser_messages() == [leaving]
    expect room.curator.send(Server.leaves.open(room.id, 4)).sides.front == longest
  })
}

test "signing out asks about unsaved typing on another leaf, and then erases it" {
  set_time_limit(2m)
  play(() => {
    room = swapped_room()
    tab = open_leaf(room, 10)
    tab.set_allowed(:dialogs, true)
    tab.type("Front (10r)", "saffron")
    tab.click("All leaves")
    tab.click("Sign out")
    expect tab.is_visible(erasing)
    tab.click("Cancel")
    tab.click("Leaf 10")
    expect tab.value("Front (10r)") == "saffron" and has_stored(tab, "saffron")

    tab.click("All leaves")
    tab.click("Sign out")
    tab.click("Erase and sign out")
    expect not is_signed_in(tab) and not has_stored(tab, "saffron")
    sign_in_by_form(tab, "admin", "a-password")
    tab.visit("/volumes/{room.id}/leaves/10")
    expect tab.value("Front (10r)") == "J1" and not has_stored(tab, "saffron")

    tab.click("Sign out")
    expect not is_signed_in(tab) and tab.browser_messages() == [leaving, leaving]
  })
}

// ## Against a model

// What a curator believes of one leaf's front.
data Believed { saved: Text, typed: Text }

fn Believed.is_unsaved(self) -> Bool { @typed != @saved }

// Takes any link that the screen has, or Back. Returns whether the browser asked.
fn take_a_way_out(edit rng: random.Rng, tab: BrowserTab) -> Bool {
  (links, asked) = (tab.texts(css(".shell a")), tab.browser_messages().size)
  if links.get(rng.below(links.size + 1)) is some(link) {
    tab.click(css(".shell a", text: link))
  } else {
    tab.back()
  }

  tab.browser_messages()[asked..] == [leaving]
}

fn questions_at_sign_out(tab: BrowserTab, agrees: Bool) -> Int {
  asked = tab.browser_messages().size
  tab.click("Sign out")
  has_dialog = tab.is_visible(erasing)
  if has_dialog {
    tab.click(if agrees { "Erase and sign out" } else { "Cancel" })
  }

  tab.browser_messages().size - asked + (if has_dialog { 1 } else { 0 })
}

test "whatever a curator does, unsaved typing is asked about, and kept just until they sign out" {
  set_time_limit(5m)
  seed = each(0..4)  // Each is a slow run in Chromium.
  play(() => {
    room = swapped_room()
    var rng = random.new(seed), number = 3
    var leaves = ["C1", "D1", "E1"].map(text => Believed { saved: text, typed: text })
    tab = open_leaf(room, number)
    for step in 0..25 {
      (box, agrees) = ("Front ({number}r)", rng.below(2) == 0)
      tab.set_allowed(:dialogs, agrees)
      expect tab.value(box) == leaves[number - 3].typed
      match rng.below(9) {
        0..=2 => {
          edit leaf = leaves[number - 3]
          leaf.typed = if rng.below(5) == 0 { leaf.saved } else { "saffron {step}" }
          tab.type(box, leaf.typed)
        }
        3 => {
          tab.click("Save")
          leaves[number - 3].saved = leaves[number - 3].typed
        }
        4 => tab.reload()
        5..=7 => {
          is_unsaved = leaves[number - 3].is_unsaved()
          expect take_a_way_out(edit rng, tab) == is_unsaved
          if is_unsaved and not agrees { continue }
          number = 3 + rng.below(3)
          tab.visit("/volumes/{room.id}")
          tab.click("Leaf {number}")
        }
        else => {
          is_unsaved = leaves.any(leaf => leaf.is_unsaved())
          expect questions_at_sign_out(tab, agrees) == (if is_unsaved { 1 } else { 0 })
          if is_unsaved and not agrees { continue }
          expect not is_signed_in(tab) and not has_stored(tab, "saffron")
          for edit leaf in leaves { leaf.typed = leaf.saved }
          sign_in_by_form(tab, "admin", "a-password")
          tab.visit("/volumes/{room.id}")
          tab.click("Leaf {number}")
        }
      }
    }
  })
}

test "signing out erases another tab's typing, and asks about it first" {
  set_time_limit(2m)
  play(() => {
    room = swapped_room()
    (typing, other) = (open_leaf(room, 4), room.curator.open_tab("/people"))
    typing.type("Back (4v)", "saffron")
    other.click("Sign out")
    expect other.is_visible(erasing)
    other.click("Erase and sign out")
    for tab in [typing, other] {
      expect not is_signed_in(tab) and not has_stored(tab, "saffron")
    }
  })
}

test "signing out from the unsaved leaf itself asks once" {
  set_time_limit(2m)
  play(() => {
    tab = open_leaf(swapped_room(), 4)
    tab.type("Front (4r)", "saffron")
    expect questions_at_sign_out(tab, false) == 1 and tab.value("Front (4r)") == "saffron"
    tab.set_allowed(:dialogs, true)
    expect questions_at_sign_out(tab, true) == 1
    expect not is_signed_in(tab) and not has_stored(tab, "saffron")
  })
}

test "a sign-out that an unsaved order stops erases nothing, and typing is still asked about" {
  set_time_limit(2m)
  play(() => {
    room = swapped_room()
    tab = open_leaf(room, 4)
    tab.type("Front (4r)", "saffron")
    tab.visit("/volumes/{room.id}/order")
    tab.click("Turn over leaf 1")
    tab.click("Sign out")
    expect tab.is_visible(erasing)
    tab.click("Erase and sign out")
    expect tab.browser_messages().last() == "Leave without saving the new order?"
    tab.click("Discard")
    tab.click("Leaves")
    tab.click("Leaf 4")
    tab.click("Next leaf")
    expect tab.browser_messages().last() == leaving and tab.value("Front (4r)") == "saffron"
  })
}
