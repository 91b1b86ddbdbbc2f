// Typing that a curator hasn't saved. The pages read A1, A2, B1 and so on to J2.
import test_tabs { BrowserTab, TabStorageArea, css }
import server/scenarios
import ./account { sign_in_by_form }
import ./granting { Room }
import ./main { play }
import ./turning { swapped_room }

with scenarios, test_tabs

const leaving = "Leave without saving what you've typed?"
const erasing = "Sign out, and erase your unsaved text?"

fn open_leaf(room: Room, number: Int) -> BrowserTab {
  tab = room.curator.open_tab("/volumes/{room.id}")
  tab.click("Leaf {number}")
  tab
}

fn has_stored(tab: BrowserTab, text: Str) -> Bool {
  TabStorageArea.all.any(area => {
    tab.stored_keys(area).any(key => (tab.stored(area, key) else "").contains(text))
  })
}

fn is_signed_in(tab: BrowserTab) -> Bool { tab.is_visible("Sign out") }

test "a curator is asked before leaving unsaved typing, and not once it's saved" {
  set_time_limit(2m)
  play(() => {
    room = swapped_room()
    tab = open_leaf(room, 4)
    tab.type("Front (4r)", "saffron")
    tab.click("Next leaf")
    expect tab.browser_messages() == [leaving] and tab.value("Front (4r)") == "saffron"
    tab.click("All leaves")
    tab.back()
    expect tab.browser_messages() == [leaving, leaving, leaving]
    expect tab.value("Front (4r)") == "saffron"

    tab.click("Save and go to the next leaf")
    expect tab.value("Front (5r)") == "E1"
    tab.click("All leaves")
    expect tab.texts(css(".opening"))[6] == "saffron" and tab.browser_messages().size == 3
  })
}

test "signing out asks about unsaved typing on another leaf, and then erases it" {
  set_time_limit(2m)
  play(() => {
    room = swapped_room()
    tab = open_leaf(room, 10)
    tab.set_allowed(:dialogs, true)
    tab.type("Front (10r)", "saffron")
    tab.click("All leaves")
    tab.click("Sign out")
    expect tab.is_visible(erasing)
    tab.click("Cancel")
    tab.click("Leaf 10")
    expect tab.value("Front (10r)") == "saffron" and has_stored(tab, "saffron")

    tab.click("All leaves")
    tab.click("Sign out")
    tab.click("Erase and sign out")
    expect not is_signed_in(tab) and not has_stored(tab, "saffron")
    sign_in_by_form(tab, "admin", "a-password")
    tab.visit("/volumes/{room.id}/leaves/10")
    expect tab.value("Front (10r)") == "J1" and not has_stored(tab, "saffron")

    tab.click("Sign out")
    expect not is_signed_in(tab) and tab.browser_messages() == [leaving, leaving]
  })
}
