// Opening a room's screens, using their controls and reading them back.
import test_tabs { BrowserTab, css }
import ../../share/foliation { LeafId }
import ./rooms { Room }

pub fn sign_in_by_form(tab: BrowserTab, name: Str, password: Str) {
  tab.type("Email", "{name}@example.com")
  tab.type("Password", password)
  tab.click("Sign in")
}

// `leaf` is the leaf's id, which is its number in the first numbering.
pub fn open_typing(room: Room, leaf: LeafId) -> BrowserTab {
  room.curator.open_tab("/volumes/{room.id}/leaves/{leaf}")
}

pub fn open_access(room: Room) -> BrowserTab { room.curator.open_tab("/volumes/{room.id}/access") }

// ## Rearranging

pub fn open_order(room: Room) -> BrowserTab { room.curator.open_tab("/volumes/{room.id}/order") }

pub fn insert_stray(tab: BrowserTab, after: Str) {
  tab.type("A stray after", after)
  tab.click("Insert")
}

pub fn turn(tab: BrowserTab, first: Str, last: Str = "") {
  tab.type("Turn leaves", first)
  tab.type("Turn through", last)
  tab.click("Turn over")
}

pub fn save(tab: BrowserTab) {
  tab.type("Reason, which scholars will see", "Rebound")
  tab.click("Save the new order")
}

// ## A scholar's desk

pub fn open_desk(room: Room) -> BrowserTab { room.sara.open_tab("/read/{room.id}") }

// The open page's heading, and then its lines.
pub fn shown_page(tab: BrowserTab) -> List<Text> { tab.texts(css(".open-page h2, .lines li")) }

// Each page that's found, and then the words as that page spells them.
pub fn search_for(tab: BrowserTab, words: Str) -> List<Text> {
  tab.type("Search your pages", words)
  tab.click("Search")
  tab.texts(css(".hits a, .hits mark"))
}

pub fn pages_found(tab: BrowserTab, words: Str) -> Text {
  _ = search_for(tab, words)
  tab.texts(css(".hits a")).join(" ")
}

// ## The table of numbers

pub fn open_numberings(room: Room) -> BrowserTab {
  room.curator.open_tab("/volumes/{room.id}/numberings")
}

// A turned leaf's row at the desk was this tall before it had words.
const tallest_row = 89.1

// Words may be cut short, but nothing else in the table may.
pub fn expect_to_fit(tab: BrowserTab) {
  expect not tab.overflows_horizontally(
    css("html, .concordance, .concordance :is(th, td, .change, .change *)")
  )
  expect tab.bounding_boxes(css(".concordance tr:has(.change)"))
    .all(row => row.height <= tallest_row)
}
