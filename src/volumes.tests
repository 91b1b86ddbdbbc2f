import random
import test_tabs { css }
import unicode
import server/scenarios { anonymous }
import ./helpers/accounts { invited, signed_in }
import ./helpers/rooms { catalogued }
import ./main { play }

with scenarios

test "only curators see the catalogue, which starts empty" {
  play(() => {
    expect signed_in("admin").send(Server.volumes.list()).is_empty()
    (sara, _) = invited("sara")
    expect sara.send(Server.volumes.list()) fails e and e.kind is :forbidden
    expect anonymous().send(Server.volumes.list()) fails e and e.kind is :signed_out
  })
}

test "no two volumes have the same shelfmark" {
  play(() => {
    curator = signed_in("admin")
    (_, second) = (catalogued(curator), catalogued(curator, shelfmark: "MS 2"))
    taken = "“Optics” already has that shelfmark."
    expect catalogued(curator, shelfmark: " ms 1") fails e and e.message == taken
    was = curator.send(Server.volumes.one(second)).details
    change = Edit.of(was, Details { ..was, shelfmark: "MS 1" })
    expect curator.send(Server.volumes.describe(second, change)) fails e and e.message == taken
  })
}

test "a shelfmark is taken whatever spaces and marks were pasted with it" {
  play(() => {
    curator = signed_in("admin")
    (_, second) = (catalogued(curator), catalogued(curator, shelfmark: "MS 2"))
    was = curator.send(Server.volumes.one(second)).details
    taken = "“Optics” already has that shelfmark."
    for shelfmark in ["ms 1", "MS  1", "MS\u{a0}1", "MS 1\u{200f}"] {
      expect catalogued(curator, shelfmark: shelfmark) fails e and e.message == taken
      change = Edit.of(was, Details { ..was, shelfmark })
      expect curator.send(Server.volumes.describe(second, change)) fails e and e.message == taken
    }

    for shelfmark in ["MS1", "MS 11"] { _ = catalogued(curator, shelfmark: shelfmark) }
  })
}

// What a reader takes each shelfmark for. Some differ only in where their gaps are.
const plain_shelfmarks: List<Text> = ["ms 1", "ms1", "m s1", "ms 1 1", "ms 11", "é 1", "e 1"]

fn pasted(edit rng: random.Rng, plain: Str) -> Text {
  spaces: [Str] = [" ", "  ", "\u{a0}", "\u{202f}\t", " \u{200f} ", "\u{3000}"]
  marks: [Str] = ["", "", "\u{200b}", "\u{200f}", "\u{feff}", "\u{ad}", "\u{34f}"]
  var text = ""
  for c in unicode.nfd(if rng.below(2) == 0 { plain } else { " {plain} " }).chars {
    text.add(marks[rng.below(marks.size)])
    if c == ' ' {
      text.add(spaces[rng.below(spaces.size)])
    } else {
      text.push_char(if rng.below(2) == 0 { unicode.upper_char(c) } else { c })
    }
  }

  if rng.below(2) == 0 { unicode.nfc(text) } else { text }
}

test "a shelfmark is refused exactly when a reader would take it for another's" (seed: u32) {
  play(() => {
    curator = signed_in("admin")
    var rng = random.new(seed), shelved = Map<Text, Text>()
    for _ in 0..15 {
      plain = plain_shelfmarks[rng.below(plain_shelfmarks.size)]
      details = Details { shelfmark: pasted(edit rng, plain), title: "Optics" }
      renamed = shelved.keys().get(rng.below(2 * shelved.size + 1)).map(id => copy id)
      reply = if renamed is some(id) {
        was = curator.send(Server.volumes.one(id)).details
        curator.post_call(Server.volumes.describe(id, Edit.of(was, details)))
      } else {
        curator.post_call(Server.volumes.add(details, 1))
      }

      is_taken = shelved.any((id, other) => other == plain and id != renamed)
      expect reply.status() == (if is_taken { 400 } else { 200 })
      for listed in curator.send(Server.volumes.list()) {
        if not is_taken and listed.details == details { shelved[listed.id] = plain }
      }
    }
  })
}

test "a curator catalogues a volume, and corrects its title" with test_tabs {
  play(() => {
    tab = signed_in("admin").open_tab("/")
    expect tab.is_visible("Nothing has been catalogued yet.")
    tab.click("New volume")
    tab.type(css("[name=title]"), "Optiks")
    tab.type(css("[name=shelfmark]"), "MS 7")
    tab.type("Number of leaves", "0")
    tab.click("Add the volume")
    expect tab.is_visible("Enter a number from 1 to 2,000.")
    tab.type("Number of leaves", "١٢")
    tab.click("Add the volume")
    expect tab.texts(css(".facts")) == ["MS 7 · 12 leaves · Numbering 1"]

    tab.click("Edit details")
    tab.type("Title", "Optics")
    tab.click("Save details")
    tab.click("Volumes")
    expect tab.texts(css("tbody td")) == ["Optics", "MS 7", "12", "0 of 12", "1"]
  })
}
