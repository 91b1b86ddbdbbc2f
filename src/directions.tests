// Which way text runs on a scholar's page, in an excerpt and in a curator's typing box.
import random
import test_tabs { BrowserTab, css }
import server/scenarios
import ../share/foliation { back, front, span }
import ./helpers/rooms { Room, swapped_room, write }
import ./helpers/screens { open_desk, open_typing, pages_found, search_for }
import ./main { play }

with scenarios

test "a note in brackets turns neither its line nor its page around" with test_tabs {
  play(() => {
    room = Room()
    lines: List<Text> = ["[lacuna] في المقالة الأولى", "في البصر", "[كذا] On light"]
    write(room.curator, room.id, 1, lines.join("\n"), "[كذا]\n[lacuna] 12")
    room.give(span(front(1), back(1)))
    tab = open_desk(room)
    expect tab.texts(css(".lines li")) == lines
    expect tab.texts(css(".lines [dir=rtl]")) == lines[..2]
    expect tab.texts(css(".lines [dir=ltr]")) == lines[2..]

    // A line's number is on the side where its list item starts.
    expect tab.count(css(".lines[dir=rtl] > li:not([dir])")) == 3

    // With no letter outside brackets, it's left to the browser.
    tab.click("Next page")
    expect tab.texts(css(".lines[dir=auto] li")) == ["[كذا]", "[lacuna] 12"]
    expect tab.count(css(".lines [dir]")) == 0
  })
}

fn excerpt_direction(desk: BrowserTab, words: Str) -> Text? {
  _ = search_for(desk, words)
  desk.attribute(css(".hits p"), "dir")
}

test "an excerpt runs the way of the line where its match begins" with test_tabs {
  set_time_limit(2m)
  play(() => {
    room = swapped_room()
    room.write_fronts([
      (7, "On light\n[lacuna] في البصر"),
      (8, "[lacuna] قال الحسن [sic] في المقالة الأولى"),
    ])
    desk = open_desk(room)
    expect excerpt_direction(desk, "الحسن") == "rtl"
    expect excerpt_direction(desk, "البصر") == "rtl" and excerpt_direction(desk, "light") == "ltr"

    // Read from the right, the note comes before the phrase that follows it.
    _ = search_for(desk, "lacuna قال")
    note = desk.bounding_box(css(".hits mark"))
    _ = search_for(desk, "الأولى")
    expect desk.bounding_box(css(".hits mark")).x < note.x
  })
}

// ## Against a model

// Arabic and one of its ligatures, Syriac, Hebrew and Nabataean.
const rtl_letters = "بﻻܐא\u{10880}"

// Latin, Greek, Coptic, Ethiopic and Armenian.
const ltr_letters = "aλⲁሀա"

fn random_line(edit rng: random.Rng) -> Text {
  kinds: [Str] = ["[", "[", "]", "]", rtl_letters, ltr_letters, "1١.،(\u{64e}"]
  var line = ""
  for _ in 0..=rng.below(9) {
    choices = kinds[rng.below(kinds.size)].chars.list()
    line.push_char(choices[rng.below(choices.size)])
  }

  line
}

// A slow model, which rubs out each pair of brackets and then looks at what's left.
fn modeled_direction(line: Str) -> Text? {
  var left = List<Char>()
  for c in line.chars {
    left.push(c)
    if c == ']' and left.find_last_where(it => it == '[') is some(at) { left.truncate(at) }
  }

  letter = try left.first_where(c => (rtl_letters + ltr_letters).contains("{c}"))
  if rtl_letters.contains("{letter}") { "rtl" } else { "ltr" }
}

test "each line and page runs the way of its first letter outside brackets" (seed: u32)
    with test_tabs {
  set_time_limit(5m)
  play(() => {
    room = Room()
    var rng = random.new(seed)
    pages = List.filled_by(6, _ => List.filled_by(1 + rng.below(60), _ => random_line(edit rng)))
    for at, lines in pages { write(room.curator, room.id, at + 1, lines.join("\n"), "") }
    room.give(span(front(1), back(6)))
    tab = open_desk(room)
    for at, lines in pages {
      tab.click("Page {at + 1}r")
      expect tab.texts(css(".lines li")) == lines
      for way in ["ltr", "rtl"] {
        expect tab.texts(css(".lines [dir={way}]"))
          == lines.filter(it => modeled_direction(it) == way)
      }

      ways = lines.filter_map(it => modeled_direction(it))
      expect tab.attribute(css(".lines"), "dir") == (ways.first() else "auto")
    }
  })
}

test "every excerpt and typing box runs as the scholar's page says its lines do" (seed: u32)
    with test_tabs {
  set_time_limit(5m)
  play(() => {
    room = Room()
    var rng = random.new(seed)
    room.give(span(front(1), back(10)))
    tab = open_typing(room, 1)
    var wanted = List<Text>()
    for leaf in 1..=8 {
      // The match is a number, which has no direction. It may run on to the next line.
      var lines = List.filled_by(1 + rng.below(3), _ => random_line(edit rng))
      at = rng.below(lines.size)
      lines[at].add(" 77")
      if rng.below(2) == 0 {
        lines[at].add(" 88")
      } else {
        lines.insert(at + 1, "88{random_line(edit rng)}")
      }

      ways = lines.filter_map(it => modeled_direction(it))
      wanted.push(modeled_direction(lines[at]) else ways.first() else "auto")

      tab.type("Front ({leaf}r)", lines.join("\n"))
      expect tab.attribute("Front ({leaf}r)", "dir")
        == (if Set.of(ways).size == 1 { ways[0] } else { "auto" })
      tab.click("Save and go to the next leaf")
    }

    desk = open_desk(room)
    expect pages_found(desk, "77 88") == "1r 2r 3r 4r 5r 6r 7r 8r"
    for at, way in wanted {
      expect desk.attribute(css(".hits li:nth-child({at + 1}) p"), "dir") == way
    }
  })
}
