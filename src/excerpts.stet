// Short pieces of a page's text, by which a person can recognize it.
import unicode
import ../share/direction { Direction }
import ./spelling

const width = 48

// Some words that were searched for, as the page spells them, with what's on either side.
// `direction` is that of the line where they begin, or else the page's.
pub data Excerpt { before: Text, found: Text, after: Text, direction: Direction? }

// Line breaks count as spaces, since a phrase often runs from one line to the next.
pub fn around(text: Str, wanted: Str) -> Excerpt? {
  page = unicode.trim(text)
  (start, end) = try spelling.find(page, wanted)
  Excerpt {
    before: last_words_of(page[..start]),
    found: on_one_line(page[start..end]),
    after: first_words_of(page[end..]),
    direction: direction.at_place(page, start),
  }
}

expect around("On Light\nand color", " light  and")
  == Excerpt { before: "On ", found: "Light and", after: " color", direction: :ltr }

expect around("كِتَابُ المناظر", "كتاب")?.found == "كِتَابُ"
expect around("في كيفية الإبصار", "الابصار")?.found == "الإبصار"
expect around("On light", each(" ", "dark")) is none

// Shortening a whole page is slow, and the part that's nearby nearly always has enough to show.
const nearby_bytes = 1_000

fn first_words_of(text: Str) -> Text {
  nearby = on_one_line(text.first_bytes(nearby_bytes))
  unicode.truncate(if has_words_to_spare(nearby) { nearby } else { on_one_line(text) }, width)
}

fn last_words_of(text: Str) -> Text {
  nearby = on_one_line(text.last_bytes(nearby_bytes))
  unicode.truncate_start(if has_words_to_spare(nearby) { nearby } else { on_one_line(text) }, width)
}

fn has_words_to_spare(line: Str) -> Bool { unicode.display_width(line) > 2 * width }

fn on_one_line(text: Str) -> Text {
  var line = ""
  for c in text.chars {
    if not c.is_space() { line.push_char(c) } else if not line.ends_with(" ") { line.push(' ') }
  }

  line
}
