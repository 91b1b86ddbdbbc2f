// Short pieces of a page's text, by which a person can recognize it.
import text_search
import unicode

const width = 48

pub fn opening(text: Str) -> Text {
  (first_line, _) = text.trim().cut('\n')
  unicode.truncate(first_line.trim(), width)
}

expect opening("\n On light\nand color") == "On light"
expect opening("ض".repeat(60)) == "{"ض".repeat(47)}…"
expect opening(" ") == ""

// Some words that were searched for, as the page spells them, with what's on either side.
pub data Excerpt { before: Text, found: Text, after: Text }

// Line breaks count as spaces, since a phrase often runs from one line to the next.
pub fn around(text: Str, wanted: Str) -> Excerpt? {
  prose = unicode.words(text).join(" ")
  span = try text_search.find_all(prose, unicode.words(wanted).join(" ")).first()
  Excerpt {
    before: unicode.truncate_start(prose[..span.start], width),
    found: prose[span.start..span.end],
    after: unicode.truncate(prose[span.end..], width),
  }
}

expect around("On Light\nand color", " light  and")
  == Excerpt { before: "On ", found: "Light and", after: " color" }

expect around("كِتَابُ المناظر", "كتاب")?.found == "كِتَابُ"
expect around("في كيفية الإبصار", "الابصار")?.found == "الإبصار"
expect around("On light", each(" ", "dark")) is none
