// Short pieces of a page's text, by which a person can recognize it.
import unicode

const opening_width = 48

pub fn opening(text: Str) -> Text {
  (first_line, _) = text.trim().cut('\n')
  unicode.truncate(first_line.trim(), opening_width)
}

expect opening("\n On light\nand color") == "On light"
expect opening("ض".repeat(60)) == "{"ض".repeat(47)}…"
expect opening(" ") == ""
