// The first words of a page, by which people know it.
import unicode
import ./direction { Direction }
import ./foliation { LeafId, Side }
import ./unseen

const width = 48

// `direction` is the whole line's, since the words may be cut off inside a note.
pub data Opening { words: Text = "", direction: Direction? = none }

// The words for a table of numbers, with the leaves in their current order. It's a list and not a
// Map, since `==` ignores a Map's order, and privacy.stet has to prove that the order tells
// nothing.
pub type Openings = List<(LeafId, Opening)>

pub fn Opening.is_blank(self) -> Bool { @words.is_empty() }

pub fn of_page(text: Str) -> Opening {
  line = direction.line_at(text, unseen.start_of_writing(text) else return Opening {})
  way = direction.of_line(line)

  // A line with no direction is left to the browser, which goes by its direction marks too.
  words = if way is none { unicode.trim(line) } else { unseen.trim(line) }
  Opening { words: unicode.truncate(words, width), direction: way }
}

expect of_page("\n On light\nand color") == Opening { words: "On light", direction: :ltr }
expect of_page("ض".repeat(60)) == Opening { words: "{"ض".repeat(47)}…", direction: :rtl }
expect of_page(" ") == Opening {}
expect of_page("[{"lost ".repeat(12)}] في البصر").direction == :rtl
expect of_page("[lacuna]\nفي البصر") == Opening { words: "[lacuna]" }

// A leaf's words are its front's, or else its back's. `words_on` gives those of a side as the leaf
// lies, or none if that's closed to the reader. An open desk asks every few seconds, so the back is
// only read if it's needed.
pub fn of_leaf(words_on: fn(Side) -> Opening?) -> Opening? {
  front = words_on(:front)
  if front is some(words) and not words.is_blank() { return front }
  words_on(:back) else return front
}
