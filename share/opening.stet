// The first words of a page, by which people know it.
import unicode
import ./direction { Direction }

const width = 48

// `direction` is the whole line's, since the words may be cut off inside a note.
pub data Opening { words: Text = "", direction: Direction? = none }

pub fn Opening.is_blank(self) -> Bool { @words.is_empty() }

pub fn of_page(text: Str) -> Opening {
  (line, _) = text.trim().cut('\n')
  Opening { words: unicode.truncate(line.trim(), width), direction: direction.of_line(line) }
}

expect of_page("\n On light\nand color") == Opening { words: "On light", direction: :ltr }
expect of_page("ض".repeat(60)) == Opening { words: "{"ض".repeat(47)}…", direction: :rtl }
expect of_page(" ") == Opening {}
expect of_page("[{"lost ".repeat(12)}] في البصر").direction == :rtl
expect of_page("[lacuna]\nفي البصر") == Opening { words: "[lacuna]" }

// The sides are as the leaf lies.
pub fn of_leaf(front: Opening, back: Opening) -> Opening {
  if front.is_blank() { back } else { front }
}
