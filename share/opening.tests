import random

test "each space and unseen character is blank, and takes no room from the words" {
  for code in 0..0x110000 {
    c = Char.of(code) else continue
    if not c.is_space() and not unicode.is_default_ignorable(c) { continue }
    expect of_page("{c}") == Opening {} and of_page("{c} {c}\n{c}") == Opening {}
    padding = "{c}".repeat(width)
    expect of_page("{c}\n{padding}في البصر{padding}\nOn light")
      == Opening { words: "في البصر", direction: :rtl }
  }
}

const pasted = " \t\r\u{a0}\u{2003}\u{3000}\u{ad}\u{61c}\u{200b}\u{200f}\u{202b}\u{feff}\u{3164}"

fn random_blank(edit rng: random.Rng) -> Text {
  choices = pasted.chars.list()
  List.filled_by(rng.below(4), _ => "{choices[rng.below(choices.size)]}").join("")
}

test "the words are from the first line that has writing, whatever is pasted around it" (
  has_writing: List<Bool>,
  seed: u32,
) {
  var rng = random.new(seed), page = ""
  for at, is_written in has_writing {
    page.add("{random_blank(edit rng)}{if is_written { "Line {at}" } else { "" }}")
    page.add("{random_blank(edit rng)}\n")
  }

  expect of_page(page).words == (has_writing.find(true).map(at => "Line {at}") else "")
}

test "a line with no letters keeps the direction mark that the browser goes by" {
  expect of_page(" \u{200f}[lacuna] 12") == Opening { words: "\u{200f}[lacuna] 12" }
}
