// Which way a transcription runs. An editor's notes are in square brackets, and may be in another
// script, so only the letters outside them count.
import unicode
import ./unseen { is_unseen }

pub type Direction = ltr | rtl

pub fn of_page(text: Str) -> Direction? { text.lines().filter_map(line => of_line(line)).first() }

// The direction of the line that has the byte at `at`, or else the page's.
pub fn at_place(text: Str, at: Int) -> Direction? { of_line(line_at(text, at)) else of_page(text) }

pub fn line_at(text: Str, at: Int) -> Str {
  start = text[..at].find_last('\n').map(end => end + 1) else 0
  text[start..].cut('\n').0
}

// The one direction of all the lines that have any.
pub fn agreed(text: Str) -> Direction? {
  ways = text.lines().filter_map(line => of_line(line))
  first = try ways.first()
  if ways.all(way => way == first) { first } else { none }
}

// A "]" closes the nearest "[" that's open, and a "[" that's never closed brackets nothing.
pub fn of_line(line: Str) -> Direction? {
  var found: Direction? = none

  // What had been found at each open bracket, to go back to if it's closed.
  var at_brackets = List<Direction?>()
  for c in line.chars {
    match c {
      '[' => at_brackets.push(found)
      ']' => if at_brackets.pop() is some(earlier) { found = earlier }
      else => if found is none and is_seen_letter(c) { found = of_letter(c) }
    }

    // No later bracket can take this back, and a line can be as long as a page.
    if found is not none and at_brackets.is_empty() { break }
  }

  found
}

expect of_line("[lacuna في البصر") == :ltr
expect of_line("[two [or three] words] في البصر") == :rtl
expect of_line("١٢ On light") == :ltr
expect of_line(each("", "12.", "[lacuna]")) is none
expect of_page("[lacuna]\n\nفي البصر\nOn light") == :rtl
expect of_page("[two lines\nlost] في البصر") == :ltr

// Hangul's fillers are letters, though nothing shows.
fn is_seen_letter(c: Char) -> Bool { unicode.is_letter(c) and not is_unseen(c) }

// Unicode keeps these ranges for the scripts that run right to left.
table of_letter(letter: Char) -> Direction {
  '\u{590}'..='\u{8ff}'     => :rtl
  '\u{fb1d}'..='\u{fdff}'   => :rtl
  '\u{fe70}'..='\u{feff}'   => :rtl
  '\u{10800}'..='\u{10fff}' => :rtl
  '\u{1e800}'..='\u{1efff}' => :rtl
  else                      => :ltr
}
