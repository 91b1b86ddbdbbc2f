// Pasted text comes with characters that can't be seen, such as direction marks and zero-width
// spaces. `Str.is_blank` and `trim` only know some of them, so use these for a transcription.
import unicode

// Blank pages, shelfmarks, directions and searches all go by this. A space isn't one.
pub fn is_unseen(c: Char) -> Bool { unicode.is_default_ignorable(c) }

pub fn removed_from(text: Str) -> Text { unicode.split_where(text, is_unseen).join("") }

fn shows_nothing(c: Char) -> Bool { c.is_space() or is_unseen(c) }

pub fn trim(text: Str) -> Str { unicode.trim_where(text, shows_nothing) }

pub fn is_blank(text: Str) -> Bool { text.chars.all(shows_nothing) }

pub fn start_of_writing(text: Str) -> Int? {
  (blank, rest) = unicode.split_prefix_where(text, shows_nothing)
  if rest.is_empty() { none } else { blank.size }
}
