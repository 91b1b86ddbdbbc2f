// Short pieces of a page's text, by which a person can recognize it.
import text_search
import unicode

const width = 48

// Some words that were searched for, as the page spells them, with what's on either side.
pub data Excerpt { before: Text, found: Text, after: Text }

// Line breaks count as spaces, since a phrase often runs from one line to the next.
pub fn around(text: Str, wanted: Str) -> Excerpt? {
  prose = unicode.words(text).join(" ")
  phrase = simplified(unicode.words(wanted).join(" "))
  span = try text_search.find_all(simplified(prose), phrase.trim()).first()
  (start, end) = (position_in(prose, span.start), position_in(prose, span.end))
  Excerpt {
    before: unicode.truncate_start(prose[..start], width),
    found: prose[start..end],
    after: unicode.truncate(prose[end..], width),
  }
}

expect around("On Light\nand color", " light  and")
  == Excerpt { before: "On ", found: "Light and", after: " color" }

expect around("كِتَابُ المناظر", "كتاب")?.found == "كِتَابُ"
expect around("في كيفية الإبصار", "الابصار")?.found == "الإبصار"
expect around("On light", each(" ", "dark")) is none

// text_search only knows the capitals and marks of modern writing, so this deals with the rest.
fn simplified(text: Str) -> Text {
  var simple = "", previous = ' '
  for c in text.chars {
    previous = simple_form(c, previous) else continue
    simple.push_char(previous)
  }

  simple
}

// Turns a position in `simplified(text)` into one in `text`. A letter's marks stay with it.
fn position_in(text: Str, simple_position: Int) -> Int {
  var passed = 0, previous = ' '
  for (at, c) in unicode.char_indices(text) {
    previous = simple_form(c, previous) else continue
    if passed == simple_position { return at }
    passed += previous.utf8_size()
  }

  text.size
}

// Returns none for a character that a search ignores. `previous` is the last that it didn't.
fn simple_form(c: Char, previous: Char) -> Char? {
  // A Qur'an's pause mark stands between two spaces.
  if c == ' ' and previous == ' ' { return none }
  if Int(c) < common_forms.size { common_forms[Int(c)] } else { look_up_form(c) }
}

// Unicode's own tables would add seconds to a search of the largest volume. This goes up to Coptic.
const common_forms: List<Char?> = List.filled_by(0x2d00, code => look_up_form(Char(code)))

fn look_up_form(c: Char) -> Char? {
  match c {
    // An alef with a wasla is an alef.
    '\u{671}' => '\u{627}'
    // A ta marbuta is often written without its dots, as a ha.
    '\u{629}' => '\u{647}'
    // A lunate sigma, small or capital, is a sigma.
    '\u{3f2}' | '\u{3f9}' => '\u{3c3}'
    // The small waw and yeh are vowel marks, though Unicode calls them letters.
    '\u{6e5}' | '\u{6e6}' => none
    // These can be part of the spelling, as in й and が, so text_search decides.
    '\u{300}'..='\u{36f}' | '\u{3099}' | '\u{309a}' => c
    _ if unicode.mark_category(c) is none => unicode.fold_char(c)
    _ if unicode.script(c) is :inherited | :arabic | :coptic | :syriac => none
    else => c
  }
}
