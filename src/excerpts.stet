// Short pieces of a page's text, by which a person can recognize it.
import text_search
import unicode
import ../share/direction { Direction }

const width = 48

// Some words that were searched for, as the page spells them, with what's on either side.
// `direction` is that of the line where they begin, or else the page's.
pub data Excerpt { before: Text, found: Text, after: Text, direction: Direction? }

// Line breaks count as spaces, since a phrase often runs from one line to the next.
pub fn around(text: Str, wanted: Str) -> Excerpt? {
  (page, phrase) = (unicode.trim(text), Text(simplified(wanted).trim()))
  if phrase.is_empty() { return none }
  at = try simplified(page).find_bytes(phrase)
  (start, end) = place_in(page, at, at + phrase.size)
  (before, after) = (page[..start], page[end..])
  Excerpt {
    before: unicode.truncate_start(enough_of(before, before.last_bytes(nearby_bytes)), width),
    found: on_one_line(page[start..end]),
    after: unicode.truncate(enough_of(after, after.first_bytes(nearby_bytes)), width),
    direction: direction.at_place(page, start),
  }
}

expect around("On Light\nand color", " light  and")
  == Excerpt { before: "On ", found: "Light and", after: " color", direction: :ltr }

expect around("كِتَابُ المناظر", "كتاب")?.found == "كِتَابُ"
expect around("في كيفية الإبصار", "الابصار")?.found == "الإبصار"
expect around("On light", each(" ", "dark")) is none

// Shortening a whole page is slow, and the part that's nearby nearly always has enough to show.
const nearby_bytes = 1_000

fn enough_of(text: Str, nearby: Str) -> Text {
  line = on_one_line(nearby)
  if unicode.display_width(line) > 2 * width { line } else { on_one_line(text) }
}

fn on_one_line(text: Str) -> Text {
  var line = ""
  for c in text.chars {
    if not c.is_space() { line.push_char(c) } else if not line.ends_with(" ") { line.push(' ') }
  }

  line
}

// What's left of a text once all that a search ignores has gone.
fn simplified(text: Str) -> Text {
  var simple = ""
  for c in text.chars { add_simple_form(edit simple, c) }

  simple
}

// Turns a part of `simplified(text)` into one of `text`. A letter's marks stay with it, and a
// ligature stays whole.
fn place_in(text: Str, simple_start: Int, simple_end: Int) -> (Int, Int) {
  var simple = "", start = 0
  for (at, c) in unicode.char_indices(text) {
    passed = simple.size
    add_simple_form(edit simple, c)
    if passed <= simple_start { start = at }
    if passed >= simple_end and (simple.size > passed or is_ignored_sign(c)) { return (start, at) }
  }

  (start, text.size)
}

inline fn add_simple_form(edit simple: Text, c: Char) {
  match c {
    // What's ignored may stand between two spaces, as a Qur'an's pause mark does.
    _ if c.is_space() => if not simple.ends_with(" ") { simple.push(' ') }
    // This is the one accent that makes another letter.
    '\u{306}' if simple.ends_with("и") => {
      simple.truncate(simple.size - "и".size)
      simple.add("й")
    }
    // ASCII is quicker without a table.
    '\u{0}'..='\u{7f}' => if not is_ignored_sign(c) { simple.push_char(unicode.fold_char(c)) }
    '\u{80}'..='\u{2cff}' => simple.add(common_forms[Int(c)])
    '\u{fb00}'..='\u{ffff}' => simple.add(shaped_forms[Int(c) - 0xfb00])
    else => if look_up_form(c) is some(form) { simple.push_char(form) }
  }
}

// Working these out would add seconds to a search of the largest volume. The first goes up to
// Coptic, and the second has the presentation forms. text_search folds nothing else.
const common_forms: List<Text> = List.filled_by(0x2d00, code => simple_form(Char(code)))
const shaped_forms: List<Text> = List.filled_by(0x500, at => simple_form(Char(0xfb00 + at)))

// text_search only knows the capitals and marks of modern writing, so this deals with the rest.
fn simple_form(c: Char) -> Text {
  // Unicode spells a lone vowel with a space first, which is no gap between words.
  is_shaped = c is '\u{fb50}'..='\u{fdff}' | '\u{fe70}'..='\u{fefc}'
  letters = if is_shaped { Text(spelled_out(c).trim()) } else { "{c}" }
  text_search.fold(letters.chars.list().filter_map(look_up_form).map(form => "{form}").join(""))
}

// Square brackets of either width, a verse's end, and the star that begins a part of the Qur'an.
fn is_ignored_sign(c: Char) -> Bool { c is '[' | ']' | '［' | '］' | '\u{6dd}' | '\u{6de}' }

// Returns none for a character that a search ignores.
fn look_up_form(c: Char) -> Char? {
  match c {
    _ if unicode.is_default_ignorable(c) or is_ignored_sign(c) => none
    // A tatweel only stretches a word.
    '\u{640}' => none
    // An alef with a wasla is an alef.
    '\u{671}' => '\u{627}'
    // A ta marbuta is often written without its dots, as a ha.
    '\u{629}' => '\u{647}'
    // A lunate sigma, small or capital, is a sigma.
    '\u{3f2}' | '\u{3f9}' => '\u{3c3}'
    // The small waw and yeh are vowel marks, though Unicode calls them letters.
    '\u{6e5}' | '\u{6e6}' => none
    // These are part of the spelling, as in が.
    '\u{3099}' | '\u{309a}' => c
    _ if unicode.mark_category(c) is none => unicode.fold_char(c)
    _ if unicode.script(c) is :inherited | :arabic | :coptic | :syriac => none
    else => c
  }
}

// Unicode gives no letters for the ligatures that are listed here.
table spelled_out(form: Char) -> Text {
  '\u{fd40}' => "رحمه الله"
  '\u{fd41}' => "رضي الله عنه"
  '\u{fd42}' => "رضي الله عنها"
  '\u{fd43}' => "رضي الله عنهم"
  '\u{fd44}' => "رضي الله عنهما"
  '\u{fd45}' => "رضي الله عنهن"
  '\u{fd46}' => "صلى الله عليه وآله"
  '\u{fd47}' => "عليه السلام"
  '\u{fd48}' => "عليهم السلام"
  '\u{fd49}' => "عليهما السلام"
  '\u{fd4a}' => "عليه الصلاة والسلام"
  '\u{fd4b}' => "قدس سره"
  '\u{fd4c}' => "صلى الله عليه وآله وسلم"
  '\u{fd4d}' => "عليها السلام"
  '\u{fd4e}' => "تبارك وتعالى"
  '\u{fd4f}' => "رحمهم الله"
  '\u{fdcf}' => "سلامه علينا"
  '\u{fdfd}' => "بسم الله الرحمن الرحيم"
  '\u{fdfe}' => "سبحانه وتعالى"
  '\u{fdff}' => "عز وجل"
  else       => unicode.nfkc("{form}")
}
