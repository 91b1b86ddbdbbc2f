// A page's first words, as every screen shows them.
import ../../share/opening { Opening }

pub view OpeningWords(of: Opening, blank: Str = "Blank") {
  <span class="opening" class.muted={of.is_blank()} dir={of.direction?.name else "auto"}>
    if of.is_blank() { {blank} } else { {of.words} }
  </span>
}
