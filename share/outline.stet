// A volume as a curator's screens list it, with each leaf known by its opening words.
import ./foliation { LeafId, Side }
import ./opening { Opening }

// The leaves in the order of the numbering that has this serial.
pub data Outline { serial: Int, leaves: List<Leaf>, turned: Set<LeafId> }

// `front` and `back` are each side's opening words, as the leaf now lies.
pub data Leaf { key id: LeafId, front: Opening, back: Opening, is_in_use: Bool }

pub fn Leaf.words_on(self, side: Side) -> Opening {
  if side is :front { @front } else { @back }
}

// With `turned_over`, these are the words that the leaf would have if it lay the other way round.
pub fn Leaf.words(self, turned_over: Bool = false) -> Opening {
  opening.of_leaf(side => some(@words_on(side.turned_if(turned_over))))
    else panic("no side is closed to a curator")
}
