// The range that a curator is choosing, together with the numbering that they're choosing it in.
import time
import ../../share/foliation { Folio, Order, Range, Side, covers, page_at, reaches, rewrite }
import ../../share/outline { Outline }
import ../../src/granting

// One end of a range, as far as it has been filled in.
pub data End { number: Int? = none, side: Side }

pub fn End.folio(self) -> Folio? { Folio { number: try @number, side: @side } }

pub data Choice { first: End = End { side: :front }, last: End = End { side: :back } }

pub fn Choice.range(self) -> Range? { Range { first: try @first.folio(), last: try @last.folio() } }

// The first click starts a range, and the second ends it.
pub fn Choice.after_click(self, folio: Folio) -> Choice {
  clicked = End { number: folio.number, side: folio.side }
  match (@first.folio(), @last.folio()) {
    (some(start), none) if folio.is_before(start) => Choice { first: clicked, last: @first }
    (some(_), none) => Choice { first: @first, last: clicked }
    else => Choice { first: clicked }
  }
}

// `seen` is the volume as the form shows it.
pub type Selection { pub readonly seen: Outline, pub choice: Choice = Choice {} }
  // Only looking again moves the form to another numbering.
  claim every method except [look_again] { @seen.serial == old @seen.serial }

pub fn Selection.new(seen: Outline) -> Selection {
  claim result.seen == seen and result.choice == Choice {}

  Selection { seen }
}

// Takes in added leaves and new opening words, unless the volume has been renumbered.
pub fn Selection.keep_up(edit self, latest: Outline) {
  claim @seen == (if latest.serial == old @seen.serial { latest } else { old @seen })
  claim @choice == old @choice

  if latest.serial == @seen.serial { @seen = latest }
}

pub fn Selection.look_again(edit self, latest: Outline) {
  // Numbers that were chosen in one numbering are never left standing in another.
  claim @seen == latest and @choice == Choice {}

  (@seen, @choice) = (latest, Choice {})
}

// The choice, once it's a range of the leaves that are shown.
pub fn Selection.chosen(self) -> Range? {
  range = try @choice.range()
  if range.fits(@seen.leaves.size) { range } else { none }
}

// Where the chosen pages are in a later numbering.
pub fn Selection.found_in(self, latest: Outline) -> List<Range> {
  claim if @choice.range() is some(range) and range.fits(@seen.leaves.size) {
    every folio: Folio {
      covers(result, folio)
        == (page_at(order_of(latest), folio) is some(page)
          and reaches([range], order_of(@seen), page))
    }
  }

  chosen = @chosen() else return []
  rewrite([chosen], order_of(@seen), order_of(latest))
}

fn order_of(outline: Outline) -> Order {
  claim result.leaves == outline.leaves.map(leaf => leaf.id) and result.turned == outline.turned

  Order { leaves: outline.leaves.map(leaf => leaf.id), turned: outline.turned }
}

// Grants the choice, and returns it. app.stet claims that the page has no other way to grant.
pub fn Selection.grant(self, id: Text, scholar_id: Text, last_day: time.Date?) -> Range? {
  claim before Server.granting.give(volume, serial, scholar, range, until) {
    (serial == @seen.serial and @choice.range() == range)
      and (volume == id and scholar == scholar_id and until == last_day)
  }

  asked = try @choice.range()
  _ = await Server.granting.give(id, @seen.serial, scholar_id, asked, last_day)
  asked
}
