// One page's transcription, with the buttons that turn to the next one that may be read.
import icons { Icon }
import ../../share/direction
import ../../share/foliation { Folio, Range, next_in, previous_in }
import ../../share/unseen

pub view PageViewer(folio: Folio, text: Text, ranges: List<Range>, on.turn: Folio) {
  live previous = previous_in(ranges, folio)
  live next = next_in(ranges, folio)

  <article id="open-page" class="paper open-page">
    <header>
      <button
        class="ghost icon"
        aria-label="Previous page"
        disabled={@previous is none}
        on.click={if @previous is some(previous) { on.turn(previous) }}
      >
        <Icon name={icons.chevron_left}/>
      </button>
      <h2 aria-live="polite">
        "{folio.label()} " <small>"the {folio.side.name} of leaf {folio.number}"</small>
      </h2>
      <button
        class="ghost icon"
        aria-label="Next page"
        disabled={@next is none}
        on.click={if @next is some(next) { on.turn(next) }}
      >
        <Icon name={icons.chevron_right}/>
      </button>
    </header>
    if unseen.is_blank(text) {
      <p class="empty">"Nothing has been transcribed on this page."</p>
    } else {
      <ol class="lines" dir={direction.of_page(text)?.name else "auto"}>
        for at, line in text.lines() key at {
          // The item keeps the page's direction, so that all the numbers are on one side.
          <li>
            if direction.of_line(line) is some(way) {
              <div dir={way.name}>{line}</div>
            } else {
              "{line}"
            }
          </li>
        }
      </ol>
    }
  </article>
}

// Takes the place of a page that the scholar may not read.
pub view ClosedPage(ranges: List<Range>, on.turn: Folio) {
  <article id="open-page" class="paper open-page closed">
    <p role="alert">"This page isn't open to you."</p>
    if ranges.first() is some(range) {
      <button on.click={on.turn(range.first)}>
        "Go to your first page, {range.first.label()}"
      </button>
    }
  </article>
}
