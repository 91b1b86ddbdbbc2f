// One page's transcription, with the buttons that turn to the next one that may be read.
import icons { Icon }
import ../../share/foliation { Folio, Range, next_in, previous_in }

pub view PageViewer(folio: Folio, text: Text, ranges: List<Range>, on.turn: Folio) {
  live previous = previous_in(ranges, folio)
  live next = next_in(ranges, folio)

  <article id="open-page" class="paper open-page">
    <header>
      <button
        class="ghost icon"
        aria-label="Previous page"
        disabled={@previous is none}
        on.click={if @previous is some(previous) { on.turn(previous) }}
      >
        <Icon name={icons.chevron_left}/>
      </button>
      <h2 aria-live="polite">
        "{folio.label()} " <small>"the {folio.side.name} of leaf {folio.number}"</small>
      </h2>
      <button
        class="ghost icon"
        aria-label="Next page"
        disabled={@next is none}
        on.click={if @next is some(next) { on.turn(next) }}
      >
        <Icon name={icons.chevron_right}/>
      </button>
    </header>
    if text.is_blank() {
      <p class="empty">"Nothing has been transcribed on this page."</p>
    } else {
      <ol class="lines" dir="auto">
        for at, line in text.lines() key at { <li>{line}</li> }
      </ol>
    }
  </article>
}
