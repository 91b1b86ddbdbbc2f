// Searching a scholar's own pages of one volume.
import ../../share/foliation { Folio, includes }
import ../../src/reading { Hit, OpenVolume, SearchWords }
import ./page_address { address_of }

pub view PageSearch(id: Text, volume: OpenVolume) {
  var searched = ""
  var hits = List<Hit>()
  live listed = numbered(@hits, volume)

  action search(words: SearchWords) {
    restart if running

    @hits = await Server.reading.search(id, words)
    @searched = words
  }

  <form class="row" role="search" on.submit={search(form)}>
    <div>
      <input
        type="search"
        name="words"
        dir="auto"
        aria-label="Search your pages"
        placeholder="Search your pages"
        required
      />
    </div>
    <button>"Search"</button>
  </form>
  if not @searched.is_empty() {
    count = if @listed.is_empty() { "none" } else { "{@listed.size}" }
    <p role="status" class="muted">"“" <bdi>{@searched}</bdi> "” is on {count} of your pages."</p>
    if @listed.is_empty() {
      <p class="muted">"A word that's split over two lines isn't found."</p>
    }
    <ul class="list hits">
      for (folio, hit) in @listed key hit.page {
        <li>
          <a
            class="leaf-number"
            href={address_of(id, hit.page)}
            on.click={Window.scroll_into_view("open-page")}
          >
            {folio.label()}
          </a>
          <p dir={hit.excerpt.direction?.name else "auto"}>
            {hit.excerpt.before} <mark>{hit.excerpt.found}</mark> {hit.excerpt.after}
          </p>
        </li>
      }
    </ul>
  }
}

// The volume may have been renumbered since the search, or a grant may have ended.
fn numbered(hits: [Hit], volume: OpenVolume) -> List<(Folio, Hit)> {
  hits
    .filter_map(hit => volume.numbering.folio_of(hit.page).map(folio => (folio, copy hit)))
    .filter(((folio, _)) => includes(volume.ranges, folio))
    .sorted_by(((folio, _)) => folio.pages_before())
}
