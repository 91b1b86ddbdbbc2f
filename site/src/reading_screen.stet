// A scholar's desk: one page, their ranges, and the table of old and new numbers.
import router
import widgets/shortcuts
import ../../share/foliation { Folio, Page, Side, next_in, page_at, previous_in }
import ../../src/reading { OpenVolume }
import ./concordance_table { Concordance, NumberingHistory }
import ./grant_record { GrantRecord }
import ./layout { Shell }
import ./page_address { address_of }
import ./page_search { PageSearch }
import ./page_viewer { ClosedPage, PageViewer }
import ./range_views { PageMap, RangeSummary }
import ./volume_layout { VolumeHeading }

view ReadingScreen(id: Text, leaf_id: Int? = none, side: Side = :front) at "/read/{id}" in Shell {
  live volume = await Server.reading.open_volume(id)
  live opened = await Server.reading.open_page(id, leaf_id.map(leaf => Page { leaf, side }))
  live folio = if @opened is some(opened) { @volume.numbering.folio_of(opened.page) } else { none }

  var listener = shortcuts.Listener()

  // An address with no page means the first one, which a rearrangement could change mid-sentence.
  task name_the_page {
    run while leaf_id is none

    if @opened is some(opened) { router.replace(address_of(id, opened.page)) }
  }

  fn turn_to(wanted: Folio) {
    page = page_at(@volume.numbering.order(), wanted) else return
    router.step(address_of(id, page))
  }

  <div
    class="stack wide-apart"
    on.keydown={
      if @listener.press(event, turns(@volume, @folio)) is some(wanted) { turn_to(wanted) }
    }
  >
    <VolumeHeading
      details={@volume.details}
      leaf_count={@volume.numbering.leaves.size}
      serial={@volume.numbering.serial}
    />
    <div class="desk">
      <div class="stack">
        if @opened is some(opened) and @folio is some(folio) {
          <PageViewer
            folio={folio}
            text={opened.text}
            ranges={@volume.ranges}
            on.turn={turn_to(value)}
          />
        } else if @opened is none {
          <ClosedPage ranges={@volume.ranges} on.turn={turn_to(value)}/>
        }
        <PageMap
          leaf_count={@volume.numbering.leaves.size}
          ranges={@volume.ranges}
          only_lit
          current={@folio}
          on.pick={turn_to(value)}
        />
        <PageSearch id={id} volume={@volume}/>
      </div>
      <aside>
        <div class="stack close">
          <h2>"Your pages, in numbering {@volume.numbering.serial}"</h2>
          <RangeSummary ranges={@volume.ranges}/>
        </div>
        <div class="stack close">
          <Concordance
            past={@volume.past_numberings}
            current={@volume.numbering}
            openings={@volume.openings}
            audience={:scholar(@volume.ranges)}
            since={first_serial(@volume)}
          />
        </div>
      </aside>
    </div>
    <div class="halves">
      <section>
        <h2>"Your grants"</h2>
        <ul class="list">
          for grant in @volume.grants.reversed() { <li><GrantRecord grant={grant}/></li> }
        </ul>
      </section>
      <section>
        <NumberingHistory past={@volume.past_numberings} current={@volume.numbering}/>
      </section>
    </div>
  </div>
}

fn turns(volume: OpenVolume, current: Folio?) -> List<shortcuts.Command<Folio>> {
  folio = current else return []
  var commands = List<shortcuts.Command<Folio>>()
  if previous_in(volume.ranges, folio) is some(previous) {
    commands.push(shortcuts.Command { id: previous, label: "Previous page", keys: "left" })
  }

  if next_in(volume.ranges, folio) is some(next) {
    commands.push(shortcuts.Command { id: next, label: "Next page", keys: "right" })
  }

  commands
}

// The numbering in which the oldest grant that's still in force was made.
fn first_serial(volume: OpenVolume) -> Int? {
  volume.grants.filter(grant => grant.status is :in_force).map(grant => grant.serial).min()
}
