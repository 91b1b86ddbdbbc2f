// The form that grants a range. It holds on to the numbering that the curator last looked at, and
// sends that, however the rest of the screen has been brought up to date since.
import text_search
import time
import widgets/combobox
import widgets/toasts
import ../../share/foliation { Folio, Range, Side, label_all, pages_in, ranges_of }
import ../../src/granting
import ../../src/leaves { Outline }
import ../../src/people
import ./layout { Field }
import ./leaves_screen { Opening }
import ./range_views { PageMap, RangeSummary }

// One end of a range, as far as it has been filled in.
data End { number: Int? = none, side: Side }

fn End.folio(self) -> Folio? { Folio { number: try @number, side: @side } }

data Choice { first: End = End { side: :front }, last: End = End { side: :back } }

fn Choice.range(self) -> Range? { Range { first: try @first.folio(), last: try @last.folio() } }

// The first click starts a range, and the second ends it.
fn Choice.after_click(self, folio: Folio) -> Choice {
  clicked = End { number: folio.number, side: folio.side }
  match (@first.folio(), @last.folio()) {
    (some(start), none) if folio.is_before(start) => Choice { first: clicked, last: @first }
    (some(_), none) => Choice { first: @first, last: clicked }
    else => Choice { first: clicked }
  }
}

pub view GrantCard(id: Text, outline: Outline) {
  var seen = outline
  var choice = Choice {}
  var whereabouts = ""
  live is_outdated = @seen.serial != outline.serial

  // Until the numbering changes, the form takes in leaves that are added, and new opening words.
  task keep_up {
    restart on outline

    if not @is_outdated { @seen = outline }
  }

  fn look_again() {
    @whereabouts = where_it_went(@choice, @seen, outline) else ""
    (@seen, @choice) = (outline, Choice {})
  }

  <div class="card stack">
    <h2>"Grant pages"</h2>
    if @is_outdated {
      <div class="alert warning outdated" role="alert">
        <p>
          "This form shows numbering {@seen.serial}, but the volume is now in numbering {outline.serial}. The same numbers may mean other leaves."
        </p>
        <button type="button" on.click={look_again()}>"Look again"</button>
      </div>
    } else if not @whereabouts.is_empty() {
      <p class="alert" role="status">{@whereabouts}</p>
    }
    <GrantForm
      key={@seen.serial}
      id={id}
      outline={@seen}
      choice={edit @choice}
      on.grant={(@choice, @whereabouts) = (Choice {}, "")}
    />
  </div>
}

view GrantForm(id: Text, outline: Outline, edit choice: Choice, on.grant) {
  live chosen: List<Range> = if @choice.range() is some(range) and range.fits(outline.leaves.size) {
    [range]
  } else {
    []
  }

  action give(scholar_id: Text, last_day: time.Date?) {
    skip if running

    asked = @choice.range() else return
    _ = await Server.granting.give(id, outline.serial, scholar_id, asked, last_day)
    toasts.show("Granted {asked.label()}.", kind: :success)
    await on.grant()
  }

  // Numbers that came back after a reload could be taken for those of a later numbering.
  <form data-never-store="" on.submit={give(form)}>
    <ScholarPicker/>
    <div class="stack close">
      <p class="muted">"Click the first page and then the last, or type them in below."</p>
      <PageMap
        leaf_count={outline.leaves.size}
        ranges={@chosen}
        current={if @choice.range() is none { @choice.first.folio() } else { none }}
        on.pick={@choice = @choice.after_click(value)}
      />
    </div>
    <EndFields label="From" end={edit @choice.first} outline={outline}/>
    <EndFields label="Through" end={edit @choice.last} outline={outline}/>
    <Field label="Last day (optional)" name="last_day" type="date"/>
    <div class="row">
      if not @chosen.is_empty() { <RangeSummary ranges={@chosen}/> }
      <button class="primary end">"Grant"</button>
    </div>
  </form>
}

fn where_it_went(choice: Choice, earlier: Outline, current: Outline) -> Text? {
  range = try choice.range()
  if not range.fits(earlier.leaves.size) { return none }
  pages = Set.of(pages_in(earlier.leaves.map(leaf => leaf.id), range))
  ranges = ranges_of(current.leaves.map(leaf => leaf.id), pages)
  if ranges.is_empty() { return "The leaves of {range.label()} have been taken out." }
  "What you had chosen as {range.label()} is now {label_all(ranges)}."
}

// Shows the page's opening words too, so that the curator can see that it's the one they mean.
view EndFields(label: Str, edit end: End, outline: Outline) {
  <div class="range-end">
    <Field
      label="{label} leaf"
      inputmode="numeric"
      autocomplete="off"
      required
      value={edit @end.number}
    />
    <label>
      "Side"
      <select aria-label="{label} side" value={edit @end.side}>
        <option value="front">"front (r)"</option>
        <option value="back">"back (v)"</option>
      </select>
    </label>
    if @end.number is some(number)
        and number >= 1
        and outline.leaves.get(number - 1) is some(leaf) {
      <Opening words={if @end.side is :front { leaf.front } else { leaf.back }}/>
    }
  </div>
}

// Anyone can join under any name, so each is listed with the address that they've shown is theirs.
view ScholarPicker() {
  live everyone = Server.people.list()
  var typed = ""
  live options = @everyone.map(
    all => all
      .filter(person => person.role is :scholar and not person.is_disabled)
      .map(person => combobox.Option { value: person.id, label: "{person.name} ({person.email})" })
      .filter(option => text_search.contains(option.label, @typed))
  )

  <div>
    <label>
      "Scholar"
      <combobox.SearchableSelect
        name="scholar_id"
        options={@options}
        mode={:auto_highlight}
        no_options="No such scholar. Invite them under People."
        placeholder="Name or email"
        required
        on.search={@typed = value}
      />
    </label>
  </div>
}
