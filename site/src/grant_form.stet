// The form that grants a range. It holds on to the numbering that the curator last looked at, and
// sends that, however the rest of the screen has been brought up to date since.
import locale
import time
import widgets/toasts
import ../../share/foliation { Range, label_all }
import ../../share/outline { Outline }
import ./layout { Field }
import ./opening_words { OpeningWords }
import ./range_views { PageMap, RangeSummary }
import ./scholar_picker { ScholarPicker }
import ./selection { Choice, End, Selection }

pub view GrantCard(id: Text, outline: Outline) {
  var work = Selection(outline)
  var whereabouts = ""
  live is_outdated = @work.seen.serial != outline.serial

  task keep_up {
    restart on outline

    @work.keep_up(outline)
  }

  fn look_again() {
    @whereabouts = where_it_went(@work, outline) else ""
    @work.look_again(outline)
  }

  <div class="card stack">
    <h2>"Grant pages"</h2>
    if @is_outdated {
      <div class="alert warning outdated" role="alert">
        <p>
          "This form shows numbering {@work.seen.serial}, but the volume is now in numbering {outline.serial}. The same numbers may mean other pages."
        </p>
        <button type="button" on.click={look_again()}>"Look again"</button>
      </div>
    } else if not @whereabouts.is_empty() {
      <p class="alert" role="status">{@whereabouts}</p>
    }
    <GrantForm id={id} work={edit @work} on.grant={(@work.choice, @whereabouts) = (Choice {}, "")}/>
  </div>
}

// This isn't given the latest outline, so it can only draw the one whose serial it sends.
view GrantForm(id: Text, edit work: Selection, on.grant) {
  live chosen: List<Range> = if @work.chosen() is some(range) { [range] } else { [] }

  // Returns whether anything was granted.
  fn give(scholar_id: Text, last_day: time.Date?) -> Bool {
    asked = await @work.grant(id, scholar_id, last_day) else return false
    term = if last_day is some(day) { "through {locale.date(day)}" } else { "with no last day" }
    toasts.show("Granted {asked.label()} {term}.", kind: :success)
    true
  }

  // Numbers that came back after a reload could be taken for those of a later numbering.
  <form
    data-never-store=""
    on.submit={
      // allow(unchecked-edit): a grant is only added, so this saves over nothing.
      if await give(form) {
        form.reset()
        await on.grant()
      }
    }
  >
    <ScholarPicker/>

    // Looking again starts this part afresh, along with any refusal of its range.
    <div key={@work.seen.serial}>
      <fieldset name="range" class="stack range-fields" aria-label="Range">
        <div class="stack close">
          <p class="muted">"Click the first page and then the last, or type them in below."</p>
          <PageMap
            leaf_count={@work.seen.leaves.size}
            ranges={@chosen}
            current={if @work.choice.range() is none { @work.choice.first.folio() } else { none }}
            on.pick={@work.choice = @work.choice.after_click(value)}
          />
        </div>
        <EndFields label="From" end={edit @work.choice.first} outline={@work.seen}/>
        <EndFields label="Through" end={edit @work.choice.last} outline={@work.seen}/>
      </fieldset>
    </div>
    <Field label="Last day (optional)" name="last_day" type="date"/>
    <div class="row">
      if not @chosen.is_empty() { <RangeSummary ranges={@chosen}/> }
      <button class="primary end">"Grant"</button>
    </div>
  </form>
}

fn where_it_went(work: Selection, latest: Outline) -> Text? {
  (range, ranges) = (try work.chosen(), work.found_in(latest))
  if ranges.is_empty() { return "The leaves of {range.label()} have been taken out." }
  "What you had chosen as {range.label()} is now {label_all(ranges)}."
}

// Shows the page's opening words too, so that the curator can see that it's the one they mean.
view EndFields(label: Str, edit end: End, outline: Outline) {
  <div class="range-end">
    <Field
      label="{label} leaf"
      inputmode="numeric"
      autocomplete="off"
      required
      value={edit @end.number}
    />
    <label>
      "Side"
      <select aria-label="{label} side" value={edit @end.side}>
        <option value="front">"front (r)"</option>
        <option value="back">"back (v)"</option>
      </select>
    </label>
    if @end.number is some(number)
        and number >= 1
        and outline.leaves.get(number - 1) is some(leaf) {
      <OpeningWords of={leaf.words_on(@end.side)}/>
    }
  </div>
}
