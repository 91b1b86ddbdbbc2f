// The table of old and new numbers, for curators and scholars alike.
import fields
import locale
import extra/data_table { column }
import ../../share/concordance
import ../../share/foliation { Folio, Range, Side, includes }
import ../../share/numbering { Numbering }
import ../../share/opening { Openings }
import ./opening_words { OpeningWords }

// `yours` has the sides of the leaf that the scholar may read. `pairs` says where each page of a
// turned leaf has gone, and is empty for any other. `blank` is what to say if there are no words.
data Row {
  leaf: Int,
  was: Int?,
  now: Int?,
  change: Text,
  pairs: List<Text>,
  yours: Text,
  blank: Text,
}

Row is fields.Fields

// Whom the table is for. A scholar's marks the pages in their ranges.
pub type Audience = curator | scholar(ranges: List<Range>)

// The old numbers start from the numbering whose serial is `since`, or else the last one in `past`.
pub view Concordance(
  past: List<Numbering>,
  current: Numbering,
  openings: Openings,
  audience: Audience,
  since: Int? = none,
) {
  var chosen: Int? = none
  var shows_all = false
  live wanted = @chosen else since else current.serial
  live earlier = past.last_where(it => it.serial <= @wanted)

  <h2>"Old and new numbers"</h2>
  if @earlier is some(earlier) {
    <label>
      "Old numbers from"
      <select value={earlier.serial} on.change={@chosen = value}>
        for it in past.reversed() key it.serial {
          <option value="{it.serial}">"Numbering {it.serial}, of {first_day(it)}"</option>
        }
      </select>
    </label>
    match audience {
      :curator => <LinkTable rows={rows_for(earlier, current)} openings={openings}/>
      :scholar(ranges) => {
        <label>
          <input type="checkbox" checked={edit @shows_all}/>"Include leaves that aren't mine"
        </label>
        <LinkTable
          rows={rows_for(earlier, current, own_ranges: ranges)
            .filter(row => @shows_all or not row.yours.is_empty())}
          openings={openings}
          is_for_scholar
        />
      }
    }
  } else {
    <p class="muted">"This volume has never been renumbered."</p>
  }
}

fn rows_for(earlier: Numbering, current: Numbering, own_ranges: [Range] = []) -> List<Row> {
  concordance.links(earlier, current).map(link => {
    yours = link.now.map(number => sides_within(own_ranges, number)) else []
    Row {
      leaf: link.leaf,
      was: link.was,
      now: link.now,
      change: link.change(),
      pairs: if link.is_turned {
        link.pairs().map(((was, now)) => "{was.label()} → {now.label()}")
      } else {
        []
      },
      yours: yours.map(folio => folio.label()).join(", "),
      blank: blank_label(yours),
    }
  })
}

fn sides_within(ranges: [Range], number: Int) -> List<Folio> {
  folios = Side.all.map(side => Folio { number, side })
  folios.filter(folio => includes(ranges, folio))
}

// A scholar who has one side of a leaf isn't told whether the other is blank.
fn blank_label(yours: [Folio]) -> Str {
  [only] = yours else return "Blank"
  if only.side is :front { "Front is blank" } else { "Back is blank" }
}

view LinkTable(rows: List<Row>, openings: Openings, is_for_scholar: Bool = false) {
  live words_by_leaf = Map.of(openings, pair => copy pair)

  // A fourth column would leave the words no room on a phone, or beside the page.
  live columns = [
    column("was", "Old", width: 52),
    column("now", "Now", width: 58),
    column(
      "change",
      "Opening words · {if is_for_scholar { "Yours" } else { "Change" }}",
      sortable: false,
    ),
  ]
  live table =
    data_table.table(rows, row => "{row.leaf}", @columns, default_sort: "now", is_paged: false)

  <data_table.Table table={@table} label="Old and new numbers" class="concordance" cards={false}>
    view cell(row, field) {
      match field {
        "was" => "{number_or_dash(row.was)}"
        "now" => <span class.renumbered={row.was != row.now}>{number_or_dash(row.now)}</span>
        else => {
          if @words_by_leaf.get(row.leaf) is some(words) {
            <OpeningWords of={words} blank={row.blank}/>
          }
          <Change row={row} is_for_scholar={is_for_scholar}/>
        }
      }
    }
  </data_table.Table>
}

view Change(row: Row, is_for_scholar: Bool) {
  <div class="change">
    if not row.yours.is_empty() { <span class="yours">{row.yours}</span> }
    if not is_for_scholar or not row.pairs.is_empty() { <span class="muted">{row.change}</span> }
    if not row.pairs.is_empty() {
      <div>
        for pair in row.pairs { <span>{pair}</span> }
      </div>
    }
  </div>
}

fn number_or_dash(number: Int?) -> Text { number.map(n => "{n}") else "—" }

pub view NumberingHistory(past: List<Numbering>, current: Numbering) {
  <h2>"History of the order"</h2>
  <ul class="list history">
    for it in [copy current] + past.reversed() key it.serial {
      <li>
        <div>
          <bdi>{it.reason}</bdi><small>"Numbering {it.serial}, from {first_day(it)}"</small>
        </div>
        if it.serial == current.serial { <span class="badge primary">"Current"</span> }
      </li>
    }
  </ul>
}

fn first_day(numbering: Numbering) -> Text {
  locale.moment_date(numbering.since, zone: "Africa/Cairo")
}
