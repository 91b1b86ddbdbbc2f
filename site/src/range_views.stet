// Ways to show some ranges of a volume: in words, as a bar, and as a map of its pages.
import ../../share/foliation { Folio, Range, Side, includes, label_all, page_count }

pub view RangeSummary(ranges: List<Range>) {
  <p class="range-summary">
    <strong class="ranges">{label_all(ranges)}</strong>
    <span class="muted page-count">{page_count(ranges).with_noun("page", "pages")}</span>
  </p>
}

// The volume from its first page to its last, with the ranges filled in.
pub view RangeBar(ranges: List<Range>, leaf_count: Int) {
  live page_width = 50.0 / F64(leaf_count)

  <div class="range-bar" aria-hidden="true">
    for at, range in ranges key at {
      <span
        style.left="{F64(range.first.pages_before()) * @page_width}%"
        style.width="{F64(range.page_count()) * @page_width}%"
      ></span>
    }
  </div>
}

// A button for each side of each leaf, which is lit if it's in one of the ranges. With `only_lit`,
// the others can't be picked, and a leaf with no lit side is left out.
pub view PageMap(
  leaf_count: Int,
  ranges: List<Range>,
  only_lit: Bool = false,
  current: Folio? = none,
  on.pick: Folio,
) {
  <ol class="page-map" aria-label="Pages">
    for number in 1..=leaf_count if not only_lit or reach_leaf(ranges, number) {
      <li>
        for side in Side.all {
          folio = Folio { number, side }
          is_lit = includes(ranges, folio)
          <button
            type="button"
            class="plain"
            class.lit={is_lit}
            aria-label="Page {folio.label()}"
            aria-current={if current == folio { "page" }}
            disabled={only_lit and not is_lit}
            on.click={on.pick(folio)}
          >
            {side.letter()}
          </button>
        }
        <span aria-hidden="true">"{number}"</span>
      </li>
    }
  </ol>
}

fn reach_leaf(ranges: [Range], number: Int) -> Bool {
  ranges.any(range => range.first.number <= number <= range.last.number)
}
