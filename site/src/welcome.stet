// What a visitor sees: an example of what the reading room does, and the form for signing in.
import ../../share/foliation { Folio, LeafId, Order, Range, rewrite }
import ./range_views { RangeBar, RangeSummary }
import ./sign_in { SignInForm }

pub view Welcome() {
  <main class="flow">
    <div class="halves welcome">
      <div class="stack wide-apart">
        <hgroup>
          <h1>"Access Leaf by Leaf"</h1>
          <p>
            "A manuscript reading room, where your permission stays with the same leaves however the volume is reordered."
          </p>
        </hgroup>
        <div class="paper stack">
          <Example
            caption="You're granted the back of leaf 3 through the front of leaf 9."
            leaves={first_order}
          />
          <Example
            caption="A stray leaf is put back after leaf 5. Your pages are the same."
            leaves={with_stray}
          />
        </div>
      </div>
      <SignInForm/>
    </div>
  </main>
}

const first_order: List<LeafId> = [1, 2, 3, 4, 5, 6, 7, 8, 9, 10, 11, 12]
const with_stray: List<LeafId> = [1, 2, 3, 4, 5, 13, 6, 7, 8, 9, 10, 11, 12]

const granted = Range {
  first: Folio { number: 3, side: :back },
  last: Folio { number: 9, side: :front },
}

view Example(caption: Str, leaves: List<LeafId>) {
  live ranges = rewrite([granted], Order { leaves: first_order }, Order { leaves })

  <div class="stack close">
    <p>{caption}</p>
    <RangeBar ranges={@ranges} leaf_count={leaves.size}/>
    <RangeSummary ranges={@ranges}/>
  </div>
}
