// Who may read what of a volume, beside the form that grants more.
import avatar { Avatar }
import widgets/dialog
import ../../share/foliation { label_all }
import ../../src/granting { Reader }
import ../../src/leaves
import ../../src/people
import ./grant_form { GrantCard }
import ./grant_record { GrantRecord }
import ./range_views { RangeBar, RangeSummary }
import ./volume_layout { VolumeLayout }

view AccessScreen(id: Text) at "/volumes/{id}/access" in VolumeLayout {
  live register = await Server.granting.register(id)
  live outline = await Server.leaves.outline(id)
  live everyone = await Server.people.list()

  <div class="halves">
    <GrantCard id={id} outline={@outline}/>
    <div class="stack">
      <h2>"Who may read what, in numbering {@register.numbering.serial}"</h2>
      if @register.readers.is_empty() {
        <p class="empty">"No pages of this volume have been granted."</p>
      }
      for reader in @register.readers.sorted_by(it => (it.ranges.is_empty(), it.name[..])) {
        person = @everyone.first_where(it => it.id == reader.id)
        <ReaderCard
          reader={reader}
          leaf_count={@register.numbering.leaves.size}
          email={person?.email else ""}
          is_disabled={person?.is_disabled == true}
        />
      }
    </div>
  </div>
}

view ReaderCard(reader: Reader, leaf_count: Int, email: Str, is_disabled: Bool) {
  fn revoke(grant_id: Text) {
    is_sure = await dialog.confirm(
      "Revoke this grant to {reader.name}?",
      detail: "They'll keep any of its pages that another grant gives them.",
      accept: "Revoke the grant",
      is_destructive: true,
    )
    if is_sure { await Server.granting.revoke(grant_id) }
  }

  <article class="card stack close reader" tabindex="-1">
    <div class="row">
      <Avatar name={reader.name}/>
      <h3><bdi>{reader.name}</bdi></h3>
      <small class="muted">{email}</small>
      if is_disabled { <span class="badge warning">"Disabled"</span> }
    </div>
    if reader.ranges.is_empty() {
      <p class="muted">"No pages are open to them now."</p>
    } else {
      if is_disabled {
        <p class="muted">
          "They can't sign in. Their pages will be open again if they're enabled."
        </p>
      }
      <RangeSummary ranges={reader.ranges}/>
      <RangeBar ranges={reader.ranges} leaf_count={leaf_count}/>
    }
    <ul class="list">
      for grant in reader.grants.reversed() {
        <li>
          <GrantRecord grant={grant}/>
          if grant.status is :in_force {
            <button
              class="small"
              aria-label="Revoke {label_all(grant.ranges)} from {reader.name}"
              on.click={await revoke(grant.id)}
            >
              "Revoke"
            </button>
          }
        </li>
      }
    </ul>
  </article>
}
