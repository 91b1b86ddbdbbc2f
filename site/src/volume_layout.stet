// The heading and the tabs that a curator's screens for one volume share.
import editing { Draft }
import icons { Icon }
import router
import widgets/dialog
import ../../src/volumes { Details }
import ./layout { Field, Shell }

table Tab    | label: Str {
  leaves     | "Leaves"
  access     | "Access"
  order      | "Rearrange"
  numberings | "Numberings"
}

fn Tab.address(self, id: Str) -> Href {
  if self is :leaves { "/volumes/{id}" } else { "/volumes/{id}/{@name}" }
}

pub view VolumeLayout(id: Text, children: view()) at "/volumes/{id}" in Shell {
  live volume = await Server.volumes.one(id)
  live current_tab = Tab.from_name(router.segments().get(2) else "") else Tab.leaves
  var is_editing = false

  <header>
    <VolumeHeading
      details={@volume.details}
      leaf_count={@volume.leaf_count}
      serial={@volume.serial}
    />
    <button class="ghost" on.click={@is_editing = true}>
      <Icon name={icons.pencil}/>"Edit details"
    </button>
  </header>

  // These are links, so that a screen with unsaved work can ask before it's left.
  <nav class="volume-tabs" aria-label="Parts of the volume">
    for tab in Tab.all {
      <a href={tab.address(id)} aria-current={if tab == @current_tab { "page" }}>
        {tab.label}
      </a>
    }
  </nav>
  <div class="stack">children()</div>
  if @is_editing {
    <DetailsDialog id={id} details={@volume.details} on.close={@is_editing = false}/>
  }
}

pub view VolumeHeading(details: Details, leaf_count: Int, serial: Int) {
  <title>{details.title}</title>
  <hgroup class="volume-heading">
    <h1><bdi>{details.title}</bdi></h1>
    <VolumeFacts details={details} leaf_count={leaf_count} serial={serial}/>
    if not details.description.is_blank() { <p><bdi>{details.description}</bdi></p> }
  </hgroup>
}

pub view VolumeFacts(details: Details, leaf_count: Int, serial: Int) {
  <p class="facts">
    <bdi class="shelfmark">{details.shelfmark}</bdi>
    " · {leaf_count.with_noun("leaf", "leaves")} · Numbering {serial}"
  </p>
}

view DetailsDialog(id: Text, details: Details, on.close) {
  var draft = Draft.of(details)

  <dialog.Dialog aria-label="Details of the volume" on.close={on.close()}>
    <form
      edits={edit @draft}
      key={id}
      on.submit={
        await Server.volumes.describe(id, form)
        on.close()
      }
    >
      <h2>"Details of the volume"</h2>
      <Field label="Title" value={edit @draft.title} dir="auto" required/>
      <Field label="Shelfmark" value={edit @draft.shelfmark} dir="auto" required/>
      <label>"Description" <textarea value={edit @draft.description} dir="auto"></textarea></label>
      <footer>
        <button type="button" on.click={on.close()}>"Cancel"</button>
        <button class="primary">"Save details"</button>
      </footer>
    </form>
  </dialog.Dialog>
}
