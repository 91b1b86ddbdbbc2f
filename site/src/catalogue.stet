// The curators' list of volumes, and the form that adds one.
import icons { Icon }
import router
import extra/data_table { DataTable, column }
import widgets/dialog
import ../../src/volumes { ListedVolume }
import ./layout { Field }

pub view Catalogue() {
  live listed = Server.volumes.list()
  live columns = [
    column("details.title", "Title", cell_class: "wrap"),
    column("details.shelfmark", "Shelfmark"),
    column("leaf_count", "Leaves"),
    column("transcribed_count", "Transcribed"),
    column("serial", "Numbering"),
  ]
  live table =
    data_table.table(@listed, volume => volume.id, @columns, default_sort: "details.shelfmark")
  var is_adding = false

  <title>"Volumes"</title>
  <header>
    <hgroup>
      <h1>"Volumes"</h1>
      <p>"Open one to transcribe it, rearrange its leaves or grant pages to a scholar."</p>
    </hgroup>
    <button class="primary" on.click={@is_adding = true}>
      <Icon name={icons.plus}/>"New volume"
    </button>
  </header>
  <DataTable table={@table} label="Volumes" empty="Nothing has been catalogued yet.">
    view cell(volume, field) {
      match field {
        "details.title" => <a class="row-link volume-title" href="/volumes/{volume.id}">
          <bdi>{volume.details.title}</bdi>
        </a>
        "transcribed_count" => <Progress volume={volume}/>
        else => <bdi>{@table.cell_text(volume, field)}</bdi>
      }
    }
  </DataTable>
  if @is_adding { <NewVolumeDialog on.close={@is_adding = false}/> }
}

view Progress(volume: ListedVolume) {
  <span class="progress">
    "{volume.transcribed_count} of {volume.leaf_count}"
    <progress
      aria-hidden="true"
      max={volume.leaf_count}
      value={volume.transcribed_count}
    ></progress>
  </span>
}

view NewVolumeDialog(on.close) {
  <dialog.Dialog aria-label="Catalogue a volume" on.close={on.close()}>
    <form
      on.submit={
        id = await Server.volumes.add(form)
        router.push("/volumes/{id}")
      }
    >
      <h2>"Catalogue a volume"</h2>
      <Field label="Title" name="title" dir="auto" required autofocus/>
      <div class="pair">
        <Field label="Shelfmark" name="shelfmark" dir="auto" required/>
        <Field label="Number of leaves" name="leaf_count" inputmode="numeric" required/>
      </div>
      <label>
        "Description"
        <textarea
          name="description"
          dir="auto"
          placeholder="Author, date, script, material"
        ></textarea>
      </label>
      <footer>
        <button type="button" on.click={on.close()}>"Cancel"</button>
        <button class="primary">"Add the volume"</button>
      </footer>
    </form>
  </dialog.Dialog>
}
