// Typing in the two sides of one leaf. The address has the leaf's id, and not its number.
import drafts
import editing { Draft }
import icons { Icon }
import router
import widgets/toasts
import ../../src/leaves
import ./volume_layout { VolumeLayout }

view TranscribeScreen(id: Text, leaf: Int) at "/volumes/{id}/leaves/{leaf}" in VolumeLayout {
  live opened = await Server.leaves.open(id, leaf)
  var draft = Draft.of(@opened.text)
  var goes_on = false

  <div class="row">
    <h2>"Leaf {@opened.number}"</h2>
    <nav class="row end" aria-label="Neighboring leaves">
      if @opened.previous is some(previous) {
        <a class="button ghost" href="/volumes/{id}/leaves/{previous}">
          <Icon name={icons.chevron_left}/>"Previous leaf"
        </a>
      }
      <a class="button ghost" href="/volumes/{id}">"All leaves"</a>
      if @opened.next is some(next) {
        <a class="button ghost" href="/volumes/{id}/leaves/{next}">
          "Next leaf"<Icon name={icons.chevron_right}/>
        </a>
      }
    </nav>
  </div>
  <form
    edits={edit @draft}
    key={leaf}
    on.submit={
      await Server.leaves.transcribe(id, leaf, form)
      toasts.show("Leaf {@opened.number} is saved.", kind: :success, duration: 2s)
      if @goes_on and @opened.next is some(next) { router.push("/volumes/{id}/leaves/{next}") }
    }
  >
    <div class="sides">
      <div>
        <label>
          "Front ({@opened.number}r)"
          <textarea
            class="paper"
            dir="auto"
            spellcheck="false"
            autofocus
            value={edit @draft.front}
          ></textarea>
        </label>
      </div>
      <div>
        <label>
          "Back ({@opened.number}v)"
          <textarea class="paper" dir="auto" spellcheck="false" value={edit @draft.back}></textarea>
        </label>
      </div>
    </div>
    <drafts.Autosave name="transcription"/>
    <div class="row">
      if @opened.next is not none {
        <button class="primary" on.click={@goes_on = true}>"Save and go to the next leaf"</button>
      }
      <button class.primary={@opened.next is none} on.click={@goes_on = false}>"Save"</button>
    </div>
  </form>
}
