// Typing in the two sides of one leaf. The address has the leaf's id, and not its number.
import drafts
import editing { Draft }
import icons { Icon }
import router
import widgets/toasts
import ../../share/direction
import ../../share/foliation { Folio, Side }
import ../../src/leaves
import ../../src/state { PageText }
import ./unsaved_typing
import ./volume_layout { VolumeLayout }

view TranscribeScreen(id: Text, leaf: Int) at "/volumes/{id}/leaves/{leaf}" in VolumeLayout {
  live opened = await Server.leaves.open(id, leaf)
  var draft = Draft.of(@opened.sides)
  var goes_on = false

  // The boxes are laid out as the leaf lay when it was opened. A turn then changes only their
  // labels, so the text and the cursor stay where the curator has them.
  var was_turned = @opened.is_turned
  var has_been_turned = false

  task guard_the_typing {
    run while unsaved_typing.is_on_screen()

    await unsaved_typing.ask_before_leaving()
  }

  task notice_a_turn {
    run while @opened.is_turned != @was_turned

    @has_been_turned = true
  }

  <div class="row">
    <h2>"Leaf {@opened.number}"</h2>
    <nav class="row end" aria-label="Neighboring leaves">
      if @opened.previous is some(previous) {
        <a class="button ghost" href="/volumes/{id}/leaves/{previous}">
          <Icon name={icons.chevron_left}/>"Previous leaf"
        </a>
      }
      <a class="button ghost" href="/volumes/{id}">"All leaves"</a>
      if @opened.next is some(next) {
        <a class="button ghost" href="/volumes/{id}/leaves/{next}">
          "Next leaf"<Icon name={icons.chevron_right}/>
        </a>
      }
    </nav>
  </div>
  <form
    id={unsaved_typing.form_name}
    edits={edit @draft}
    key={leaf}
    on.submit={
      await Server.leaves.transcribe(id, leaf, form)
      toasts.show("Leaf {@opened.number} is saved.", kind: :success, duration: 2s)
      if @goes_on and @opened.next is some(next) { router.push("/volumes/{id}/leaves/{next}") }
    }
  >
    if @has_been_turned {
      <p class="alert warning" role="alert">
        "This leaf has been turned {if @opened.is_turned == @was_turned { "back" } else { "over" }} since you opened it. Each box has kept its text, and is labelled with its new side."
      </p>
    }
    <div class="sides">
      for as_opened in Side.all {
        own_side = as_opened.turned_if(@was_turned)
        folio = Folio { number: @opened.number, side: own_side.turned_if(@opened.is_turned) }
        match own_side {
          :front => <PageBox folio={folio} text={edit @draft.front} is_first={as_opened is :front}/>
          :back => <PageBox folio={folio} text={edit @draft.back} is_first={as_opened is :front}/>
        }
      }
    </div>
    <drafts.Autosave name={unsaved_typing.form_name}/>

    // Autosave quotes another tab's text under the label that its box had at the time.
    if drafts.all.any(it => it.has_form and it.can_continue and not it.unshown.is_empty()) {
      <p class="muted">
        "That text is headed as the leaf lay when it was typed. If the leaf has been turned since, “Continue here” still puts it on its own side."
      </p>
    }
    <div class="row">
      if @opened.next is not none {
        <button class="primary" on.click={@goes_on = true}>"Save and go to the next leaf"</button>
      }
      <button class.primary={@opened.next is none} on.click={@goes_on = false}>"Save"</button>
    </div>
  </form>
}

view PageBox(folio: Folio, edit text: Draft<PageText>, is_first: Bool) {
  <div>
    <label>
      "{if folio.side is :front { "Front" } else { "Back" }} ({folio.label()})"
      <textarea
        class="paper"
        dir={direction.agreed(@text.text())?.name else "auto"}
        spellcheck="false"
        autofocus={is_first}
        value={edit @text}
      ></textarea>
    </label>
  </div>
}
