// Rearranging a volume. Moves, turns and strays add up in a plan, which is saved as one numbering.
import calls
import icons { Icon }
import router
import extra/sortable { Sortable }
import widgets/toasts
import ../../share/arrangement { move_run, preview }
import ../../share/foliation { label_all }
import ../../share/numbering { Reason }
import ../../share/outline { Outline }
import ../../src/binding
import ../../src/granting { Register }
import ../../src/leaves
import ./layout { Field }
import ./opening_words { OpeningWords }
import ./plan { Plan, PlannedLeaf, row_id }
import ./volume_layout { VolumeLayout }

view OrderScreen(id: Text) at "/volumes/{id}/order" in VolumeLayout {
  live outline = await Server.leaves.outline(id)
  live register = await Server.granting.register(id)
  var attempt = 0

  <Workbench
    key={@attempt}
    id={id}
    outline={@outline}
    register={@register}
    on.restart={@attempt += 1}
  />
}

view Workbench(id: Text, outline: Outline, register: Register, on.restart) {
  var work = Plan(outline)
  live is_changed = @work.is_changed()
  live is_outdated =
    @work.base.serial != outline.serial or @work.base.leaves.size != outline.leaves.size

  task guard_the_plan {
    run while @is_changed

    await router.ask_before_leaving("Leave without saving the new order?")
  }

  action save(reason: Reason) {
    skip if running

    await Server.binding.rearrange(id, @work.proposal(), reason)
    toasts.show("Saved as numbering {@work.base.serial + 1}.", kind: :success)
    await on.restart()
  }

  if @is_outdated and not save.running {
    <div class="alert warning outdated" role="alert">
      <p>"This volume's leaves have changed since you opened this screen."</p>
      <button on.click={on.restart()}>"Start again"</button>
    </div>
  }
  <div class="desk">
    <div class="stack" inert={save.running}>
      <div class="tools">
        <MoveForm work={edit @work}/><TurnForm work={edit @work}/><StrayForm work={edit @work}/>
      </div>
      <Sortable
        class="planned-leaves"
        items={@work.planned_leaves()}
        id={leaf => row_id(leaf.slot)}
        name={leaf => leaf.was.map(was => "leaf {was}") else "the stray leaf"}
        label="Leaves"
        on.move={value.apply(edit @work.slots, slot => row_id(slot))}
      >
        view row(leaf) {
          <LeafRow
            leaf={leaf}
            on.turn={@work.turn(leaf.number, leaf.number)}
            on.take_out={@work.slots.retain(slot => slot != leaf.slot)}
          />
        }
      </Sortable>
    </div>
    <form class="card pinned" on.submit={save(form)}>
      <hgroup>
        <h2>"Numbering {@work.base.serial + 1}"</h2>
        <p role="status" class="plan-summary">
          if @is_changed {
            {@work.summary()}
          } else {
            "Drag a leaf, move several, turn some over, or insert a stray. Nothing changes until you save."
          }
        </p>
      </hgroup>
      if @is_changed {
        <EffectOnScholars work={@work} register={register}/>
        <Field label="Reason, which scholars will see" name="reason" dir="auto" required/>
        <footer>
          <button type="button" on.click={on.restart()}>"Discard"</button>
          <button class="primary">"Save the new order"</button>
        </footer>
      }
    </form>
  </div>
}

view LeafRow(leaf: PlannedLeaf, on.turn, on.take_out) {
  <div class="planned-leaf">
    <span class="leaf-number">"{leaf.number}"</span>
    <div>
      <OpeningWords of={leaf.opening}/>
      match leaf.was {
        none => <span class="badge primary">"Stray"</span>
        some(was) => if was != leaf.number { <span class="badge">"was {was}"</span> }
      }
      if leaf.is_turned { <span class="badge primary">"Turned over"</span> }
    </div>
    if leaf.was is not none {
      <button class="small" aria-label="Turn over leaf {leaf.number}" on.click={on.turn()}>
        "Turn"
      </button>
    }
    if not leaf.is_in_use {
      <button
        class="ghost icon small"
        aria-label="Take out leaf {leaf.number}"
        on.click={on.take_out()}
      >
        <Icon name={icons.x}/>
      </button>
    }
  </div>
}

view MoveForm(edit work: Plan) {
  fn move(first: Int, last: Int?, follows: Int) {
    @work.slots = move_run(@work.slots, first, last else first, follows) else fail calls.invalid(
      "Choose leaves from 1 to {@work.slots.size}, and another for them to follow, or 0 for the start."
    )
  }

  <form
    data-never-store=""
    on.submit={
      move(form)
      form.reset()
    }
  >
    <Field label="Move leaves" name="first" inputmode="numeric" required/>
    <Field label="through" name="last" inputmode="numeric"/>
    <Field label="to follow" name="follows" inputmode="numeric" placeholder="0 = start" required/>
    <button>"Move"</button>
  </form>
}

view TurnForm(edit work: Plan) {
  fn turn(first: Int, last: Int?) { @work.turn(first, last else first) }

  <form
    data-never-store=""
    on.submit={
      turn(form)
      form.reset()
    }
  >
    <Field label="Turn leaves" name="first" inputmode="numeric" required/>
    <Field label="through" aria-label="Turn through" name="last" inputmode="numeric"/>
    <button>"Turn over"</button>
  </form>
}

view StrayForm(edit work: Plan) {
  fn insert(follows: Int) {
    if not (0 <= follows <= @work.slots.size) {
      fail calls.invalid("Choose a leaf from 1 to {@work.slots.size}, or 0 for the start.")
    }

    @work.insert_stray(follows)
  }

  <form
    data-never-store=""
    on.submit={
      insert(form)
      form.reset()
    }
  >
    <Field
      label="A stray after"
      name="follows"
      inputmode="numeric"
      placeholder="0 = start"
      required
    />
    <button>"Insert"</button>
  </form>
}

view EffectOnScholars(work: Plan, register: Register) {
  live effects = register.readers
    .filter(reader => not reader.ranges.is_empty())
    .map(
      reader => (
        copy reader,
        preview(work.slots, work.base.turned, reader.ranges, register.numbering.order()),
      )
    )

  // A colleague may have granted a leaf since this plan was begun.
  if @effects.any(((_, previewed)) => previewed is none) {
    <p class="alert warning" role="alert">
      "This order leaves out a leaf that has been granted, so it can't be saved."
    </p>
  } else if not @effects.is_empty() {
    <p>"Each scholar keeps the same pages, by these numbers:"</p>
    <ul class="list effects">
      for (reader, previewed) in @effects key reader.id {
        rewritten = previewed else continue
        <li>
          <div>
            <bdi>{reader.name}</bdi>
            <p class="yours">{label_all(rewritten)}</p>
            <small>
              if rewritten == reader.ranges {
                "as before"
              } else {
                "was {label_all(reader.ranges)}"
              }
            </small>
          </div>
        </li>
      }
    </ul>
  }
}
