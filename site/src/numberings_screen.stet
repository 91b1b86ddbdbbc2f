// The orders that a volume has been in, and how their numbers correspond.
import ../../src/binding
import ./concordance_table { Concordance, NumberingHistory }
import ./volume_layout { VolumeLayout }

view NumberingsScreen(id: Text) at "/volumes/{id}/numberings" in VolumeLayout {
  live history = await Server.binding.history(id)

  <div class="halves">
    <div class="stack">
      <Concordance
        past={@history.past}
        current={@history.current}
        openings={@history.openings}
        audience={:curator}
      />
    </div>
    <div class="stack"><NumberingHistory past={@history.past} current={@history.current}/></div>
  </div>
}
