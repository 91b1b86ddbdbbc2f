// A volume's leaves.
import ./volume_layout { VolumeLayout }

view LeavesScreen(id: Text) at "/volumes/{id}" in VolumeLayout {
  <p class="empty">"No leaf has been transcribed."</p>
}
