// A volume's leaves, laid out in order.
import icons { Icon }
import router
import ../../src/leaves
import ./opening_words { OpeningWords }
import ./volume_layout { VolumeLayout }

view LeavesScreen(id: Text) at "/volumes/{id}" in VolumeLayout {
  live outline = await Server.leaves.outline(id)

  <div class="row">
    <p class="muted">"Choose a leaf to type in its front and its back."</p>
    <button
      class="end"
      on.click={
        leaf = await Server.leaves.append(id)
        router.push("/volumes/{id}/leaves/{leaf}")
      }
    >
      <Icon name={icons.plus}/>"Add a leaf at the end"
    </button>
  </div>
  <ol class="leaf-grid">
    for at, leaf in @outline.leaves {
      <li>
        <a
          class="leaf-card paper"
          class.blank={leaf.front.is_blank() and leaf.back.is_blank()}
          href="/volumes/{id}/leaves/{leaf.id}"
          aria-label="Leaf {at + 1}"
        >
          <span class="leaf-number">"{at + 1}"</span>
          <OpeningWords of={leaf.front} blank="Front is blank"/>
          <OpeningWords of={leaf.back} blank="Back is blank"/>
        </a>
      </li>
    }
  </ol>
}
