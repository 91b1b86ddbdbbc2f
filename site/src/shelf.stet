// The volumes in which a scholar may read something.
import ../../src/reading { ShelvedVolume }
import ./range_views { RangeBar, RangeSummary }
import ./volume_layout { VolumeFacts }

pub view Shelf() {
  live shelf = Server.reading.shelf()

  <title>"Your reading"</title>
  <header>
    <hgroup>
      <h1>"Your reading"</h1>
      <p>"Your pages, by today's numbers. 3r is the front of leaf 3, and 3v is its back."</p>
    </hgroup>
  </header>
  if @shelf is some(shelf) {
    if shelf.open.is_empty() {
      <p class="empty">
        "No pages are open to you. When a curator grants you some, they'll appear here."
      </p>
    }
    <ul class="shelf">
      for volume in shelf.open { <VolumeCard volume={volume}/> }
    </ul>
    if not shelf.ended.is_empty() {
      <section>
        <h2>"No longer open to you"</h2>
        <ul class="list ended-volumes">
          for at, title in shelf.ended key at { <li><bdi>{title}</bdi></li> }
        </ul>
      </section>
    }
  }
}

view VolumeCard(volume: ShelvedVolume) {
  <li>
    <a class="paper" href="/read/{volume.id}">
      <hgroup>
        <h2><bdi>{volume.details.title}</bdi></h2>
        <VolumeFacts
          details={volume.details}
          leaf_count={volume.leaf_count}
          serial={volume.serial}
        />
      </hgroup>
      <RangeSummary ranges={volume.ranges}/>
      <RangeBar ranges={volume.ranges} leaf_count={volume.leaf_count}/>
    </a>
  </li>
}
