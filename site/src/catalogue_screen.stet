// The curators' list of volumes.
import ../../src/account
import ../../src/volumes
import ./layout { Layout }

view Home() at "/" in Layout {
  live is_staff = await Server.account.is_staff()

  <button on.click={Server.sign_out("/")}>"Sign out"</button>
  if @is_staff { <a href="/volumes">"Volumes"</a> }
}

view CatalogueScreen() at "/volumes" in Layout {
  live listed = await Server.volumes.list()

  <h1>"Volumes"</h1>
  <ul class="list">
    for volume in @listed { <li>"{volume.shelfmark}: {volume.title}"</li> }
  </ul>
}
