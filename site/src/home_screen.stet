// The first screen is the catalogue for a curator, and their own shelf for a scholar.
import ../../src/account
import ./catalogue { Catalogue }
import ./layout { Shell }
import ./shelf { Shelf }

view HomeScreen() at "/" in Shell {
  live is_staff = await Server.account.is_staff()

  if @is_staff { <Catalogue/> } else { <Shelf/> }
}
