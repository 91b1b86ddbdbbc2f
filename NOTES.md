# Notes

## Open questions
None.

## Rules that must always hold
A *page* is one side of one physical leaf. A *numbering* is one order of a volume's leaves, counted from 1, and says which way round each one lies. *Unseen characters* are Unicode's default ignorable ones, such as direction marks and zero-width spaces.

1. Reordering, inserting or turning leaves never changes which pages a scholar may read, or what's written on them.
2. The ranges that are shown cover exactly those pages, in the current numbering.
3. A grant made from a screen with outdated numbering is refused until the curator looks again.
4. A grant is for exactly the pages that its range named when it was made. It can be revoked, but never altered or erased.
5. A scholar is never sent a word of a page that they may not read, even the other side of one that they may. Neither a search nor opening words reveal anything of such a page.
6. Whenever a page's number or side changes, the volume gets a new numbering, and the old one is kept as it was.
7. No leaf is in a volume twice, and one that's transcribed or has ever been granted never leaves it.
8. Only curators change volumes, transcriptions and grants.
9. Nobody gets a new account without an invitation from a curator or an admin, except an admin who is named in the server's settings.
10. A grant has the scholar, the range and the last day that its form showed. After "Look again", nothing is granted until a range is chosen afresh.
11. Turning a run of leaves puts its pages in exactly the reverse order, and moves no other page. Turning it again restores them.
12. The words in a row of the table of numbers are from that row's own leaf, however the volume has been moved or turned, and however the table is sorted.
13. A curator is asked before leaving unsaved typing, and signing out leaves none of it in the browser.
14. Unseen characters never change which pages a search finds, or which line gives a page's opening words.

| Who | May see | May do |
|-|-|-|
| A visitor | The sign-in form | Sign in, or choose a password by a link that's mailed to an account |
| A scholar | The pages of their grants that are in force, and for those volumes the details, the numberings and their own grants. Once all of those have ended, only the title | Read and search those pages |
| A curator | Every volume, page, grant and account | Catalogue, transcribe, rearrange, grant and revoke. Invite and disable scholars |
| An admin | The same | All that a curator may, and give out roles |

## Other rules
- A front is written "3r" (recto) and a back "3v" (verso). A range includes both of its ends.
- On every screen, r, v, front and back mean the sides as they now lie. So do new grants, the next and previous page, and the order of search results. "Granted as" and the old numberings keep what they said.
- A stray joins no grant. If it's put inside a granted range, that range is shown in two parts.
- Grants may overlap. A scholar reads every page that's in any grant in force, and ranges that touch are shown as one.
- A grant may have a last day, which can't be in the past. It lasts until the end of that day in Cairo.
- Pages are granted only to scholars whose accounts aren't disabled. Withdrawing an invitation revokes that person's grants.
- The register marks a disabled scholar "Disabled". If they have pages in force, it says that those will be open again if they're enabled. Their grants are unchanged, and can still be revoked.
- Raising a role asks first, with the person's address and what they'll be able to do. So does inviting someone again at a higher role. Lowering a role doesn't ask, and is refused if an outdated screen would make it a rise.
- A request to join is refused, in the same words for any address, and nothing is mailed. Accounts that people once made for themselves stay, with their grants.
- The grant form lists a scholar by their address and then their name, since an account can have any name. Typing a whole address offers only its owner, and Enter picks them. After anything else, the curator has to choose from the list.
- A volume can't be given another's shelfmark. Two are the same if they differ only in case, unseen characters, or the kind or number of spaces in a gap. A pair that's already saved stays until either is renamed, and their other details can be edited meanwhile.
- A volume is never deleted.
- A volume has 1 to 2,000 leaves, and a page up to 20,000 characters.
- A rearrangement needs a reason, even if it only turns a leaf. It's refused if the volume's leaves have changed since it was begun, or if it leaves every page where it was.
- An unsaved order isn't stored, so the curator is asked before they leave its screen.
- A leaf's unsaved typing is kept in that browser, and comes back when the leaf is next opened. Signing out asks first if there's any, on whichever leaf or tab, and erases it. It's also erased, unasked, if another account signs in there, and may be once the session has ended, as it does after 30 days.
- An unsaved order has to be begun again after a colleague's work that affects it: rearranging the volume, adding a leaf at the end, or transcribing or granting one that the order leaves out.
- If a leaf that an unsaved order leaves out is granted meanwhile, a warning takes the place of the preview.
- A leaf that's added at the end doesn't outdate a grant form, which takes it in. Once a form is outdated, it keeps showing the volume as it last did.
- Only "Look again", or opening the screen afresh, counts as looking again. "Look again" says where the chosen pages have gone.
- An accepted grant clears the form's scholar, range and last day, and its confirmation gives that day or says that there's none. A refused grant clears nothing. "Look again" clears only the range.
- A leaf that was added by mistake can be taken out while it's blank and has never been granted.
- "Turn over" takes one leaf or a run, in the unsaved order's numbers, and turns it as a block, in place. A run that's backward or outside the volume is refused. Each leaf's row has a button that turns it alone.
- Turns are saved with an order's moves and strays, as one numbering. A turned leaf stays turned when it's moved, and in later numberings, until it's turned again.
- An unsaved stray goes with its run, but never counts as turned, so its row has no button for that.
- An unsaved order marks and counts as "Turned over" just the leaves that it turns, including any that it turns back. Their opening words are the new front's, or the back's if that's blank.
- The table of numbers has one row for each leaf. One that lies differently in the two numberings is marked "Turned over", with both pairs, as in 4r → 6v and 4v → 6r. One that's in only one of them isn't.
- A line or a page with only spaces, of any kind, and unseen characters is blank, on every screen. A leaf that's blank on both sides isn't transcribed, and saving it so empties it.
- A page's opening words are its first line that isn't blank, cut to 48 columns. On every screen they run the way that the whole line does on a scholar's page, even if the cut falls inside a [note].
- A row of the table has its leaf's opening words: those of the side that lies in front now, or of the back if that's blank, whichever old numbering is chosen. It says "Blank" if both sides are, and nothing for a leaf that's been taken out. An open table follows corrections and renumberings.
- A scholar's row takes its words from just the sides that they may read. If that's one side and it's blank, the row says "Front is blank" or "Back is blank", whatever is on the other. A leaf that's wholly closed to them has neither words nor "Blank".
- The table never scrolls sideways, down to 320 px. Words may be cut short to fit, but numbers and pairs aren't.
- A scholar sees the whole table of numbers, with the reason for each renumbering, for a volume in which they may read something. So a reason shouldn't quote a restricted page.
- A link, an open page and a search result stay with the physical page. So does text that's being typed, or is restored after a reload.
- If a leaf is turned while it's open for typing, the screen says so and relabels the boxes, which stay where they are. When it's next opened, the front comes first.
- Unsaved text from another tab is quoted under the label that it was typed under, which a turn can outdate. The screen says so, and "Continue here" puts it on its own side.
- If a link names a page that's closed to a scholar, or the open page's grant ends, the desk stays for as long as they may read something in that volume. In the page's place it says that the page isn't open to them, and offers their first page. A link to a leaf that isn't in the volume gets the same.
- In finding a line's direction (README.md), brackets may nest: a "]" closes the nearest "[" that's open. Digits and marks aren't letters.
- A search ignores case in every alphabet, accents, Coptic strokes, Syriac vowels and other points, and Arabic vowel and pause marks, including a Qur'an's. It takes ة and ه as one letter, and the lunate sigma (ϲ, Ϲ) for σ. All of that holds on the page and in what's typed, and an excerpt shows the page's own spelling.
- On the page and in what's typed, a search also ignores unseen characters, square brackets, ۝, ۞ and tatweels, and takes the spaces around them as one. Typing only what's ignored finds nothing, or is refused. The limit of 100 characters counts them all.
- A search takes Arabic presentation forms and ligatures, including ﷽, for their ordinary letters. If part of a ligature matches, the excerpt marks all of it.
- A search takes a line break for a space, and lists each page once. It doesn't join a word that's split over two lines, and says so when it finds nothing.
- A search's results are renumbered, and lose any page that's closed. They take in new grants and corrections only at the next search.
