# Notes

## Open questions
None.

## Rules that must always hold
A *page* is one side of one physical leaf. A *numbering* is one order of a volume's leaves, counted from 1, and says which way round each one lies. *Unseen characters* are Unicode's default ignorable ones, such as direction marks and zero-width spaces.

1. Reordering, inserting or turning leaves never changes which pages a scholar may read, or what's written on them.
2. The ranges that are shown cover exactly those pages, in the current numbering.
3. A grant made from a screen with outdated numbering is refused until the curator looks again.
4. A grant is for exactly the pages that its range named when it was made. It can be revoked, but never altered or erased.
5. A scholar is never sent a word of a page that they may not read, even the other side of one that they may. Neither a search nor opening words reveal anything of such a page.
6. Whenever a page's number or side changes, the volume gets a new numbering, and the old one is kept as it was.
7. No leaf is in a volume twice, and one that's transcribed or has ever been granted never leaves it.
8. Only curators change volumes, transcriptions and grants.
9. Nobody gets a new account without an invitation from a curator or an admin, except an admin who is named in the server's settings.
10. A grant has the scholar, the range and the last day that its form showed. After "Look again", nothing is granted until a range is chosen afresh.
11. Turning a run of leaves puts its pages in exactly the reverse order, and moves no other page. Turning it again restores them.
12. The words in a row of the table of numbers are from that row's own leaf, however the volume has been moved or turned, and however the table is sorted.
13. A curator is asked before leaving unsaved typing, and signing out leaves none of it in the browser.
14. Unseen characters never change which pages a search finds, or which line gives a page's opening words.

| Who | May see | May do |
|-|-|-|
| A visitor | The sign-in form | Sign in, or choose a password by a link that's mailed to an account |
| A scholar | The pages of their grants that are in force, and for those volumes the details, the numberings and their own grants. Once all of those have ended, only the title | Read and search those pages |
| A curator | Every volume, page, grant and account | Catalogue, transcribe, rearrange, grant and revoke. Invite and disable scholars |
| An admin | The same | All that a curator may, and give out roles |

## Other rules

### Accounts and volumes
- A request to join is refused, in the same words for any address, and nothing is mailed.
- Raising a role, by the menu or by a second invitation, asks first, with the person's address and what they'll be able to do. Lowering one doesn't ask, and is refused if an outdated screen would make it a rise.
- A volume is never deleted.
- A volume can't be given another's shelfmark. Two are the same if they differ only in case, unseen characters, or the kind or number of spaces in a gap. A pair that's already saved stays until either is renamed, and their other details can be edited meanwhile.

### Grants
- Grants may overlap. A scholar reads every page that's in any grant in force, and ranges that touch are shown as one.
- A grant may have a last day, which can't be in the past. It lasts until the end of that day in Cairo.
- Pages are granted only to scholars whose accounts aren't disabled. The register marks a disabled scholar "Disabled", and says that any pages in force will be open again if they're enabled. Withdrawing an invitation revokes that person's grants.
- The grant form lists a scholar by their address and then their name, since an account can have any name. Typing a whole address offers only its owner, and Enter picks them. After anything else, the curator has to choose from the list.
- A grant form takes in a leaf that's added at the end. A new numbering outdates it, and it then shows the volume as it last did, until "Look again" is pressed or the screen is opened afresh. "Look again" says where the chosen pages have gone, and clears only the range.
- An accepted grant clears the form's scholar, range and last day, and its confirmation gives that day or says that there's none. A refused grant clears nothing.

### Rearranging
- An order's moves, turns and strays are saved as one numbering, which needs a reason. It's refused if it has just the leaves that the volume has, in the same places and the same way round. So one that only adds a stray at the end is accepted, and makes a new numbering, which "Add a leaf at the end" doesn't.
- An unsaved order isn't stored, so the curator is asked before they leave its screen. It's refused, and has to be begun again, if a colleague rearranges the volume, adds a leaf at the end, or transcribes or grants one that the order leaves out. After such a grant, a warning takes the place of the preview.
- A leaf can be taken out while it's blank and has never been granted.
- "Turn over" takes one leaf or a run, in the unsaved order's numbers, and refuses a run that's backward or outside the volume. Each leaf's row has a button that turns it alone, except an unsaved stray's: a stray goes with its run, but never counts as turned.
- An unsaved order marks and counts as "Turned over" just the leaves that it turns, including any that it turns back. A turned leaf stays turned when it's moved, and in later numberings, until it's turned again.
- Except in "Granted as" and the old numberings, r, v, front and back mean the sides as they now lie. That includes new grants, the next and previous page, and the order of search results.
- A link, an open page and a search result stay with the physical page. So does text that's being typed, or is restored after a reload.

### Typing
- A line or a page with only spaces, of any kind, and unseen characters is blank, on every screen. A leaf that's blank on both sides isn't transcribed, and saving it so empties it.
- A leaf's unsaved typing is kept in that browser, and comes back when the leaf is next opened. Signing out asks first if there's any, on whichever leaf or tab. It's erased unasked if another account signs in there, and may be once the session has ended, as it does after 30 days.
- If a leaf is turned while it's open for typing, the screen says so and relabels the boxes, which stay where they are. When it's next opened, the front comes first.
- Unsaved text from another tab is quoted under the label that it was typed under, which a turn can outdate. The screen says so, and "Continue here" puts it on its own side.

### Reading
- If a link names a page that's closed to a scholar or isn't in the volume, or the open page's grant ends, the desk stays for as long as they may read something in that volume. In the page's place it says that the page isn't open to them, and offers their first page.
- A line runs the way of its first letter outside square brackets, so "[lacuna] في المقالة" runs right to left. Digits and marks aren't letters. A "]" closes the nearest "[" that's open, and a "[" that isn't closed on its line brackets nothing. The page's direction, which places the line numbers, is found in the same way. With no such letter, the browser decides.
- An excerpt runs the way of the line where its match begins, or the page's if that line has none. A typing box runs the way of its lines, even while they're being typed, if all that have a direction agree, and is otherwise left to the browser.
- A page's opening words are its first line that isn't blank, cut to 48 columns. They run the way of the whole line, even if the cut falls inside a [note]. A leaf's are its front's, or its back's if that's blank, as it lies now or will in an unsaved order.

### The table of numbers
- It has one row for each leaf, and follows corrections and renumberings while it's open. A leaf that's in both numberings and lies differently is marked "Turned over", with both pairs, as in 4r → 6v and 4v → 6r.
- A row has its leaf's opening words, whichever old numbering is chosen, from just the sides that the reader may read. With no words, it says "Blank" if they may read both sides, and "Front is blank" or "Back is blank" if only one. It says neither for a leaf that's wholly closed to them, or has been taken out.
- A scholar can see the whole table, with the reason for each renumbering. So a reason shouldn't quote a restricted page.
- It never scrolls sideways, down to 320 px. Words may be cut short to fit, but numbers and pairs aren't.

### Searching
- On the page and in what's typed, a search ignores case in every alphabet, accents, Coptic strokes, Syriac vowels and other points, Arabic vowel and pause marks (including a Qur'an's), tatweels, unseen characters, ۝, ۞ and square brackets, though not what's inside them. So المناظر finds الم[نا]ظر. It takes a line break, or the spaces around what's ignored, as one space. Typing only what's ignored finds nothing, or is refused.
- It takes ة and ه as one letter, the lunate sigma (ϲ, Ϲ) for σ, and Arabic presentation forms and ligatures, including ﷽, for their ordinary letters.
- It takes up to 100 characters, counting those that it ignores. When it finds nothing, it says that a word that's split over two lines isn't found.
- It lists each page once, with an excerpt in the page's own spelling, which marks the whole of a ligature if part of it matches. The results are renumbered, and lose any page that's closed, but take in new grants and corrections only at the next search.
