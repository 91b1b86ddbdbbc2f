# Notes

## Open questions
There are none.

## Rules that must always hold
A *page* is one side of one physical leaf. A *numbering* is one order of a volume's leaves, counted from 1.

1. Reordering or inserting leaves never changes which pages a scholar may read, or what's written on them.
2. The ranges that are shown cover exactly those pages, in the current numbering.
3. A grant made from a screen with outdated numbering is refused until the curator looks again.
4. A grant is for exactly the pages that its range named when it was made. It can be revoked, but never altered or erased.
5. A scholar is never sent a word of a page that they may not read, even the other side of one that they may. A search reveals nothing of such a page.
6. Whenever a leaf's number changes, the volume gets a new numbering, and the old one is kept as it was.
7. No leaf is in a volume twice, and one that's transcribed or has ever been granted never leaves it.
8. Only curators change volumes, transcriptions and grants.
9. Nobody gets a new account without an invitation from a curator or an admin, except an admin who is named in the server's settings.
10. A grant has the scholar, the range and the last day that its form showed. After "Look again", nothing is granted until a range is chosen afresh.

| Who | May see | May do |
|-|-|-|
| A visitor | The sign-in form | Sign in, or choose a password by a link that's mailed to an account |
| A scholar | The pages of their grants that are in force, and for those volumes the details, the numberings and their own grants. Once all of those have ended, only the title | Read and search those pages |
| A curator | Every volume, page, grant and account | Catalogue, transcribe, rearrange, grant and revoke. Invite and disable scholars |
| An admin | The same | All that a curator may, and give out roles |

## Other rules
- A front is written "3r" (recto) and a back "3v" (verso). A range includes both of its ends.
- A stray joins no grant. If it's put inside a granted range, that range is shown in two parts.
- Grants may overlap. A scholar reads every page that's in any grant in force, and ranges that touch are shown as one.
- A grant may have a last day, which can't be in the past. It lasts until the end of that day in Cairo.
- Pages are granted only to scholars whose accounts aren't disabled. Withdrawing an invitation revokes that person's grants.
- The register marks a disabled scholar "Disabled". If they have pages in force, it says that those will be open again if they're enabled. Their grants are unchanged, and can still be revoked.
- A request to join is refused, in the same words for any address, and nothing is mailed. Accounts that people once made for themselves stay, with their grants.
- The grant form lists a scholar by their address and then their name, since an account can have any name. Typing a whole address offers only its owner, and Enter picks them. After anything else, the curator has to choose from the list.
- No two volumes have the same shelfmark, ignoring case. A volume is never deleted.
- A volume has 1 to 2,000 leaves, and a page up to 20,000 characters.
- A rearrangement needs a reason, and is refused if the volume's leaves have changed since it was begun.
- An unsaved order isn't stored, so the curator is asked before they leave its screen.
- An unsaved order has to be begun again after a colleague's work that affects it: rearranging the volume, adding a leaf at the end, or transcribing or granting one that the order leaves out.
- If a leaf that an unsaved order leaves out is granted meanwhile, a warning takes the place of the preview.
- A leaf that's added at the end doesn't outdate a grant form, which takes it in. Once a form is outdated, it keeps showing the volume as it last did.
- Only "Look again", or opening the screen afresh, counts as looking again. "Look again" says where the chosen pages have gone.
- An accepted grant clears the form's scholar, range and last day, and its confirmation gives that day or says that there's none. A refused grant clears nothing. "Look again" clears only the range.
- A leaf that was added by mistake can be taken out while it's blank and has never been granted.
- A leaf can't be turned over, so its front is always its front.
- A scholar sees the whole table of numbers, with the reason for each renumbering, for a volume in which they may read something. So a reason shouldn't quote a restricted page.
- A link to a page, and a transcription that's being typed, stay with the physical leaf.
- In finding a line's direction (README.md), brackets may nest: a "]" closes the nearest "[" that's open. Digits and marks aren't letters.
- A search ignores case in every alphabet, accents, Coptic strokes, Syriac vowels and other points, and Arabic vowel and pause marks, including a Qur'an's. It takes ة and ه as one letter, and the lunate sigma (ϲ, Ϲ) for σ. All of that holds on the page and in what's typed, and an excerpt shows the page's own spelling.
- A search takes a line break for a space, and lists each page once. It doesn't join a word that's split over two lines, and says so when it finds nothing.
- A search's results are renumbered, and lose any page that's closed. They take in new grants and corrections only at the next search.
