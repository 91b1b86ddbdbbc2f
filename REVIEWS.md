# Reviews

## 2027-01-08, of d408c18
I found two bugs, both in how text is shown. I found no way to read a closed page, move a grant off its pages, grant from an outdated form or lose a transcription.

### Bugs
Each starts with ten leaves whose pages read A1 (1r), A2 (1v) and so on. Sara has 3r–9v, and a stray has then been put after leaf 5.

1. **A blank line that has a no-break space takes away a leaf's opening words.** Text that's pasted from a word processor or a web page can have such lines.
   - Input: give 4r a line that has only U+00A0, and then the line "On light". Give 5r only U+00A0.
   - Right answer: leaf 4 reads "On light" and leaf 5 reads E2. NOTES.md says that opening words are the first line that isn't blank, and come from the back if the front is blank. The app itself counts such a page as blank, since the scholar's page says "Nothing has been transcribed on this page."
   - What it did: both rows have no words and don't say "Blank", at Sara's desk, under Numberings and on the Rearrange screen. Under Leaves both fronts are empty, and so is 4r in the grant form. The tables do the same for a first line that has only U+FEFF, or only a right-to-left mark (U+200F).
2. **A search's excerpt puts Arabic out of order when it begins with a [note].**
   - Input: give 8r "[lacuna] قال الحسن [sic] في المقالة الأولى". Sara searches for الحسن.
   - Right answer: the excerpt reads in the order of the line that it quotes, which runs right to left with "[lacuna]" at the right, as it does on the page and in the table on the same screen. No written rule gives an excerpt's direction, but one that reorders the words misquotes the page.
   - What it did: the excerpt runs left to right. Read from the right, it has the second phrase, "[sic]", the first phrase, and then "[lacuna]".

### For the owner to decide
I saw each of these. README.md or NOTES.md allows it, or is silent.
- The curator's box for typing also draws the line of bug 2 left to right, with its phrases swapped. A curator might "correct" a line that was right.
- A search misses a word that has an editor's brackets inside it (المناظر on a page with الم[نا]ظر), and ligatures as a PDF may give them (لا for ﻻ, الله for ﷲ). Nothing warns of those, though a search that finds nothing does warn of split words.
- Words that a curator removes from a page stay in the results of a scholar's last search, beside the corrected page.
- A scholar is sent each renumbering's reason, even one that quotes a closed page.
- If a colleague adds a leaf at the end, an unsaved order can't be saved, however long it took to make.
- An admin can disable the first admin, who is signed out at once.
- "MS 1" is taken for a new shelfmark if it's typed with two spaces, a no-break space or a direction mark, so two volumes can seem to share one.
- NOTES.md says that an order is refused "if it leaves every page where it was". One that only adds a stray at the end is accepted, and makes a new numbering, which outdates open grant forms. "Add a leaf at the end" doesn't.

### What I tried
All of it was on the built server, by direct calls and in Chromium.
- **Strangers:** a visitor and a scholar calling the curators' routes, a curator inviting an admin's address or a member's, and extreme leaf ids. The length of a closed side made no clear difference to how long its open side took to send.
- **Granting:** Arabic digits, half-typed scholars, numbers and dates, a double click, a slow network, Back from one volume's form to another's, and a grant sent offline while the volume was renumbered. In 30 races with a turn, each grant got the pages that were meant or was refused.
- **Typing and rearranging:** two curators on one leaf, a leaf taken out while it was typed, leading blank lines, 20,000 four-byte characters on each side, an empty order, and an unsaved order through a killed server and an ended session.
- **Reading:** turning pages through turned leaves and past a stray, 13 numberings, a grant revoked and another given at an open desk, and about 50 spellings in a search.
- **The largest volume:** 2,000 full leaves, shuffled and turned. Scrolled and sorted at 320 px, each row that I sampled had its own leaf's words. A search of 2,999 pages took 2 to 4 s, and four at once didn't hold up a curator. With 200 numberings and 100 grants the desk opened in 3 s, from a reply of 2.9 MB before gzip, which was the same after a kill and a restart.

I didn't try a grant's expiry at midnight, a real mail relay, or a tab left open over an upgrade.
