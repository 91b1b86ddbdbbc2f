# Reviews

## 2027-01-08, of d408c18
I found two bugs, both in how text is shown. I found no way to read a closed page, move a grant off its pages, grant from an outdated form or lose a transcription.

### Bugs
Each starts with ten leaves whose pages read A1 (1r), A2 (1v) and so on. Sara has 3r–9v, and a stray has then been put after leaf 5.

1. **A blank line that has a no-break space takes away a leaf's opening words.** Text that's pasted from a word processor or a web page can have such lines.
   - Input: give 4r a line that has only U+00A0, and then the line "On light". Give 5r only U+00A0.
   - Right answer: leaf 4 reads "On light" and leaf 5 reads E2. NOTES.md says that opening words are the first line that isn't blank, and come from the back if the front is blank. The app itself counts such a page as blank, since the scholar's page says "Nothing has been transcribed on this page."
   - What it did: both rows have no words and don't say "Blank", at Sara's desk, under Numberings and on the Rearrange screen. Under Leaves both fronts are empty, and so is 4r in the grant form. The tables do the same for a first line that has only U+FEFF, or only a right-to-left mark (U+200F).
2. **A search's excerpt puts Arabic out of order when it begins with a [note].**
   - Input: give 8r "[lacuna] قال الحسن [sic] في المقالة الأولى". Sara searches for الحسن.
   - Right answer: the excerpt reads in the order of the line that it quotes, which runs right to left with "[lacuna]" at the right, as it does on the page and in the table on the same screen. No written rule gives an excerpt's direction, but one that reorders the words misquotes the page.
   - What it did: the excerpt runs left to right. Read from the right, it has the second phrase, "[sic]", the first phrase, and then "[lacuna]".

### For the owner to decide
I saw each of these. README.md or NOTES.md allows it, or is silent.
- The curator's box for typing also draws the line of bug 2 left to right, with its phrases swapped. A curator might "correct" a line that was right.
- A search misses a word that has an editor's brackets inside it (المناظر on a page with الم[نا]ظر), and ligatures as a PDF may give them (لا for ﻻ, الله for ﷲ). Nothing warns of those, though a search that finds nothing does warn of split words.
- Words that a curator removes from a page stay in the results of a scholar's last search, beside the corrected page.
- A scholar is sent each renumbering's reason, even one that quotes a closed page.
- If a colleague adds a leaf at the end, an unsaved order can't be saved, however long it took to make.
- An admin can disable the first admin, who is signed out at once.
- "MS 1" is taken for a new shelfmark if it's typed with two spaces, a no-break space or a direction mark, so two volumes can seem to share one.
- NOTES.md says that an order is refused "if it leaves every page where it was". One that only adds a stray at the end is accepted, and makes a new numbering, which outdates open grant forms. "Add a leaf at the end" doesn't.

### What I tried
All of it was on the built server, by direct calls and in Chromium.
- **Strangers:** a visitor and a scholar calling the curators' routes, a curator inviting an admin's address or a member's, and extreme leaf ids. The length of a closed side made no clear difference to how long its open side took to send.
- **Granting:** Arabic digits, half-typed scholars, numbers and dates, a double click, a slow network, Back from one volume's form to another's, and a grant sent offline while the volume was renumbered. In 30 races with a turn, each grant got the pages that were meant or was refused.
- **Typing and rearranging:** two curators on one leaf, a leaf taken out while it was typed, leading blank lines, 20,000 four-byte characters on each side, an empty order, and an unsaved order through a killed server and an ended session.
- **Reading:** turning pages through turned leaves and past a stray, 13 numberings, a grant revoked and another given at an open desk, and about 50 spellings in a search.
- **The largest volume:** 2,000 full leaves, shuffled and turned. Scrolled and sorted at 320 px, each row that I sampled had its own leaf's words. A search of 2,999 pages took 2 to 4 s, and four at once didn't hold up a curator. With 200 numberings and 100 grants the desk opened in 3 s, from a reply of 2.9 MB before gzip, which was the same after a kill and a restart.

I didn't try a grant's expiry at midnight, a real mail relay, or a tab left open over an upgrade.

## 2027-01-08, a second review, of 6273f67
The code is the same as in the review above, so its two bugs stand. I looked where it didn't, and found one more, a small one in search. I too found no way to read a closed page, move a grant off its pages or grant from an outdated form.

### Bug
1. **A character that can't be seen makes a search deny a phrase that's on the page.** Pasted Arabic can have such characters, and neither the curator nor the scholar can tell that one is there.
   - Input: Sara has 3r–9v. Give 3r the line "قال", followed by a space and a right-to-left mark (U+200F), and then the line "الحسن بن الهيثم". Sara searches for "قال الحسن".
   - Right answer: 3r. NOTES.md says that a search takes a line break for a space, and the page shows just those words. The search does find them without the mark, or with the mark and no space before it.
   - What it did: it said that the phrase "is on none of your pages", under the open page that shows it. Its hint about a word that's split over two lines doesn't apply.
   - It does the same with U+200E, U+061C, U+202B, U+202C, U+2067 or U+2069 as the mark, and if the second line begins with the mark and a space. A zero-width space, non-joiner or joiner (U+200B to U+200D) just after "قال" hides the phrase even within one line. A search for "الحسن" with U+200B after it finds nothing on a page that has the plain word.

### For the owner to decide
I saw each of these. README.md or NOTES.md allows it, or is silent.
- "Next leaf" and "All leaves" leave unsaved typing without asking, and Leaves doesn't mark that leaf. The text is kept in that browser, but a curator only learns that it wasn't saved by opening the leaf there again.
- That unsaved text stays in the browser's storage after "Sign out". A scholar who then signed in there wasn't shown it, but could read it with the browser's tools, though the page was closed to her. That matters if curators and scholars share a computer.
- "Make curator" and "Make admin" share a menu with "Disable", and don't ask first. One click on "Make admin" let a scholar read a closed page at once. Revoking one grant does ask.
- Saving over a transcription, even with two empty boxes, doesn't ask, and no screen has the earlier text.
- If the mail relay refuses an invitation's address, only the server's log says so, and People still lists the person as invited. Disabling and then enabling someone who is invited also ends their link.
- An open Rearrange screen doesn't take in transcriptions. A leaf that a colleague has just filled still says "Blank" and can be taken out, and the order is only refused when it's saved.
- A search misses a phrase that has a verse's end (۝), a ۞ or a lone tatweel between its words, though it passes over pause marks.

### What I tried
All of it was on the built server, by direct calls and in Chromium, except midnight, which was in a scene.
- **Midnight in Cairo:** with two overlapping grants, an open desk, its search results and table, the shelf and the register each lost just the ended pages. A desk that was offline closed once it was back. Dates read the same in four other zones and languages.
- **Mail:** a small SMTP relay on loopback, which was down over a restart and refused one address among good ones. Also a second invitation, its old link, and ADMIN_EMAIL set to a scholar's, a curator's and an invited address.
- **An upgrade:** five tabs left open from ef5e6e2. A grant, an unsaved order and typing on a turned leaf were each then saved rightly.
- **Outages of 45 s:** a grant, an order and a transcription, with the request or the reply lost, and more clicks or typing meanwhile. Nothing was saved twice, and each screen said what had happened.
- **Stored data:** ten kills during rearranging and typing lost nothing that had been confirmed, and changed none of Sara's pages. A second server on the same folder, and one whose journal was cut short, each refused to start.
- **Screens:** a kept draft against a colleague's save, 20,001 characters through a reload, Back to a grant form after a renumbering, mouse drags of turned leaves and strays, and signing out in another tab.
- **Search:** about 70 pairs of spellings, and 837 letters against their decomposed forms. A few rare Greek letters and some in the scripts of India and its neighbours didn't match.
- **Size:** 4,000 full pages of vowelled Arabic, Greek or Arabic presentation forms took 2 to 8 s to search. With 201 scholars on 2,000 leaves, each turn or keystroke on Rearrange took about 0.4 s. A shelf of 400 volumes took 0.2 s.

I didn't try a relay with TLS or a login, a backup and its restore, or any browser but Chromium.
