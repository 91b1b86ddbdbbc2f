# Access Leaf by Leaf

A manuscript reading room, where a scholar's permission stays with the same physical leaves however the volume is reordered.

Curators transcribe the front and back of each leaf, and grant ranges such as 3v–9r. They can move leaves, turn them over or insert a stray, and see what that does to everyone's ranges before they save. Scholars read and search their pages, beside their ranges in today's numbers (now 3v–5v, 7r–10r) and a table of old and new ones, which has the opening words of their leaves. Transcriptions can be in any script, including Arabic. The app's own words are in English.

    ADMIN_EMAIL=you@example.com ADMIN_PASSWORD=a-long-password stet run --watch

Then open http://127.0.0.1:8081 and sign in. Add a volume, and invite curators and scholars under People. Nobody can join without an invitation. `stet run` prints the mail that it would send. It needs Node 22.15 or later, and the tests need Chromium too. Any admin can demote or disable another.

## How it works
A grant is saved as a list of physical pages, and numbers are only worked out to be shown. A page's saved side is the one that it had when its leaf joined the volume, and each numbering lists the leaves that lie the other way round. So turning a leaf touches no grant, transcription or link. Start with [share/foliation.stet](share/foliation.stet), which works out numbers and sides from pages. [src/state.stet](src/state.stet) has the data and its rules, and [src/access.stet](src/access.stet) says who may read what. The screens are in site/src/, and [NOTES.md](NOTES.md) has the rules in words.

On a scholar's open page, a line's direction is that of its first letter outside square brackets, so "[lacuna] في المقالة" runs right to left. The page's direction, which places the line numbers, is found in the same way. A "[" that isn't closed on its line brackets nothing. A line or a page with no such letter is left to the browser, which goes by its first letter, even in brackets. Opening words run the way of their line on every screen. An excerpt runs the way of the line where its match begins, or the page's if that line has none. The saved text doesn't change.

A typing box can only be given one direction. It has that of its lines, even while they're being typed, if all that have one agree. Any other box is left to the browser, so on a page that mixes directions, an Arabic line that begins with a Latin [note] still runs left to right in its box.

A search ignores square brackets, but what's inside them still counts. So المناظر finds الم[نا]ظر, while a [note] interrupts a phrase, as a verse's number does. The signs for blessings that Unicode added in 2025 (U+FBC3 to U+FBD2, U+FD90, U+FD91 and U+FDC8 to U+FDCE) only match themselves.

## What's proved
`stet prove --thorough` proves these, taking Stet's store, sign-in and page runtime on trust. They're about what's saved, sent and worked out. What a screen then draws is only tested.

A *page* is one side of a physical leaf, and a *numbering* is one order of a volume's leaves. A scholar has a *shelf* of volumes, and reads each at a *desk*. The curators' *register* lists a volume's grants.

**Of every change, including any route that's added later**
- Reordering, inserting or turning leaves gives nobody a page and takes none away, and changes no transcription.
- No leaf is in a volume twice, and one that's transcribed or has ever been granted never leaves it.
- A grant has exactly the pages of its range, in the numbering that was current. After that it can only be revoked.
- A page's number or side only changes in a new numbering, and the old numbering is kept unaltered.
- Only curators and admins change volumes, transcriptions and grants.

**Of what curators do**
- A grant is accepted exactly when it names the current numbering, a range inside the volume, a scholar whose account is open, and no day that has passed. That scholar gains those pages until that day, and nobody gains or loses any other.
- Revoking ends the grant that was named, and no other. Withdrawing an invitation ends nobody else's.
- A rearrangement is accepted exactly when it was begun from the volume as it is, changes something, and has 1 to 2,000 leaves, with none repeated or unknown. It must also keep each leaf that's transcribed or has ever been granted.
- The order that's saved is the one that was sent, and each leaf lies as it did unless that order turns it. A stray comes in blank, unturned and in nobody's grant.
- Turning a run of leaves puts its pages in exactly the reverse order and moves no other page, and turning it again restores them. It's refused only if the run is backward or outside the volume.
- Transcribing saves each physical side as it was typed, unless both are blank, and changes no other leaf. Here and above, a leaf is transcribed if a side isn't blank. Telling which characters are blank is only tested.

**Of what scholars read**
- A scholar can open a page exactly when a grant in force gives it to them, and the text that's sent is that page's own. While they may read something in a volume, asking for a closed page of it gets an empty reply, and not a refusal.
- A search lists just those of their pages that match, in reading order as the leaves now lie, each with an excerpt of its own text. Matching the words and cutting the excerpt are only tested.
- The shelf, the desk, an open page and a search give the same reply or refusal whatever is written on the pages that are closed to the scholar ([src/privacy.stet](src/privacy.stet)). That says nothing of how long a reply takes.

**Of the ranges that are shown**
- The ranges that are sent for the shelf, the desk and the register cover exactly the pages that the scholar may read, in the current numbering, and no page goes by two numbers. Ranges are worked out in order, and any that touch are joined.
- Each grant is sent with ranges that cover exactly its pages, and with its own last day and the range that it was granted as.
- The shelf has every volume in which the scholar may read something. The register has every grant in its volume, and the desk has just the scholar's own.
- The preview of a rearrangement works out the ranges that each scholar will have once it's saved. It gives none if the order would lose one of their pages.
- The table of old and new numbers is sent all of its volume's numberings, and no other's. For any two of them, it works out each leaf's right number in both, and which side each old front and back has become.

**Of the opening words in that table**
- Once a volume has been renumbered, a curator is sent words for each leaf that's in it, and for no other. They're from that leaf's own front as it now lies, or from its back if no words are found on the front.
- A scholar is sent them by the same rule, from just the sides that they may read, and none for a leaf that's closed on both.
- That proves which page the words come from, and not that a page with writing gives any. Telling whether a line or a side is blank, choosing the line, shortening it and finding its direction are only tested.

**Of the grant form**
- The form has one way to grant, which sends the chosen range with the numbering that the form holds. A colleague's renumbering doesn't change that numbering. "Look again" does, and clears the range. That nothing else resets the form, and that the scholar and the last day are the ones on the screen, is only tested.
- "Look again" works out where the chosen pages have gone, and gives exactly those that are still in the volume.
- Each entry in the list of scholars begins with their own address, whatever their name is. Typing a scholar's whole address offers only them.

**Of roles**
- A screen only makes the call that sets a role after a question has been answered yes. What the question says, that the call for lowering a role never raises one, and that a second invitation asks too, are only tested.

## What's only checked or tested
- **Checked at run time.** When a new release starts, it checks the saved volumes for a leaf that's repeated, or in use and missing, and doesn't start if it finds one. Each change is checked for giving a volume another's shelfmark, and for a scholar setting someone else's name.
- **Checked by the compiler.** Only an invitation from a curator or an admin, and the admin in the settings, can add an account. That goes by a list in src/main.stet of Stet's ways to add one. Only the views listed in site/src/app.stet can change screens without a link. That a curator is asked before leaving an unsaved order or unsaved typing is tested.
- **No proof says what a screen draws,** or which values it hands to a proved function. So it's only tested that the grant form shows the numbering that it holds and starts afresh only when asked, that the order which is sent is the one that was previewed, that each box for typing is tied to its own side, and that ranges, labels, opening words and the table of numbers are drawn rightly.
- **The proofs leave out a call that panics,** so "accepted" means that nothing refuses it. A search through generated requests tests for panics.
- Working out today's date in Cairo is only tested. So is that withdrawing an invitation ends that person's own grants.
- That no other route gives away a closed page, and that nothing gives away another scholar's grants, is tested by comparing replies with the secret and without it.
- A search is tested with every capital letter in Unicode, with its combining accents, Coptic strokes, Arabic marks and Syriac points, and with the letters that have several forms, such as ة and ϲ. It's also tested with every unseen character and every Arabic presentation form that Unicode spells out, and against a model on random pasted text.
- Unsaved typing is tested against a model, through random typing, saves, reloads, links and sign-outs: the curator is asked exactly when something is unsaved, and a sign-out leaves none of it in the browser's storage.
- Every space and unseen character is tested to be blank. Shelfmarks are tested against a model, with random pasted spellings.
- The grant form is tested against a model, through random entries, renumberings and presses: each grant is what the form showed, and just the right fields are cleared.
- The directions of lines, pages, excerpts and typing boxes are tested against a model, on random mixes of scripts and brackets.
- Both tables of numbers are tested against a model, through random shuffles, turns, strays, grants of single sides and sorts: each row has its own leaf's words. At 2,000 leaves and 320 px, a test checks that no number or pair is cut off, nothing scrolls sideways and no row is taller than a turned leaf's was before it had words.
- Scenes test a stranger who poses as a scholar, outdated forms, leaves that are added while a form is open, curators who act at once, a leaf that's turned while it's read or typed, a closed page at the desk, a lost reply and a restart. Scripts run the largest volume through the built server, and data that was saved before leaves could be turned, or while unseen characters still counted.

`stet test --thorough --scripts` runs all of those.

## Stet's parts
The page uses the look, data_table, sortable, dialog, toasts, menus, combobox, shortcuts, avatar and icons. It leaves out tabs, since a volume's have to be links for a screen to ask before unsaved work is left; panes, since the columns have to stack on a phone; tree_view, since leaves have no branches; diff_view, since a renumbering is read as a table; undo, since an unsaved order can be discarded; and tooltips, since hints are written on the screen.

## Putting it online
Stet's pages are experimental, and `stet doc KNOWN.pages` lists their known bugs.

For a hosting service, run `stet release --verify --target x86_64-linux-gnu` and then `stet deploy docker`, which adds a Dockerfile and out/backup. Ship everything in out/, and give it these settings. `stet doc DEPLOY BACKUPS` has the rest. A release from before leaves could be turned refuses data that has a turned leaf, so back up before you upgrade.
- HOST=0.0.0.0 serves other machines, and PORT is 8080 by default. HOSTS lists the names that people call it by, separated by commas, such as notes.example.com or a router's nas.lan or nas.fritz.box. The server refuses any other, apart from an address or a local name such as localhost.
- STET_BEHIND_PROXY=https says that a proxy in front of it handles TLS. With no proxy, as on a local network, set it to `none`. Passwords and cookies then travel unencrypted.
- DATA is the folder that it saves in, which has to be on a disk that lasts. After the first start, set DATA_THERE=1, so that it won't start empty if that disk is missing. Back it up with `out/backup --from FOLDER --to NEW_FOLDER`, and never with cp.
- ADMIN_EMAIL and ADMIN_PASSWORD add an admin. Use an address that's yours, since its mail can reset the password. If no admin can sign in, a new address adds another.
- SMTP is the mail relay's HOST:PORT, and SMTP_LOGIN is user:password@HOST if it needs a login. MAIL_FROM is the sender's address, and SITE_URL is where a mail's links lead.
