# Access Leaf by Leaf

This is a manuscript reading room, where a scholar's permission stays with the same physical leaves however the volume is reordered.

Curators type in the front and back of each leaf, in any script, and grant scholars ranges of pages. Later they may move leaves, turn them over or insert a stray. Scholars go on reading and searching the same pages, and see their ranges in today's numbers, beside a table that links the old numbers to the new.

## Your first grant
A *page* is one side of a leaf: 3r (recto) is the front of leaf 3, and 3v (verso) is its back. A range includes both of its ends. A *numbering* is one order of a volume's leaves.

You need Stet, and Node 22.15 or later. Start the server from this folder:

    ADMIN_EMAIL=you@example.com ADMIN_PASSWORD=a-long-password stet run

1. Open http://127.0.0.1:8080, and sign in with that address and password. You're an admin, who can do all that a curator can.
2. Press **New volume**. Enter the title "Optics", the shelfmark "MS 1" and 10 leaves, and press **Add the volume**.
3. Choose leaf 6, type "On light" on its front, and press **Save**.
4. Under **People**, press **Invite someone**. Enter "Sara" and sara@example.com, leave her role as scholar, and press **Invite**. The server prints her invitation in the terminal, since it hasn't been set up to send mail.
5. Under **Volumes**, open Optics and then **Access**. Type sara@example.com under Scholar, and press Enter. Click the v of leaf 3 and the r of leaf 9, and press **Grant**. Sara now has 3v–9r.
6. Under **Rearrange**, type 5 under "A stray after", and press **Insert**. The preview shows what Sara's range will become. Give a reason, and press **Save the new order**.
7. Open the invitation's link in a private window, so that you stay signed in. Set a password, and sign in with it as sara@example.com.

Sara sees **3v–5v, 7r–10r**. Those are the same 12 pages, and the stray, which is the new leaf 6, isn't among them. If she opens Optics, she finds "On light" on 7r, and the table shows that leaf 6 has become leaf 7.

## Limits
- A volume has 1 to 2,000 leaves, and a page up to 20,000 characters. The app's own words are in English.
- Saving a transcription replaces the earlier text without asking, even if both boxes are empty, and no screen keeps that text.
- The list of leaves doesn't mark one that has unsaved typing.
- An open Rearrange screen doesn't take in a colleague's transcriptions. A leaf that has just been filled still says "Blank", and an order that takes it out is only refused when it's saved.
- A typing box has one direction. So on a page that mixes directions, an Arabic line that begins with a Latin [note] runs left to right in its box, though scholars see it the right way.
- A search doesn't join a word that's split over two lines, and a [note] or a verse's number interrupts a phrase. The signs for blessings that Unicode added in 2025 only match themselves. A few rare Greek letters, and some in the scripts of India and its neighbours, don't match the same letter typed as a base and a mark.
- Any admin can demote or disable another, even the first.
- If the mail relay refuses an invitation, only the server's log says so, and People still lists the person as invited. Disabling someone who is invited ends their link, so invite them again once they're enabled.
- At 2,000 full leaves, a search takes a second or so. A review found that each change under Rearrange took 0.4 seconds with 200 scholars, and that such a volume took 3 seconds for a scholar to open with 200 numberings and 100 grants.

## What's proved
`stet prove --thorough` proves the following about what's saved, sent and worked out. It takes Stet's store, sign-in and page runtime on trust, and leaves out a call that panics.

- **A permission stays with its pages.** Reordering, inserting or turning leaves gives nobody a page, takes none away and changes no transcription. A grant has exactly the pages that its range named, and can then only be revoked. Old numberings are kept, and a leaf that's transcribed or has ever been granted stays in its volume. Only curators and admins change any of these. All of that covers routes that are added later.
- **An outdated grant is refused.** A grant is accepted exactly when it names the current numbering, a range inside the volume, a scholar whose account is open, and no day that has passed. The form sends the numbering that it holds, which a colleague's renumbering doesn't change. "Look again" does, and clears the range.
- **What a curator sends is what's saved.** That holds for a new order, and for the text of each side unless both are blank. Turning a run of leaves reverses its pages and moves no others. Revoking ends only the grant that was named.
- **Scholars read just their own pages.** They can open a page exactly when a grant in force gives it to them, and a search lists just those of their pages that match. Their list of volumes, an open volume, an open page and a search give the same reply whatever is written on the pages that are closed to them. That says nothing of how long a reply takes.
- **The numbers are right.** The ranges that are sent cover exactly the pages that the scholar may read, in the current numbering, and a preview works out the ranges that they'll have. The table works out each leaf's old and new numbers and sides. Its opening words come from that leaf, and from a side that the reader may read.
- **Setting a role needs a yes.** A screen only makes that call after a question has been answered yes.

## What's only tested
`stet test --thorough --scripts` runs the tests, which need Chromium. They include comparisons with simple models, curators who act at once, a search for panics, the largest volume, data from earlier releases and the example above.

- No proof says what a screen draws, or which values it hands to proved code. That includes whether the grant form shows the numbering that it holds and clears only when it should, and whether the order that's sent is the one that was previewed.
- It's only tested that a curator is asked before losing unsaved work, that a second invitation asks before raising a role, and that the call for lowering a role never raises one.
- The handling of text is only tested: matching a search, cutting an excerpt, choosing opening words, finding a line's direction, and telling what's blank or which shelfmarks are the same.
- Only tests show that today's date in Cairo is worked out rightly, that withdrawing an invitation ends that person's grants, that no other route gives away a closed page, and that none gives away another scholar's grants.

The server checks each change for a repeated shelfmark, or a scholar setting someone else's name. A new release checks the saved volumes for a repeated or missing leaf before it starts. The compiler checks that only an invitation or the settings can add an account, going by a list in src/main.stet of Stet's ways to add one.

No test or review has covered a mail relay with TLS or a login, restoring a backup, or any browser but Chromium.

## Finding your way in the code
A grant is saved as a list of physical pages, and numbers are only worked out to be shown, so a renumbering touches no grant, transcription or link. Start with [share/foliation.stet](share/foliation.stet), which works out those numbers. [src/state.stet](src/state.stet) has the data and its rules, [src/access.stet](src/access.stet) says who may read what, and the screens are in site/src/. [NOTES.md](NOTES.md) has the rest of the rules in words, and [AGENTS.md](AGENTS.md) has advice for programmers.

## Stet's parts
The page uses the look, data_table, sortable, dialog, toasts, menus, combobox, shortcuts, avatar and icons. It leaves out tabs, since a volume's have to be links for a screen to ask before unsaved work is left; panes, since the columns have to stack on a phone; tree_view, since leaves have no branches; diff_view, since a renumbering is read as a table; undo, since an unsaved order can be discarded; and tooltips, since hints are written on the screen.

## Putting it online
Stet's pages are experimental, and `stet doc KNOWN.pages` lists their known bugs.

For a hosting service, run `stet release --verify --target x86_64-linux-gnu` and then `stet deploy docker`, which adds a Dockerfile and out/backup. Ship everything in out/, and give it these settings. `stet doc DEPLOY BACKUPS` has the rest. A release from before leaves could be turned refuses data that has a turned leaf, so back up before you upgrade.
- HOST=0.0.0.0 serves other machines, and PORT is 8080 by default. HOSTS lists the names that people call it by, separated by commas, such as notes.example.com or a router's nas.lan or nas.fritz.box. The server refuses any other, apart from an address or a local name such as localhost.
- STET_BEHIND_PROXY=https says that a proxy in front of it handles TLS. With no proxy, as on a local network, set it to `none`. Passwords and cookies then travel unencrypted.
- DATA is the folder that it saves in, which has to be on a disk that lasts. After the first start, set DATA_THERE=1, so that it won't start empty if that disk is missing. Back it up with `out/backup --from FOLDER --to NEW_FOLDER`, and never with cp.
- ADMIN_EMAIL and ADMIN_PASSWORD add an admin. Use an address that's yours, since its mail can reset the password. If no admin can sign in, a new address adds another.
- SMTP is the mail relay's HOST:PORT, and SMTP_LOGIN is user:password@HOST if it needs a login. MAIL_FROM is the sender's address, and SITE_URL is where a mail's links lead.
