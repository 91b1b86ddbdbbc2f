# Access Leaf by Leaf

A manuscript reading room, where a scholar's permission stays with the same physical leaves however the volume is reordered.

Curators transcribe the front and back of each leaf, and grant ranges such as 3v–9r. They can move leaves or insert a stray, and see what that does to everyone's ranges before they save. Scholars read and search their pages, beside their ranges in today's numbers (now 3v–5v, 7r–10r) and a table of old and new ones. Transcriptions can be in any script, including Arabic. The app's own words are in English.

    ADMIN_EMAIL=you@example.com ADMIN_PASSWORD=a-long-password stet run --watch

Then open http://127.0.0.1:8081 and sign in. Add a volume, and invite curators and scholars under People. Scholars can also join by themselves. `stet run` prints the mail that it would send. It needs Node 22.15 or later, and the tests need Chromium too. Any admin can demote or disable another.

## How it works
A grant is saved as a list of physical pages, and numbers are only worked out to be shown. Start with [share/foliation.stet](share/foliation.stet), which turns one into the other. [src/state.stet](src/state.stet) has the data and its rules, and [src/access.stet](src/access.stet) says who may read what. The screens are in site/src/, and [NOTES.md](NOTES.md) has the rules in words.

## What's proved
`stet prove --thorough` proves these of the server, taking Stet's store and sign-in on trust.
- Reordering or inserting leaves gives nobody a page and takes none away, and changes no transcription.
- The ranges that are sent for a scholar's open volume cover exactly the pages that they may read. The function that writes ranges puts them in order, and joins any that touch.
- A scholar can open a page exactly when a grant in force gives it to them, and a search lists no other page. That the text which is sent is that page's own is only tested, and so is working out today's date in Cairo.
- A grant that names any numbering but the current one is refused. That the form names the one that the curator was looking at is only tested.
- A grant is saved for the scholar who was named, with exactly the pages of its range. After that it can only be revoked.
- A leaf's number only changes in a new numbering, and the old numbering is kept unaltered.
- Only curators and admins change volumes, transcriptions and grants.

It also proves that the function behind the table of old and new numbers gives every leaf its right number in both. Filtering and drawing that table are only tested.

## What's only checked or tested
- Two rules are checked on every change, and aren't proved: no leaf is in a volume twice, and one that's transcribed or granted never leaves it.
- That no reply gives away a closed page's text, or another scholar's grants, is tested by comparing replies with the secret and without it.
- The screens are tested, with outdated forms, curators who act at once, a lost reply and a restart. A script runs the largest volume through the built server.

`stet test --thorough --scripts` runs all of those.

## Stet's parts
The page uses the look, data_table, sortable, tabs, dialog, toasts, menus, combobox, shortcuts, avatar and icons. It leaves out panes, since the columns have to stack on a phone; tree_view, since leaves have no branches; diff_view, since a renumbering is read as a table; undo, since an unsaved order can be discarded; and tooltips, since hints are written on the screen.

## Putting it online
Stet's pages are experimental, and `stet doc KNOWN.pages` lists their known bugs.

For a hosting service, run `stet release --verify --target x86_64-linux-gnu` and then `stet deploy docker`, which adds a Dockerfile and out/backup. Ship everything in out/, and give it these settings. `stet doc DEPLOY BACKUPS` has the rest.
- HOST=0.0.0.0 serves other machines, and PORT is 8080 by default. HOSTS lists the names that people call it by, separated by commas, such as notes.example.com or a router's nas.lan or nas.fritz.box. The server refuses any other, apart from an address or a local name such as localhost.
- STET_BEHIND_PROXY=https says that a proxy in front of it handles TLS. With no proxy, as on a local network, set it to `none`. Passwords and cookies then travel unencrypted.
- DATA is the folder that it saves in, which has to be on a disk that lasts. After the first start, set DATA_THERE=1, so that it won't start empty if that disk is missing. Back it up with `out/backup --from FOLDER --to NEW_FOLDER`, and never with cp.
- ADMIN_EMAIL and ADMIN_PASSWORD add an admin. Use an address that's yours, since its mail can reset the password. If no admin can sign in, a new address adds another.
- SMTP is the mail relay's HOST:PORT, and SMTP_LOGIN is user:password@HOST if it needs a login. MAIL_FROM is the sender's address, and SITE_URL is where a mail's links lead.
