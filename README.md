# The Finest Nose

A smelling contest for fragrance chemists. A steward sets up a ladder of dilutions and prepares sets of three coded vials, with their own codes or from a printed sheet of random ones. Each chemist takes a set and picks the odd vial. Two right answers in a row lead to a fainter level, and a miss leads back. The app charts each path, and ranks the chemists by the faintest level that they've passed twice. NOTES.md has the rules in full, and the open questions.

## Starting it
It's written in Stet, and `stet run --watch` and the tests need Node 22.15 or later.

    ADMIN_EMAIL=you@example.com ADMIN_PASSWORD=a-long-password stet run --watch

Open http://127.0.0.1:8081, sign in, and invite your chemists from People. Until mail is set up, each invitation's link is printed in the terminal. Then create a contest, plan its sets, mark them as poured, and open it. The server also starts with no settings, but nobody can sign in until it has an admin. Admins can demote or disable each other.

To check a change, run `stet prove --thorough` and `stet test --thorough --scripts`.

## What's proved
For every change that the server can make (src/rules.stet):
- A chemist answers a set only once, and that answer is never changed or removed.
- They answer only the set that they were given, at their own level, while the contest is open and their run isn't over.
- An answer is right exactly when it names the recorded odd vial. Only a chemist's own answer moves them, and never by more than one level.
- A steward can't take or answer a set, and nobody both stewards a contest and competes in it, however their role changes.
- Only a contest's stewards change it or prepare its sets. A set's codes, level and answer are fixed once it's been handed out, the ladder is fixed once the contest opens, and a closed contest stays closed.

For the functions that decide (share/staircase.stet, src/ranking.stet and src/access.stet):
- After any sequence of answers, the score is the faintest level that was passed twice, where a pass is two right answers in a row at that level. A score never falls.
- A fainter score gets a better place. Ties, and gathering and listing the scores, are only tested.
- A chemist who hasn't stewarded an open contest is allowed to go on in it until their run ends. That they're then given a set is only tested.
- The function that reads answers refuses anyone but their chemist and the contest's stewards.

The proofs take the store's word that it keeps its rows.

## What's only tested
- That no reply gives away another chemist's choice, or the odd vial of a set that you've missed or not yet answered before the contest closes. Both are in private rows, and the tests compare an outsider's replies in two worlds that differ only in the secret. The standings do show which levels someone has passed, and so that they got some sets right.
- Everything on the page, including the charts and the standings.
- Which set is handed out, the random codes, accounts, and what happens in races, lost replies and crashes.

The rules are about accounts. The app can't stop chemists from talking at the bench, or a steward from inviting a second address of their own.

## Reading the code
Start with share/staircase.stet, and then src/state.stet, src/rules.stet and src/access.stet. The other files in src/ export what the screens in site/src/ call.

The page uses Stet's look, data_table, dialog, toasts, tabs, menus, tooltips, avatar and icons. The path chart and the vials are drawn here, since Stet has no part for charts. We left out combobox, since no list of choices is longer than twelve, and shortcuts, since the vials are radio buttons that already take the arrow keys and Enter.

## Putting it online
Stet's pages are experimental, and `stet doc KNOWN.pages` lists their known bugs.

For a hosting service, run `stet release --verify --target x86_64-linux-gnu` and then `stet deploy docker`, which adds a Dockerfile and out/backup. Ship everything in out/, and give it these settings. `stet doc DEPLOY BACKUPS` has the rest.
- HOST=0.0.0.0 serves other machines, and PORT is 8080 by default. HOSTS lists the names that people call it by, separated by commas, such as notes.example.com or a router's nas.lan or nas.fritz.box. The server refuses any other, apart from an address or a local name such as localhost.
- STET_BEHIND_PROXY=https says that a proxy in front of it handles TLS. With no proxy, as on a local network, set it to `none`. Passwords and cookies then travel unencrypted.
- DATA is the folder that it saves in, which has to be on a disk that lasts. After the first start, set DATA_THERE=1, so that it won't start empty if that disk is missing. Back it up with `out/backup --from FOLDER --to NEW_FOLDER`, and never with cp.
- ADMIN_EMAIL and ADMIN_PASSWORD add an admin. Use an address that's yours, since its mail can reset the password. If no admin can sign in, a new address adds another.
- SMTP is the mail relay's HOST:PORT, and SMTP_LOGIN is user:password@HOST if it needs a login. MAIL_FROM is the sender's address, and SITE_URL is where a mail's links lead.
