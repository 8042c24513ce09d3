# The Finest Nose

A smelling contest for fragrance chemists. A steward sets up a ladder of dilutions and prepares sets of three coded vials, with their own codes or from a printed sheet of random ones. Each chemist takes a set and picks the odd vial, and may first warm up on one level 1 set that doesn't count. Two right answers in a row lead to a fainter level, and a miss leads back. A run ends after a set number of misses, but one above level 1 is spared if it would leave the chemist with no place. The app charts each path, and ranks the chemists by the faintest level that they've passed twice. The bench points a steward to a set that may be bad, and striking it gives back the misses that it cost. NOTES.md has the rules in full.

## Starting it
It's written in Stet, and `stet run --watch` and the tests need Node 22.15 or later.

    ADMIN_EMAIL=you@example.com ADMIN_PASSWORD=a-long-password stet run --watch

Open http://127.0.0.1:8081, sign in, and invite your chemists from People. Until mail is set up, each invitation's link is printed in the terminal. Then create a contest, plan its sets, mark them as poured, and open it. The server also starts with no settings, but nobody can sign in until it has an admin. Admins can demote or disable each other.

To check a change, run `stet prove --thorough` and `stet test --thorough --scripts`.

## What's proved
An answer here is one that counts, unless a warm-up is named. A run is one chemist's attempt at a contest. A contest's stewards are the one who created it and any who have joined them.

### Moving and scoring
These hold for any answers, with any misses given back between them (share/staircase.stet).
- A pass is two right answers in a row at one level. It moves a chemist one level fainter, and a miss moves them one back, as far as there are levels.
- The score is the faintest level that was passed twice, and it never falls.
- In a contest that spares misses, one is spared exactly when it would end the run, is made above level 1, and comes before any level has been passed twice. So misses end a run there only once it has a place, or on level 1. Every other miss counts, until it's given back.
- A run is over exactly when its counted misses are at the limit, or it has passed the faintest level twice.
- A right answer never lowers a level or adds a miss, and ends a run only with the best score there is.

### What's saved
These hold for every change that the server can make (src/rules.stet, src/invariants.stet, src/histories.stet and src/miss_counts.stet).
- A chemist is only given a ready set at their level that they haven't answered, even as a warm-up. They keep it until they answer it or it's retired, and a retired set stays retired.
- A set's "Handed out" count goes up just when a chemist is given it, even as a warm-up. From the first time, its codes, level and odd vial are fixed.
- A set's odd vial, and every choice that's made in it, is one of its three codes.
- A chemist answers only the set that they were given, at their own level, while the contest is open and their run isn't over.
- They answer a set only once, and that answer is never changed or removed.
- An answer is right exactly when it names the recorded odd vial. Only a chemist's own answer moves them, and never by more than one level.
- A chemist's level, misses and score are what their answers lead to, taken in order by the rules above. Their count of misses leaves out just those that were spared, or made in a set that's now struck.
- Taking or answering a warm-up never changes a chemist's level, right answers in a row, misses or score. It isn't saved among their answers, so it isn't in their path or in "Times chosen", and a strike gives nothing back for it.
- A chemist answers at most one warm-up in a contest, and only before their first answer that counts. It has to be the set that they were given as a warm-up, while that's ready and the contest is open. A set that they hold never turns into a warm-up, or stops being one.
- Only an open contest's stewards strike its sets, and only ones that have been handed out. A struck set is retired, and keeps its first reason and steward.
- A strike changes no answer, and nobody's level, right answers in a row, passes or score. It only lowers counts of misses, so it ends no run.
- A steward can't take or answer a set, and nobody both stewards a contest and competes in it, however their role changes.
- Only a contest's stewards change it or prepare its sets. Its dilutions don't change while any set is ready, and its levels, dilutions and limit on misses are fixed once it opens.
- A closed contest stays closed, with its name, material, briefing and sets as they were.
- Every contest that opens now spares misses. Once a contest has opened, whether it spares them never changes.
- Only an admin invites anyone, even again, or changes or removes someone else's name, as withdrawing an invitation does. The route for joining uninvited adds nobody.
- Nobody disables an account that's only invited, and only an admin removes one.
- No renaming or invitation gives an account a name that another has. Which names count as the same is only tested.

### What's accepted and sent
These are in src/sets.stet, src/planning.stet, src/runs.stet, src/report_proofs.stet, src/watching.stet, src/tallies.stet, src/striking.stet and src/standings.stet.
- A set that a steward records is saved with the level, the odd vial and the other two codes that they typed, trimmed and in capitals.
- A correction that says it was begun on a planned set is only saved while that set is still planned, and a retiring that says so is never done to a ready one.
- The page only marks a level as poured after its steward has said yes to a question (site/src/app.stet). The server then changes only sets on the sheet that the page sent, and only if the material and the ladder are as that has them.
- While a contest is open and their run isn't over, a chemist may ask for a set, unless they once stewarded that contest. They get one if any at their level is ready and new to them, and may answer with any of its three vials.
- Such a chemist is refused a warm-up exactly when they've answered a set, even a warm-up, or hold one that counts. A new set is a warm-up just if they asked for one. A warm-up is on level 1, and is right exactly when they chose the recorded odd vial.
- Of the sets that a chemist could have, they're given one that the fewest people are holding. Which one doesn't depend on what others have answered, or on how often each set has been used.
- A chemist is sent the number and codes of the set that they hold, whether it's a warm-up, and how their warm-up went. Once they've asked for their first set, they're told to wait just when they need another and there's none that they could have. After the close, they're sent that they didn't take part just if they have no run, and so no line in the standings.
- A path has each of its chemist's answers once, in order, marked as struck just if its set is. It leads to the level and score that are sent with it. A contest's stewards are sent every chemist's path.
- Each figure under "Times chosen" is how many answers chose that vial. "Check this set" is on exactly the sets that aren't struck, where at least three chose the same matching vial and are more than half of its answers. Which vials the bench takes for the matching ones is only tested.
- Before a strike, its steward is told how many misses it will give back and how many runs it will reopen. It's refused if either number has changed. If it goes ahead, it gives back just the counted misses in that set, and both numbers come true.
- The standings have one line for each run, with its score, best first. They go by the level passed twice, and then by the one passed once. A place is one more than the number who did better, so just those who tie share one. Those who have passed no level twice have none.

### What's kept secret
This covers the replies and refusals of the twelve queries about contests, and of taking, answering and striking a set (src/privacy.stet). Nothing is kept from a contest's own stewards, while they have that role.
- Of another chemist's run, these tell only that they've asked for a set, the faintest levels that they've passed once and twice, and whether it's over. They don't otherwise depend on that chemist's choices, path or warm-up.
- Until the contest closes, they don't depend on any odd vial.

Each reply is judged by itself, against what's saved at that moment. A chemist still learns something from how their own answer is marked, and from how the standings change. See "What a chemist can still infer".

### Where the proofs stop
- They mostly say what can't happen, and would hold if a proper request were refused. That a chemist can take and answer a set, and that the standings can be read, are proved. That a steward can record, correct, retire or strike a set, mark a level as poured, or open or close a contest, is only tested, as is taking a name that's free.
- They take the store's word that it keeps its rows, and sign-in's word for who is calling and in what role. Who may change a role or disable an account that's been accepted, and that each account gets the role that was chosen, are only tested.
- They say nothing of a call that panics, which saves nothing, or of how long a reply takes.
- The proof of secrecy doesn't cover what a change goes on to save, apart from which set is given. It doesn't treat "Handed out" as a secret, so keeping that from chemists is only tested.
- A few lines around the proved code are only tested. They make the random draw and say whether a warm-up was asked for, before `runs.deal`, and read the accounts, before `watching.stock_of`.
- That a run is what its answers lead to, and that a warm-up is on level 1, are proved for a server that started empty. In a run that an earlier release saved, only the count of misses is checked against the answers.

## What's checked as it runs
- Each change is tested against the rules in `State.rules` and `State.invariants`, and isn't saved if it breaks one. A new release tests all of its rows against the invariants before it starts.
- That nobody but an admin signs up by any other route, and that a set's three codes differ, are checked there or by the set's type, and aren't proved.

## What's only tested
- That the other routes keep the secrets too, and that no change copies one to where it can be seen. The tests compare outsiders' replies in two worlds that differ in a first choice, in later choices, in an odd vial, in how a struck set was answered or in whether a chemist warmed up. The outsiders include a steward of another contest, and people whose role has changed either way.
- That a contest which had opened before misses were spared still spares none, and keeps its results. The tests start on data that the earlier program saved (test/before_sparing).
- That a contest which was saved before there were warm-ups keeps its results, and offers one to those who haven't started (test/before_warm_ups).
- Everything on the page, including when "Warm up first" is offered, and how the charts and the standings are drawn.
- That "Record a set" sends the level and codes that were on the screen, on a slow network too.
- That the page knows which changes were begun on a plan, and tells their steward when the set has been poured.
- That the question before marking a level names what the page goes on to send, and that a change to a set's codes or odd vial stops the marking.
- That nothing else a steward can do ends an invitation, and that an invitee who was disabled by an earlier release can be enabled or withdrawn (test/disabled_invitee).
- That a correction is saved as it was typed, and that the bench and the pouring sheet list each set as it's saved, with the right vial as its odd one.
- That a list of answers gives each missed set's own odd vial, to its stewards and, after the close, to its chemist.
- A contest's turnout and leaders, and the bench's totals for each level and its list of who is waiting, which leave out anyone who can't compete.
- That each of the least held sets is as likely to be drawn, that a code is used once in a contest, the limit on its sets, and what a contest needs before it opens.
- That the list of struck sets shows each strike as it's saved, and the notice to a chemist who gets a miss back.
- That a steward's other decisions are refused if what they depend on has changed since the steward saw it.
- The random codes, accounts, and what happens in races, lost replies and crashes.

## What a chemist can still infer
- **From the standings.** A new pass means that a rival's last two answers were right, and a run that finishes short of the top ended on a miss. If a level has so few sets that you can tell which they had, and you know the odd vials, a pass tells you what they chose.
- **From a strike.** A run that reopens goes back to "Still going", which shows others that its chemist missed in a struck set.
- **From your set.** You're steered away from the sets that others are holding, so yours is a hint of which those are, and so of whether a rival is on your level. It says nothing of the ones that they've answered.
- **From your mark.** A right answer tells you the odd vial, and a miss rules out one of the three.

## What it can't stop
The rules are about accounts. The app can't stop chemists from talking at the bench. Admins have to be trusted, since one can invite a second address of their own, and compete with it. Look-alike names aren't caught, such as "Ann" with a Cyrillic А, "Émile" beside "émile", or a doubled space in the middle. Any steward who hasn't competed in a contest may join its stewards, and then sees all of it.

The app can't know what's on paper. A printed sheet goes out of date if someone then changes the material, the dilutions or the planned sets. Before a level is marked as poured, its steward is shown the level, material, dilution and set numbers as they are now, and has to check those against the sheet. That question doesn't list the codes or the odd vials, so a correction that was made after the printing only shows on the screen's own sheet. Marking can't be undone.

"Check this set" can be wrong either way. Three chemists may pick the same wrong vial of a good set by chance, and a bad set goes unmarked if few have had it or their guesses are spread out, as when its odd vial has faded.

A warm-up uses up one of level 1's sets for its chemist, so where there are few, they may have to wait for another sooner.

A strike gives back misses and nothing else. A level that was lost to a bad set isn't restored, and nor is a right answer in a row that its miss broke off. A pass that was earned in it stands. Nothing can be struck once the contest has closed. Passing a level again after a miss in a struck set gives a place, and so ends sparing.

Closing early can leave a chemist who never missed with no place, since that takes two passes of one level. The final standings follow later changes of name.

An invitation that couldn't be mailed shows only in the server's log.

## Reading the code
Start with share/staircase.stet, and then src/state.stet, src/rules.stet and src/access.stet. Most other files in src/ export what the screens in site/src/ call. histories.stet, miss_counts.stet, report_proofs.stet, strike_effects.stet and the two on privacy have only proofs.

The page uses Stet's look, data_table, dialog, toasts, tabs, menus, tooltips, avatar and icons. The path chart and the vials are drawn here, since Stet has no part for charts. We left out combobox, since no list of choices is longer than twelve, and shortcuts, since the vials are radio buttons that already take the arrow keys and Enter.

## Putting it online
Stet's pages are experimental, and `stet doc KNOWN.pages` lists their known bugs.

For a hosting service, run `stet release --verify --target x86_64-linux-gnu` and then `stet deploy docker`, which adds a Dockerfile and out/backup. Ship everything in out/, and give it these settings. `stet doc DEPLOY BACKUPS` has the rest.
- HOST=0.0.0.0 serves other machines, and PORT is 8080 by default. HOSTS lists the names that people call it by, separated by commas, such as notes.example.com or a router's nas.lan or nas.fritz.box. The server refuses any other, apart from an address or a local name such as localhost.
- STET_BEHIND_PROXY=https says that a proxy in front of it handles TLS. With no proxy, as on a local network, set it to `none`. Passwords and cookies then travel unencrypted.
- DATA is the folder that it saves in, which has to be on a disk that lasts. After the first start, set DATA_THERE=1, so that it won't start empty if that disk is missing. Back it up with `out/backup --from FOLDER --to NEW_FOLDER`, and never with cp.
- ADMIN_EMAIL and ADMIN_PASSWORD add an admin. Use an address that's yours, since its mail can reset the password. If no admin can sign in, a new address adds another.
- SMTP is the mail relay's HOST:PORT, and SMTP_LOGIN is user:password@HOST if it needs a login. MAIL_FROM is the sender's address, and SITE_URL is where a mail's links lead.
