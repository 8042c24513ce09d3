# The Finest Nose

A smelling contest for fragrance chemists. A steward sets up a ladder of dilutions and prepares sets of three coded vials, with their own codes or from a printed sheet of random ones. Each chemist takes a set and picks the odd vial, and may first warm up on one level 1 set that doesn't count. Two right answers in a row lead to a fainter level, and a miss leads back. A run ends after a set number of misses, but one above level 1 is spared if it would leave the chemist with no place. The app charts each path, and ranks the chemists by the faintest level that they've passed twice. The bench points a steward to a set that may be bad, and striking it gives back the misses that it cost. NOTES.md has the rules in full.

## Starting it
It's written in Stet, and `stet run --watch` and the tests need Node 22.15 or later.

    ADMIN_EMAIL=you@example.com ADMIN_PASSWORD=a-long-password stet run --watch

Open http://127.0.0.1:8081, sign in, and invite your chemists from People. Until mail is set up, each invitation's link is printed in the terminal. Then create a contest, plan its sets, mark them as poured, and open it. The server also starts with no settings, but nobody can sign in until it has an admin. Admins can demote or disable each other.

To check a change, run `stet prove --thorough` and `stet test --thorough --scripts`.

## What's proved
An answer here is one that counts, unless a warm-up is named.

For every change that the server can make (src/rules.stet, src/invariants.stet, src/histories.stet and src/miss_counts.stet):
- A chemist is only given a ready set at their level that they haven't answered, even as a warm-up. They keep it until they answer it or it's retired, and a retired set stays retired.
- A set's count goes up just when a chemist is given it. From then on its codes, level and odd vial are fixed, so no set changes under someone who holds it or has answered it, even as a warm-up.
- A set's odd vial, and every choice that's made in it, is one of its three codes.
- A chemist answers a set only once, and that answer is never changed or removed.
- They answer only the set that they were given, at their own level, while the contest is open and their run isn't over.
- An answer is right exactly when it names the recorded odd vial. Only a chemist's own answer moves them, and never by more than one level.
- A chemist's answers have the turns 1, 2, 3 and so on. Replayed in that order, with one miss given back along the way for each unspared miss in a struck set, they give each answer's level and outcome, whether it was spared, and the chemist's saved level, misses and score.
- A chemist's count of misses is exactly their misses that were neither spared nor made in a set that's now struck.
- Taking or answering a warm-up never changes a chemist's level, right answers in a row, misses or score, and adds nothing to their answers, which are all that the paths, the bench's counts and a strike go by.
- A chemist answers at most one warm-up in a contest, and only before their first answer that counts. It's the set that they were given as a warm-up, while that's ready and the contest is open, and they never answer that set again. A set that they hold never changes from one kind to the other.
- Only an open contest's stewards strike its sets, and only ones that have been handed out. A struck set is retired, and keeps its first reason and steward.
- A strike changes no answer, and nobody's level, right answers in a row, passes or score. It only lowers counts of misses, so it ends no run.
- A steward can't take or answer a set, and nobody both stewards a contest and competes in it, however their role changes.
- Every contest that opens has the ending that spares misses, and one that has opened keeps its ending.
- Only an admin invites, invites again or withdraws anyone, or sets someone else's name, and the route for joining uninvited adds nobody.
- No renaming or invitation gives an account a new name that counts as the same as another's. Which names count as the same, and that a free one is accepted, are only tested.
- Only a contest's stewards change it or prepare its sets. Its dilutions don't change while any set is ready. The whole ladder is fixed once the contest opens, and a closed contest stays closed, with its name, material, briefing and sets as they were.

For any sequence of answers, with any misses given back between them (share/staircase.stet):
- The score is the faintest level that was passed twice, where a pass is two right answers in a row at that level. A score never falls.
- A miss is spared exactly when the contest has that ending, and the miss would end the run, is made above level 1, and comes before any level has been passed twice. Every other miss counts, until it's given back.
- The run is over exactly when its counted misses are at the limit, or it has passed the faintest level twice.
- Where misses are spared, they end a run only once it has a place, or on level 1. Under either ending, a right answer never lowers a level or adds a miss, and ends a run only with the best score there is.

For what the server accepts and replies (src/sets.stet, src/runs.stet, src/paths.stet, src/watching.stet, src/tallies.stet, src/striking.stet, src/standings.stet and src/privacy.stet):
- A set that a steward records is saved with the level, the odd vial and the other two codes that they typed, trimmed and in capitals.
- A chemist who hasn't stewarded an open contest isn't refused a set until their run ends, and is given one if there's any that they could have. Any of its three vials is accepted as their answer.
- A chemist who may take a set is refused a warm-up exactly when they've answered a set of either kind, or hold one that counts. A new set is the kind that they asked for. A warm-up is on level 1, and is marked right exactly when they chose the recorded odd vial.
- The set that they're given is one that the fewest people are holding, of those that they could have. With the same random draw, it's the same set whatever others have answered, and however often each set has been used.
- A chemist is sent the number and codes of the set that they hold, whether it's a warm-up, and how their warm-up was marked. Between sets, they're told to wait just when their run is saved and there's no set that they could have. The stewards are sent every saved run.
- The path that's sent to a chemist or a steward is each of the saved answers once, in turn, marked as struck just if its set is. It replays to the level and score that are sent with it.
- Each count that the bench is sent for a vial is how many saved answers chose it. A set is marked exactly when it isn't struck, and one matching vial's count is at least three and more than half of the set's. That every set and vial is listed is only tested.
- A steward's strike of a set that has been handed out is accepted, before the close, exactly when its two numbers are still those that they were shown. It then gives back just the counted misses in that set, and those numbers are how many it gave back and how many runs it reopened.
- The standings have one line for each run, with its saved score, best first. A place is one more than the number of better scores, going by the level passed twice and then the one passed once. So just those who tie share a place. Those who have passed no level twice have none.
- No reply or refusal from the twelve queries about contests depends on another chemist's choices, path or warm-up, unless the caller stewards that contest and still has the role. Nor does one depend on an odd vial, for the same people, until the contest closes. The same goes for the reply to taking, answering or striking a set, of either kind. What everyone is told of a run is the faintest levels that it has passed once and twice, and whether it's over.

### Where the proofs stop
- They take the store's word that it keeps its rows, and sign-in's word for who is calling. That each account is given the right rank for its role is only tested. They say nothing of a call that panics, which saves nothing, or of how long a reply takes.
- The proof of secrecy covers the calls that are listed in src/privacy.stet, and not what a change goes on to save, apart from the set that's dealt. It doesn't treat a set's count of times handed out as a secret, so keeping that from chemists is only tested.
- What's proved of taking a set and of the bench's counts is proved of `runs.deal` and `watching.stock_of`. The few lines that give them the random draw, the kind of set and the accounts are only tested.
- That the answers replay to the run is proved from an empty server on, and so is that a warm-up is on level 1. Of the rows that another release saved, only the count of misses is checked.

## What's checked as it runs
- Each change is tested against the rules in `State.rules` and `State.invariants`, and isn't saved if it breaks one. A new release tests all of its rows against the invariants before it starts.
- That nobody but an admin signs up by any other route, and that a set's three codes differ, are checked there or by the set's type, and aren't proved.

## What's only tested
- That the other routes keep the secrets too, and that no change copies one to where it can be seen. The tests compare outsiders' replies in two worlds that differ in a first choice, in later choices, in an odd vial, in how a struck set was answered or in whether a chemist warmed up. The outsiders include a steward of another contest, and people whose role has changed either way.
- That a contest which had opened before misses were spared keeps the strict ending, and its results. The tests start on data that the earlier program saved (test/old_data).
- That a contest which was saved before there were warm-ups keeps its results, and offers one to those who haven't started (test/before_warm_ups).
- Everything on the page, including when "Warm up first" is offered, and how the charts and the standings are drawn.
- That a correction is saved as it was typed, and that the bench and the pouring sheet show each set as it's saved.
- A contest's turnout and leaders, and the bench's counts and its list of who is waiting, which leave out anyone who can't compete.
- That each of the least held sets is as likely to be drawn, that a code is used once in a contest, the limit on its sets, and what a contest needs before it opens.
- That the list of struck sets shows each strike as it's saved, and the notice to a chemist who gets a miss back.
- That a steward's other decisions are refused if what they depend on has changed since the steward saw it.
- The random codes, accounts, and what happens in races, lost replies and crashes.

## What a chemist can still infer
- **From the standings.** A new pass means that a rival's last two answers were right, and a run that finishes short of the top ended on a miss. If a level has so few sets that you can tell which they had, and you know the odd vials, a pass tells you what they chose.
- **From a strike.** A run that reopens goes back to "Still going", which shows others that its chemist missed in a struck set.
- **From your set.** You're steered away from the sets that others are holding, so yours is a hint of which those are, and so of whether a rival is on your level. It says nothing of the ones that they've answered.
- **From your mark.** A right answer tells you the odd vial, and a miss rules out one of the three.

## What it can't stop
The rules are about accounts. The app can't stop chemists from talking at the bench. Admins have to be trusted, since one can invite a second address of their own, and compete with it. Look-alike names aren't caught, such as "Ann" with a Cyrillic А, "Émile" beside "émile", or a doubled space in the middle. Any steward who hasn't competed in a contest may join its stewards, and then sees all of it.

"Check this set" can be wrong either way. Three chemists may pick the same wrong vial of a good set by chance, and a bad set goes unmarked if few have had it or their guesses are spread out, as when its odd vial has faded.

A warm-up uses up one of level 1's sets for its chemist, so where there are few, they may have to wait for another sooner.

A strike gives back misses and nothing else. A level that was lost to a bad set isn't restored, and nor is a right answer in a row that its miss broke off. A pass that was earned in it stands. Nothing can be struck once the contest has closed.

## Reading the code
Start with share/staircase.stet, and then src/state.stet, src/rules.stet and src/access.stet. Most other files in src/ export what the screens in site/src/ call. histories.stet, miss_counts.stet, paths.stet, strike_effects.stet and the two on privacy have only proofs.

The page uses Stet's look, data_table, dialog, toasts, tabs, menus, tooltips, avatar and icons. The path chart and the vials are drawn here, since Stet has no part for charts. We left out combobox, since no list of choices is longer than twelve, and shortcuts, since the vials are radio buttons that already take the arrow keys and Enter.

## Putting it online
Stet's pages are experimental, and `stet doc KNOWN.pages` lists their known bugs.

For a hosting service, run `stet release --verify --target x86_64-linux-gnu` and then `stet deploy docker`, which adds a Dockerfile and out/backup. Ship everything in out/, and give it these settings. `stet doc DEPLOY BACKUPS` has the rest.
- HOST=0.0.0.0 serves other machines, and PORT is 8080 by default. HOSTS lists the names that people call it by, separated by commas, such as notes.example.com or a router's nas.lan or nas.fritz.box. The server refuses any other, apart from an address or a local name such as localhost.
- STET_BEHIND_PROXY=https says that a proxy in front of it handles TLS. With no proxy, as on a local network, set it to `none`. Passwords and cookies then travel unencrypted.
- DATA is the folder that it saves in, which has to be on a disk that lasts. After the first start, set DATA_THERE=1, so that it won't start empty if that disk is missing. Back it up with `out/backup --from FOLDER --to NEW_FOLDER`, and never with cp.
- ADMIN_EMAIL and ADMIN_PASSWORD add an admin. Use an address that's yours, since its mail can reset the password. If no admin can sign in, a new address adds another.
- SMTP is the mail relay's HOST:PORT, and SMTP_LOGIN is user:password@HOST if it needs a login. MAIL_FROM is the sender's address, and SITE_URL is where a mail's links lead.
