# The Finest Nose

The Finest Nose is a web app for running a smelling contest among fragrance chemists. Each chemist sniffs three vials, picks the odd one, and moves on to fainter dilutions as they succeed. The app charts everyone's path and ranks them.

**Chemists** compete. **Stewards** prepare the vials and run the contest, so they can't compete. An **admin** is a steward who also invites people, which is the only way to get an account.

## How a contest works
A contest has several **levels** of dilution, and level 1 is the strongest. A **set** is three vials with codes on them. The odd vial has the contest's material at one level's dilution, and the other two have only solvent. A set is **planned** while it's only codes on a sheet, and is **ready** to hand out once it has been poured. A steward can **retire** it, so that nobody else is given it.

A chemist's attempt at a contest is their **run**, and its answers in order are their **path**. They start on level 1, and are given one set after another. Two right answers in a row **pass** a level, and lead to the next fainter one. A wrong answer is a **miss**, and leads one level back. Their **score** is the faintest level that they've passed twice, and they have no place in the standings until they have a score.

A run ends when it reaches the contest's limit on misses, or when the faintest level has been passed twice. Three kinds of miss don't count toward that limit.
- A miss is **spared** if it would end the run of a chemist who is above level 1 and has no score yet. It still moves them back.
- A miss is given back if its set is **struck**, which is how a steward retires one that turned out to be bad.
- A miss in a **warm-up** costs nothing. That's one level 1 set that a chemist may try first, and it doesn't count either way.

NOTES.md has the rules in full.

## Try a small contest
You need Stet, and Node 22.15 or later. Start the server from this folder. It saves its data in data/.

    ADMIN_EMAIL=you@example.com ADMIN_PASSWORD=a-long-password stet run

1. **Sign in.** Open http://127.0.0.1:8080, and sign in with that address and password.
2. **Invite a chemist.** On People, enter the name Ann and the email ann@example.com, leave the role as chemist, and press "Invite". No mail is set up, so her link is printed in the terminal.
3. **Create a contest.** On Contests, press "New contest". Enter the name Spring Cup and the material Linalool. Give it 2 levels, a dilution factor of 10, and 2 misses that end a run. Leave level 1 as one part in 100, and press "Create contest".
4. **Prepare the sets.** You're now on the Bench, which is the stewards' screen for sets. Press "Record a set", and enter each row below, pressing "Record set" after each. Then press "Done". For a real contest, "Plan sets" draws random codes instead, and gives you a sheet to pour from.

   | Dilution level | Odd vial | Matching vials |
   |-|-|-|
   | Level 1 (1:100) | 112 | 111 and 113 |
   | Level 1 (1:100) | 122 | 121 and 123 |
   | Level 1 (1:100) | 132 | 131 and 133 |
   | Level 1 (1:100) | 142 | 141 and 143 |
   | Level 2 (1:1,000) | 212 | 211 and 213 |
   | Level 2 (1:1,000) | 222 | 221 and 223 |

5. **Open the contest.** Press "Open contest", and then "Open it".
6. **Become Ann.** Open her link in a private window, and set a password of at least 8 characters. Press "Sign in with it", sign in as ann@example.com, and choose Spring Cup.
7. **Answer five sets.** Each time, press "Take my first set" or "Take my next set", pick a vial, and press "Lock in my answer". The sets come in a random order, but each odd vial's code ends in 2.
   - Get two right. Ann passes level 1, and goes on to level 2.
   - Miss one. She goes back to level 1.
   - Get two more right. She passes level 1 for the second time.
8. **Open Standings,** in either window. Ann is on the podium, and her line reads as follows.

   | Place | Chemist | Passed twice | Passed once | Run |
   |-|-|-|-|-|
   | 1 | Ann | 1 (1:100) | 1 (1:100) | Still going |

In the steward's window, Paths now charts her five answers, and "Close contest" makes the standings final.

## What's proved
The compiler proves the following for every input. An answer here is one that counts, and a contest's stewards are the one who created it and any who have joined them.

**Moving and scoring**
- Passes, misses, sparing, the score and the end of a run work as described above, except that a contest which opened before the program spared misses still spares none. A score never falls, and a right answer never costs anything.
- Only a chemist's own answer moves them, and never by more than one level. Their level, misses and score are what their saved answers lead to.
- A chemist's path shows each of their answers once, in order. The standings have one line for each run, best first, and only those who tie share a place.

**Taking and answering a set**
- A chemist whose run is going on in an open contest can ask for a set, unless they once stewarded it. They get one if any at their level is ready and new to them, and are told to wait only if none is.
- Of those sets, they're given one that the fewest people are holding. They're sent its number and codes, and keep it until they answer it or it's retired.
- They can answer only that set, with any of its three vials, and only once. The answer is right exactly when it names the recorded odd vial, and is never changed or removed.
- They answer at most one warm-up, before any other answer. It's on level 1, is marked in the same way, and never changes their level, misses or score.

**Preparing and striking sets**
- Only a contest's stewards change it, or prepare or strike its sets. Its dilutions are fixed while any set is ready, and its levels, its limit on misses and whether it spares them are fixed once it opens. A closed contest and its sets never change.
- A recorded set is saved with the level and codes that were sent, in capitals. Those are fixed once it has been handed out, and a retired set stays retired.
- The server refuses to correct or retire a ready set if the request says that it was begun on a plan. The page marks planned sets as poured only after a yes, and the server then marks only those that it was sent, if the material and dilutions still match.
- A strike gives back just the counted misses in its set. It changes no answer, level or score, and ends no run. It gives back as many misses, and reopens as many runs, as its steward agreed to.
- The bench's "Times chosen" counts the saved answers, and its "Check this set" mark follows from those counts.

**Accounts and secrets**
- No steward takes or answers a set, and nobody both stewards a contest and competes in it, however their role changes.
- Only an admin invites anyone, withdraws an invitation or changes someone else's name. Nobody disables an invitee, and a request to join uninvited always fails. No renaming or invitation takes a name that another account has.
- Unless you're one of a contest's stewards, the replies to your queries tell you nothing of another chemist's run but their line in the standings. Until the close, they don't depend on any odd vial. The same goes for the replies to taking, answering and striking a set.
- Which set a chemist is given doesn't depend on what others have answered.

The proofs trust Stet's store to keep its rows, and its sign-in to say who is calling. They say nothing of a call that panics, which saves nothing, or of how long a reply takes. Secrecy is proved for each reply by itself. That a run matches its answers, and that a warm-up is on level 1, are proved for a server that started empty, and not for runs that an earlier release saved.

## What's checked as it runs
Every change is checked against all the rules in src/rules.stet and src/invariants.stet, and isn't saved if it breaks one. These are only checked, and aren't proved.
- Nobody but an admin adds an account for themselves, by any route, and a set's three codes differ.
- A set that's answered is still on its chemist's level and isn't struck, and no set is handed out before its contest opens. The proofs rely on these checks, which are made on every call that needs them.
- The rows that an earlier release saved agree with one another, and each run's count of misses matches its answers. A new release checks that before it starts.

## What's only tested
- **The page** is only tested, apart from its asking before sets are marked as poured. That includes the charts, and that a form sends what was on the screen, even on a slow network.
- **A steward's requests** are mostly proved to do no harm, and only tested to be accepted. Tests also cover the limits on codes and sets, what a contest needs to open, that a correction is saved as it was typed, and the other refusals of a decision whose grounds have changed.
- **The other lists and totals** are only tested. Those are the sets and odd vials on the bench and the pouring sheet, who is waiting, a contest's turnout and leaders, its struck sets, and the odd vials in a list of answers.
- **The rest of secrecy** is only tested. The tests check that the other routes keep the secrets, that no change copies one into view, and that chemists can't see how often a set was handed out.
- **The rest of accounts** is only tested, including signing in, roles, disabling, mail, and which names count as the same.
- **Chance and failures** are only tested. That covers the random codes and draws, the few lines that pass a draw and a request for a warm-up to the proved code, races, lost replies, crashes, and starting on data that earlier releases saved.

## Limits
**A chemist can still infer some things.**
- A new pass in the standings shows that a rival's last two answers were right, and a run that finishes short of the top ended on a miss. If a level has very few sets and you know their odd vials, a pass tells you what they chose.
- A run that reopens shows that its chemist missed in a struck set.
- You're steered away from the sets that others hold, so your set hints at whether a rival is on your level.
- A right answer tells you the odd vial, and a miss rules out one of the three.

**The app only knows accounts.** It can't stop chemists from talking at the bench. Admins have to be trusted, since one can invite a second address of their own and compete with it. Any steward who hasn't competed in a contest may join its stewards, and then sees all of it. Names that only look alike aren't caught, such as "Ann" with a Cyrillic А, "Émile" beside "émile", or one with a doubled space. An invitation that couldn't be mailed shows only in the server's log.

**It can't know what's on paper.** A printed pouring sheet goes out of date if someone then changes the material, the dilutions or the planned sets. Marking a level as poured can't be undone, so the steward has to check the question that it asks against their sheet. That question doesn't list the codes or the odd vials, so a later correction shows only on the screen's own sheet.

**A bad set can't be wholly undone.** "Check this set" can mark a good set by chance, and can miss a bad one if few have had it or their guesses are spread out. A strike only gives back misses. It restores no lost level or right answer in a row, and a pass in that set stands. Passing a level again after a struck miss gives a score, and so ends sparing. Nothing can be struck after the close.

**Some results may surprise you.** Closing early can leave a chemist who never missed with no place, since that takes two passes of one level. The final standings follow later changes of name. A warm-up uses up one of level 1's sets for its chemist, which the plan doesn't allow for, so they may have to wait for a set sooner.

## Working on the code
The server is in src/, the page is in site/, and both use share/. Start with share/staircase.stet and src/runs.stet, and then read src/state.stet, src/rules.stet and src/access.stet. AGENTS.md says where a change goes. `stet run --watch` serves the page at http://127.0.0.1:8081 as you edit it. To check a change, run `stet prove --thorough` and then `stet test --thorough --scripts`.

The page uses Stet's look, data_table, dialog, toasts, tabs, menus, tooltips, avatar and icons. We draw the chart and the vials ourselves, since Stet has no part for charts. We left out combobox, since no list of choices is longer than twelve, and shortcuts, since the vials are radio buttons that already take the keyboard.

## Putting it online
Stet's pages are still experimental. For a hosting service, run `stet release --verify --target x86_64-linux-gnu` and then `stet deploy docker`, which adds a Dockerfile and out/backup. Ship everything in out/, and give it these settings.
- HOST=0.0.0.0 serves other machines, and PORT is 8080 by default. HOSTS lists the names that people call it by, separated by commas, such as notes.example.com or a router's nas.lan or nas.fritz.box. The server refuses any other, apart from an address or a local name such as localhost.
- STET_BEHIND_PROXY=https says that a proxy in front of it handles TLS. With no proxy, as on a local network, set it to `none`. Passwords and cookies then travel unencrypted.
- DATA is the folder that it saves in, which has to be on a disk that lasts. After the first start, set DATA_THERE=1, so that it won't start empty if that disk is missing. Back it up with `out/backup --from FOLDER --to NEW_FOLDER`, and never with cp.
- ADMIN_EMAIL and ADMIN_PASSWORD add an admin. Use an address that's yours, since its mail can reset the password. Nobody can sign in until there is one. Admins can demote or disable each other, and if none can sign in, a new address adds another.
- SMTP is the mail relay's HOST:PORT, and SMTP_LOGIN is user:password@HOST if it needs a login. MAIL_FROM is the sender's address, and SITE_URL is where a mail's links lead.
