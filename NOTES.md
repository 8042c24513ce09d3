# Notes

README.md explains the words that are used here.

## Rules that always hold

### Moving and ranking
- Everyone starts on level 1. Two right answers in a row at a level pass it, and nothing else does.
  After a pass or a miss, the count of right answers starts again.
- A pass moves you one level fainter, and a miss moves you one level back, as far as there are levels.
  Only your own answer moves you, and never by more than one level.
- Chemists are ranked by the faintest level that they've passed twice, in two separate passes.
- Your counted misses are exactly those that were neither spared nor made in a set that's now struck.
  Your run is over just while they're at the contest's limit, or once you've passed the faintest level
  twice. A right answer never costs anything.
- A miss is spared if it would end your run, and is made above level 1 before you've passed any level
  twice. It still moves you back, is on your path, and stays spared. A contest that had opened before
  the program spared misses has the strict ending, which spares none.
- The path and the score that are shown are what the saved answers lead to, taken in turn.

### Contests and sets
- Once a contest has opened, its levels, its limit on misses and its ending are fixed. Closing it is
  final, cuts runs short, and fixes its name, material, briefing and sets too.
- A set has three different codes, and its odd vial is one of them. Once it has been handed out, its
  codes, level and odd vial are fixed. A retired set stays retired.
- A poured set keeps its dilution, so the dilutions can only change while no set is ready.
- A set is saved with the level and codes that were on its steward's screen when they pressed, however
  slow the network is. In "Record a set", only they change the level.
- A steward's decision isn't saved if what it rests on changes as they decide. They're told, and may
  press again.
  - Recording a set rests on the contest's ladder.
  - Correcting or retiring a set rests on its level, codes and odd vial. If it was begun on a planned
    set, it also rests on that set not having been poured.
  - Marking a level as poured rests on the material, the ladder and that level's planned sets, with
    their codes and odd vials. Its steward always has to confirm the level, material, dilution and set
    numbers. A change before the press also stops it once, if the sheet was on the screen then. The
    contest's name and briefing never stop it.
  - Opening a contest rests on its name, material, briefing and ladder. Discarding it rests on those,
    and on how many sets it has.
  - Striking a set rests on how many misses it gives back and how many runs it reopens, which the
    steward is shown first.
  - Closing a contest rests on its cutting no more runs short than the steward was told.

### Taking and answering a set
- You're only given a ready set that's new to you, and you keep it until you answer it or it's
  retired.
- Of those that you could have, you're given one that the fewest people are holding, drawn at random.
  Which one never depends on which sets others have answered.
- You answer only the set that you were given, with one of its three codes, at the level that you're
  on, while the contest is open.
- You answer a set only once. An answer is never changed or removed, even if its set was recorded
  wrongly.
- You're marked right exactly when you chose the vial that the steward recorded as odd.

### Warming up
- A warm-up is a level 1 set, and the rules on taking and answering hold for it too. So once you've
  answered it, you're never given that set again.
- You answer at most one warm-up in a contest, and only before your first answer that counts.
- A set is a warm-up just if you were given it as one, and stays what it is while you hold it. So
  asking for any set while you hold a warm-up keeps that, and asking for a warm-up while you hold a set
  that counts is refused.
- A warm-up never changes your level, your right answers in a row, your misses or your score. It isn't
  in your path or your list of answers, or in the bench's "Times chosen" and "Check this set". Striking
  its set gives nothing back for it, not even the warm-up.

### Striking
- A set is only struck while its contest is open, and once it has been handed out. It's then retired,
  and stays struck, with its first reason and steward. Striking it again changes nothing.
- A strike gives back each counted miss in its set, under either ending, and even to a chemist who
  can't compete just now. A run that's no longer over then reopens where it stands, and later misses
  are counted or spared by the new count.
- Striking never moves anyone, changes a score or an answer, or ends a run.

### Who may see and do what
- **Visitors** can only sign in or reset a password.
- **Chemists** see open and closed contests, their standings, and their own path and choices. They
  never see anyone else's path, choices or warm-up. They're told at once whether they were right, but
  which vial they should have chosen only when the contest has closed, and never for a warm-up. They
  see each struck set's number, level, reason and steward, and nothing of who answered it.
- **Stewards** create contests, and disable and enable chemists. They can't compete, and nobody both
  stewards a contest and competes in it, however their role changes.
- **A contest's stewards** are the one who created it and any who have joined them, as any steward
  who hasn't competed in it may do unasked. Only they prepare and strike its sets, open and close it,
  and see its odd vials, everyone's paths and choices, and how each set was answered, even after the
  close. One who is made a chemist loses all of that.
- **Admins** are stewards who also give out roles.
- **Accounts are by invitation,** since someone with a second account could answer a set twice. Only
  an admin invites, invites again or withdraws an invitation, and nobody else can end one. So nobody
  can disable someone who is only invited. An invitee whom an earlier release let someone disable can
  be withdrawn, or enabled and then invited again, since their old link stays dead.
- **A new name** is refused if another account has it, even an invited or disabled one. Spaces at
  either end and the case of A to Z are ignored. Names that already clash can be kept exactly as they
  are, but any change, even of case, has to end the clash. An admin who is added at a start is always
  named "Admin".

## Other rules

### Accounts
- Anyone can change their own name.
- "Forgot your password?" mails an invitee a new link, which replaces their last and expires when that
  would have.
- A chemist who is disabled or made a steward keeps their score, but can't go on meanwhile. The bench
  leaves them out of its waiting list, its alert and its counts. Their run still counts as unfinished,
  Paths shows it as it stands, and a set that they hold still counts as held.

### Preparing a contest
- A contest has 2 to 12 levels, each a whole number of times fainter than the last, and allows 2 to
  10 misses. Until it opens it can be discarded, and a change to its dilutions applies to the sets
  that are planned.
- A contest can't open until every level has two sets ready, which is the least that a pass takes.
- A code is up to six letters or digits, is saved in capitals, and is used once in a contest, even if
  its set is retired. A contest has at most 300 sets that aren't retired. The app plans only
  three-digit codes, so once those have run out, sets have to be recorded by hand.
- The plan suggests two sets at each level for each miss allowed, but 6 for 2 misses and 8 for 3.
- The pouring sheet says what goes in each vial, and its labels have only the codes.
- "Record a set" is ready for the next set at once, and sets are saved in the order that they were
  entered. A refused set is put back in the form. If its steward has gone on to another set or level,
  or closed the dialog, a message names its codes and level instead, until they dismiss it.

### Competing
- A chemist is in the standings once they've asked for a set, even as a warm-up. After the close,
  just those who never asked are told that they didn't take part.
- If there's no set that's new to a chemist, they wait, and the stewards are shown that.
- The briefing is on "My run" just while a chemist holds a set or can take one.
- "Warm up first" is offered to anyone who may take a set, holds none, and has answered none of either
  kind. So it's offered again after a wait for a set, or if the set that they held is retired or struck.
- A warm-up's set counts as handed out, and as held until it's answered.
- How a warm-up went stays on the chemist's screen until they take a set, or the contest closes. If
  its set is struck meanwhile, they're told that in its place, as after any answer.
- The headline after an answer names no vial, since a neighbor could read it.
- A tie goes to whoever has passed the fainter level once. Chemists who are still tied share a place.
  Those who haven't passed any level twice are listed last.
- The podium has only the steps that someone holds.

### Watching for bad sets
- The bench shows how many chose each vial. A set that isn't struck is marked "Check this set" when
  at least three chose the same matching vial, and they're more than half of its answers. The mark
  changes nothing.
- The bench's counts and its alert follow other people's changes within about two seconds.
- Anyone who holds a set when it's retired takes another. Its earlier answers stand, and so do its
  misses unless it's struck.
- A set is struck as recorded wrongly, poured wrongly or spoiled. An answer in it stays in its path and
  list, marked as struck, and the list says "Struck" in place of its odd vial, even after the close.
- A chemist who gets a miss back is told so, and whether they can go on, on the contest's screens and
  on its card. That notice stays until their next answer or the close.
