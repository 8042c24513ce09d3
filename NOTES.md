# Notes

## Open questions

There are none.

## Rules that always hold

### Moving and ranking
- Two right answers in a row at a level pass it, and nothing else does.
- A pass moves you one level fainter, and a miss moves you one level back, as far as there are levels.
- Nobody moves more than one level at a time, and only your own answer moves you.
- Chemists are ranked by the faintest level that they've passed twice, in two separate passes.
- A run ends at the contest's limit of counted misses, or once the faintest level has been passed twice.
- A miss that would end a run is spared if it's made above level 1 by a chemist who hasn't yet passed
  any level twice. It moves them back and is on their path, but doesn't count toward the limit. So
  misses end a run only once it has a place, or on level 1. A right answer never costs anything.
- A contest that had opened before misses were spared keeps the strict ending, which spares none.
- Your count of misses is exactly your misses that were neither spared nor made in a set that's now
  struck.
- The path and the score that are shown are what the saved answers lead to, taken in turn.

### Striking
- Only a contest's stewards strike its sets, while it's open, and only sets that have been handed out.
- A struck set is retired, and stays struck, with its first reason and steward.
- A strike gives back each counted miss in its set, under either ending, and even to a chemist who
  can't compete just now. A spared miss stays spared. Later misses are counted or spared by the new
  count.
- A run that misses had ended then reopens where it stands. One that passed the faintest level twice
  stays over.
- Striking never moves anyone, changes a score or an answer, or ends a run.

### Warming up
- A warm-up never changes your level, your right answers in a row, your misses or your score. The
  rules above on moving and on misses are about the answers that count.
- You answer at most one warm-up in a contest, and only before your first answer that counts.
- A set is a warm-up just if you were given it as one, and stays what it is while you hold it.
- A warm-up is a level 1 set, and the rules below on answering hold for it too. So once you've
  answered it, you're never given that set again.
- It isn't in your path or your list of answers. The bench leaves it out of "Times chosen" and "Check
  this set", and striking its set gives nothing back for it, not even the warm-up.

### Preparing sets
- A set is saved with the level and codes that were on its steward's screen when they pressed, however
  slow the network is. In "Record a set", only they change the level.
- A change that was begun on a planned set is never saved to a poured one without its steward being
  told. That goes for retiring it too. Once told, they may press again, as for any ready set.
- A level is only marked as poured once its steward has confirmed its number, material, dilution and
  set numbers. If any of those, or a set's codes or odd vial, changes as they decide, nothing is marked.

### Answering
- You're only given a ready set that's new to you, and you keep it until you answer it or it's
  retired.
- Which set you're given never depends on which sets others have answered, only on which they're
  holding.
- You answer only the set that you were given, at the level that you're on, while the contest is open.
- You answer a set only once. An answer is never changed or removed, even if its set was recorded
  wrongly.
- You're marked right exactly when you chose the vial that the steward recorded as odd.
- A set has three different codes. Once it has been handed out, its codes, level and answer are fixed.
- The odd vial and your choice are each one of the set's codes. A retired set stays retired.
- A poured set keeps its dilution, so the dilutions can only change while no set is ready.
- Once a contest has opened, its levels, its number of misses and its ending are fixed. Closing it is
  final, cuts runs short, and fixes its name, material, briefing and sets too.

### Who may see and do what
- **Visitors** can only sign in or reset a password.
- **Chemists** see open and closed contests, their standings, and their own path and choices. They
  never see anyone else's path or choices, which are private to that chemist and the contest's
  stewards. They're told at once whether they were right, but which vial they should have chosen
  only when the contest has closed, and never for a warm-up. They see each struck set's number,
  level, reason and steward, and nothing of who answered it, or of anyone else's warm-up.
- **Stewards** create contests, and disable and enable chemists. They can't compete.
- **A contest's stewards** are the one who created it and any who have joined them, as any steward
  who hasn't competed in it may do unasked. Only they prepare and strike its sets, open and close it,
  and see its answers, everyone's paths and choices, and how each set was answered, even after the
  close. One who is made a chemist loses all of that.
- A new name is refused if another account has it, even an invited or disabled one. Spaces at either
  end and the case of A to Z are ignored. An admin who is added at a start is always named "Admin".
- Nobody both stewards a contest and competes in it, however their role changes.
- **Admins** are stewards who also give out roles. Only they invite, invite again or withdraw an
  invitation, so nobody else brings in a new account, or ends an invitation. Nobody can disable
  someone who is only invited.

## Other rules

- Accounts are by invitation, since someone with a second account could answer a set twice.
- An invited account that's already disabled can be enabled or withdrawn. Its link stays dead, so once
  it's enabled an admin has to invite it again.
- "Forgot your password?" mails an invitee a new link, which replaces their last and expires when that
  would have.
- A contest has 2 to 12 levels, each a whole number of times fainter than the last, and allows 2 to
  10 misses. Until it opens it can be discarded, and a change to its dilutions applies to the sets
  that are planned.
- Anyone can change their own name. Names that already clash can be kept exactly as they are, but any
  change, even of case, has to end the clash.
- A chemist is in the standings once they've asked for a set, even as a warm-up. After the close,
  just those who never asked are told that they didn't take part.
- "Warm up first" is offered to anyone who may take a set, holds none, and has answered none, either
  as a warm-up or in their path. So it's offered again after a wait for a set, or if the set that
  they held is retired or struck.
- Asking for any set while holding a warm-up keeps that warm-up. Asking for a warm-up while holding
  a set that counts is refused.
- A warm-up's set counts as handed out, and as held until it's answered. A chemist who warms up has
  one set fewer left at level 1, and neither the plan nor what a contest needs to open allows for
  that.
- How a warm-up went stays on the chemist's screen until they take a set, or the contest closes. If
  its set is struck meanwhile, they're told that in its place, as after any answer.
- Everyone starts on level 1, the strongest. A miss there, or a pass on the faintest level, leaves
  them where they are. After a pass or a miss, the count of right answers starts again.
- A tie goes to whoever has passed the fainter level once. Chemists who are still tied share a place.
  Those who haven't passed any level twice are listed last, with no place.
- Sets are shared. Of those that a chemist could have, they're given one that the fewest people are
  holding, drawn at random. If there's none that's new to them, they wait, and the stewards are
  shown that.
- A code is up to six letters or digits, in either case, and is used once in a contest. A contest has
  at most 300 sets that aren't retired. The app plans only three-digit codes, so once those have run
  out, sets have to be recorded by hand.
- "Record a set" is ready for the next set at once, and sets are saved in the order that they were
  entered. A refused set is put back in the form. If its steward has gone on to another set or level,
  or closed the dialog, a message names its codes and level instead, until they dismiss it.
- Sets that the app plans aren't handed out until a steward says that they've been poured.
- A retired set isn't handed out, and anyone holding it takes another. Its earlier answers stand,
  and so do its misses unless it's struck.
- The plan suggests two sets at each level for each miss allowed, but 6 for 2 misses and 8 for 3.
- The odd vial gets the contest's material at its level's dilution, and the others solvent alone. The
  pouring sheet says so, and its labels have only the codes.
- The bench shows how many chose each vial. A set that isn't struck is marked "Check this set" when
  at least three chose the same matching vial, and they're more than half of its answers. The mark
  changes nothing.
- A set is struck as recorded wrongly, poured wrongly or spoiled. The steward is first shown how many
  misses that gives back and how many runs it reopens. Striking it again changes nothing.
- An answer in a struck set stays in its path and list, marked as struck, and the list says "Struck"
  in place of its odd vial, even after the close.
- A chemist who gets a miss back is told so, and whether they can go on, on the contest's screens and
  on its card. That notice stays until their next answer or the close.
- The headline after an answer names no vial, since a neighbor could read it.
- The podium has only the steps that someone holds.
- A steward has to press again if, as they decided, someone changed the ladder that they poured by,
  or added a set to a contest that they're discarding. The same goes if either of a strike's numbers
  has changed, or if runs have started or reopened so that closing would cut more of them short.
- Marking a level as poured is also stopped once by a change that came before the press, if the sheet
  was on the screen then. The contest's name and briefing never stop it.
- The material can be changed while sets are ready.
- A contest can't open until every level has two sets ready, which is the least that a pass takes.
- A chemist who is made a steward keeps their score, but can't go on while they have that role.
  The same goes for one who is disabled. Meanwhile the bench leaves them out of its waiting list, its
  alert and its counts. Their run still counts as unfinished, Paths shows it as it stands, and a set
  that they hold still counts as held.
- The bench's counts and its alert follow other people's changes within about two seconds.
