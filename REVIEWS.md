# Reviews

## 2027-01-08, at e0a0f47

**No bug found.**

### What was tried
- **The built server:** a visitor, a chemist and another contest's steward on the stewards' calls; bad ids and numbers; requests for both kinds of set at once, and six answers at once; a kill and restart, a second server on the same data, data cut short and data behind a link. 39 chemists played the largest contest at once in under 3 s.
- **The page, in scenes:** warm-ups that meet a strike, a wait or the close; lost, late and offline requests; two contests with the same codes; two people on one browser; edits and dialogs that another change overtakes; sorting, searching, and odd names and addresses.
- **The page, in Chromium:** the largest contest on a wide screen and a phone, the printed sheet, double clicks and taps, and Back after signing out.

### For the owner to decide
Each of these was seen. None breaks a rule as it's written, but each could hurt someone. In a run, + is a right answer and - is a miss.

1. **A printed sheet can go out of date with no warning.** Sam opens the sheet to print it, with level 1 at 1:100, and leaves that screen to pour. Sue changes level 1 to 1:5,000. Sam comes back and presses "Mark level 1 as poured", and his vials are ready as 1:5,000. Sets that Sue plans meanwhile are marked too, though nobody poured them. The screen shows the new figures, but he's only stopped if it was open when they changed. A change of material never stops him, and is allowed with sets ready. Should a change since the printing be pointed out?
2. **A chemist who never misses can lose at the close.** With 3 levels, Ann has `+++++++` and Bo has `++-++` when the steward closes. It's "Won by Bo", on level 1. Ann has passed level 3 once, and has no place. That follows the spec, but the steward is only told that 2 runs are unfinished. Should they be told who would be left with no place?
3. **A struck set can still cost a place.** With 4 levels and 2 misses, Ann has `++-`, and the set that she missed is struck. She passes level 1 again to get back, so she now has a place, and no miss of hers is spared. She and Bo then each reach level 4 and miss twice. Her run ends with a score of 1, while he is spared and goes on to score 2. Should a pass that a struck set forced on her end her sparing?
4. **A bad set can't be struck once chemists can see it.** They first learn a missed set's odd vial at the close, and a strike is then refused. Should there be a time for appeals?
5. **A warm-up can leave its chemist waiting, even with the suggested sets.** With 2 misses, the plan suggests 6 sets. After a warm-up and `+-++-+`, Ann waits for a seventh at level 1, while Bo, with the same run and no warm-up, goes on. With the 2 sets that opening needs, she waits after one `+`. Should those numbers allow for it?
6. **Marking a level as poured can't be undone, and doesn't ask.** The next level's button moves under the pointer. A double click is ignored, but two taps half a second apart made levels 1 and 2 ready.
7. **Others can learn of a chemist's answers in two ways that README.md names.** A steward who had nothing to do with a closed contest joined it unasked, and read every choice. And when a strike turned Ann from "Finished" to "Still going", Bo could tell that she had missed in that set.
8. **A chemist can take what looks like a rival's name,** such as "ann" with a zero-width space after it. The standings then show two of her.

Three smaller things are only wording:
- After the close, someone who only warmed up, or took a set and never answered, is told "you didn't take part". The final standings list them as "Unfinished".
- The sign-in screen says to ask "your lab's steward" for an invitation, which only an admin can give.
- The bench's Status filter counts a struck set as "Retired", and a search for "struck" finds nothing.

## 2027-01-08, at b5e3b8f

This review looked where the one above didn't. **Two bugs found,** and each saves a set as something other than what was poured.

### Bugs
1. **"Record a set" changes its level unasked if the steward starts on the next set during a save, and later sets are saved at the wrong level.**
   - **Input:** In a contest of 3 levels, from 1:100 to 1:10,000, Sam opens "Record a set" and picks level 3. He types A1, Tab, A2, Tab, A3 and Enter. Before the reply has come he starts on B1, and goes on with B2, B3 and Enter. He waits, and then records C1, C2 and C3. He never touches the level again.
   - **Right answer:** All three sets are at level 3. He picked no other, and the dialog is meant to keep its level from one set to the next, as it does if he waits for the reply. SPEC.md has the steward record each set's level.
   - **What it did:** The sets were saved as ready at levels 3, 1 and 1. The select had gone back to "Level 1" while he typed in the fields below it, and the only messages were like "Set 8 is ready." Ann, on level 1, was then given the 1:10,000 vials as "Level 1 · 1:100", after which a correction was refused. Where he had recorded level 4 sets before changing level, it went back to 4.
   - **To see it:** One key during the save is enough. In Chromium it happened with a network delay of 300 ms and a key 0.2 s after Enter, and with 1 s and a key just under 1 s after. It didn't with no delay, or with 100 ms. In a scene, pick level 3, type a set's codes, call `tab.set_network(:late_request(1s))`, click "Record set" and type in "Odd vial's code". Then wait 5 s, type the second set's codes and record it. The saved levels are `[3, 1]`.
2. **A change to a planned set is saved with no warning after someone else has poured that set as it was.**
   - **Input:** Set 1 is planned at level 1 (1:100). Sam opens "Correct set 1" and picks level 3 (1:10,000). Before he saves, Sue, who has poured it from the sheet, presses "Mark level 1 as poured". Sam then presses Save.
   - **Right answer:** Sam is stopped, and told that the set has been poured. NOTES.md says "A poured set keeps its dilution", and README.md that a steward's decisions "are refused if what they depend on has changed since the steward saw it". A steward may correct a set that they know is ready, but Sam was changing a plan.
   - **What it did:** The 1:100 vials became "Ready" at level 3 (1:10,000). Neither steward was told, and the set didn't come back to the pouring sheet. When Sam swapped the odd vial with a matching one instead, the set was ready with a vial of solvent as its answer.

### What else was tried
- **Accounts and mail:** odd, repeated and non-ASCII addresses; inviting again; two admins demoting each other at once; a changed password; requests from another site; a relay that refuses, stalls or is down over a restart; and README.md's `stet run --watch`, from an invitation to signing in.
- **Pages left open, in Chromium:** a server that's down for 100 s; roles changed, and an account disabled, under an open screen; ten tabs; forms on a slow network; levels dropped, or the contest opened, under a form; and answering by keyboard alone.
- **Size:** 60 contests of 50 chemists, after which the list took 4 ms and a restart 0.2 s. Paths kept up while 50 chemists made the longest run at once.
- **Not tried:** `stet deploy docker`, its backup, and the verifying in `stet release --verify`, whose tools weren't installed. The release itself passed.

### For the owner to decide
1. **A steward can end an invitation, though only an admin may withdraw one.** Sam disables Cy, who hasn't accepted yet, and enables him again. Cy's link is then refused as used or expired, "Forgot your password?" mails him nothing, and People still says "Invited". Should stewards be able to disable someone who is only invited?
2. **A closed contest's standings follow later changes of name.** Ann won, and then renamed herself "Ann Lee". Bo took the name "Ann", so the final standings list an "Ann" with no place. Should they keep the names as they were at the close?
3. **An admin isn't told that an invitation couldn't be mailed.** When the relay refused the address, the invitation was still accepted and listed as "Invited", and only the server's log said so. Should People show it?
