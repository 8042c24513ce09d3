# Reviews

## 2027-01-08, at e0a0f47

**No bug found.**

### What was tried
- **The built server:** a visitor, a chemist and another contest's steward on the stewards' calls; bad ids and numbers; requests for both kinds of set at once, and six answers at once; a kill and restart, a second server on the same data, data cut short and data behind a link. 39 chemists played the largest contest at once in under 3 s.
- **The page, in scenes:** warm-ups that meet a strike, a wait or the close; lost, late and offline requests; two contests with the same codes; two people on one browser; edits and dialogs that another change overtakes; sorting, searching, and odd names and addresses.
- **The page, in Chromium:** the largest contest on a wide screen and a phone, the printed sheet, double clicks and taps, and Back after signing out.

### For the owner to decide
Each of these was seen. None breaks a rule as it's written, but each could hurt someone. In a run, + is a right answer and - is a miss.

1. **A printed sheet can go out of date with no warning.** Sam opens the sheet to print it, with level 1 at 1:100, and leaves that screen to pour. Sue changes level 1 to 1:5,000. Sam comes back and presses "Mark level 1 as poured", and his vials are ready as 1:5,000. Sets that Sue plans meanwhile are marked too, though nobody poured them. The screen shows the new figures, but he's only stopped if it was open when they changed. A change of material never stops him, and is allowed with sets ready. Should a change since the printing be pointed out?
2. **A chemist who never misses can lose at the close.** With 3 levels, Ann has `+++++++` and Bo has `++-++` when the steward closes. It's "Won by Bo", on level 1. Ann has passed level 3 once, and has no place. That follows the spec, but the steward is only told that 2 runs are unfinished. Should they be told who would be left with no place?
3. **A struck set can still cost a place.** With 4 levels and 2 misses, Ann has `++-`, and the set that she missed is struck. She passes level 1 again to get back, so she now has a place, and no miss of hers is spared. She and Bo then each reach level 4 and miss twice. Her run ends with a score of 1, while he is spared and goes on to score 2. Should a pass that a struck set forced on her end her sparing?
4. **A bad set can't be struck once chemists can see it.** They first learn a missed set's odd vial at the close, and a strike is then refused. Should there be a time for appeals?
5. **A warm-up can leave its chemist waiting, even with the suggested sets.** With 2 misses, the plan suggests 6 sets. After a warm-up and `+-++-+`, Ann waits for a seventh at level 1, while Bo, with the same run and no warm-up, goes on. With the 2 sets that opening needs, she waits after one `+`. Should those numbers allow for it?
6. **Marking a level as poured can't be undone, and doesn't ask.** The next level's button moves under the pointer. A double click is ignored, but two taps half a second apart made levels 1 and 2 ready.
7. **Others can learn of a chemist's answers in two ways that README.md names.** A steward who had nothing to do with a closed contest joined it unasked, and read every choice. And when a strike turned Ann from "Finished" to "Still going", Bo could tell that she had missed in that set.
8. **A chemist can take what looks like a rival's name,** such as "ann" with a zero-width space after it. The standings then show two of her.

Three smaller things are only wording:
- After the close, someone who only warmed up, or took a set and never answered, is told "you didn't take part". The final standings list them as "Unfinished".
- The sign-in screen says to ask "your lab's steward" for an invitation, which only an admin can give.
- The bench's Status filter counts a struck set as "Retired", and a search for "struck" finds nothing.
