# Reviews

## 2027-01-09, at "Have outsiders try to withdraw a proposal…"
Two bugs, both in the page. I found none in the server.

The examples begin as TICKET.md's cases do (`Door()` in src/door.tests). P and Q are programmers, and E and F are engineers.

### Bugs

**1. After a reload of another screen, Back ticks what was unticked, and lets an edited proposal be agreed.**
- *Input:* E opens the list for "Door opens", unticks "Clamping", follows that line's link, and reloads the cell. P edits the proposal for "At rest" from "Stays" to "Goes to Swinging". E presses Back, and then the list's button.
- *Right answer:* "Clamping" is still unticked, "At rest" has to be read again, and 2 are agreed. SPEC.md says that nobody agrees to a proposal that was edited after they opened it. NOTES.md says that Back doesn't open a list afresh, and keeps its ticks. E never reloaded the list itself, and without the cell's reload this is what happens.
- *What it did:* All four lines were ticked, with no warning, and "4 proposals were agreed", including the unticked one and the edited one. The lines did show their latest text. Seen in Chromium.
- *Also:* The lines are all ticked too if E leaves the list by typing the first screen's address, and comes Back. And a cell does the same: E opens "Door opens" in "At rest", closes it and reloads the grid, P makes that edit, and E goes Back. Agree is enabled, with no warning, and agrees "Goes to Swinging".

**2. A tick outlasts a new rival, if another rival goes while the engineer isn't looking.**
- *Input:* Q also proposes "Stays" for "Door opens" in "Swinging". E opens the list, ticks P's line there, and turns to another browser tab. F proposes "Goes to At rest" there, and Q withdraws. E returns, and presses.
- *Right answer:* "Swinging" is unticked, and 3 are agreed. NOTES.md says that a tick is cleared when its line gains a rival, and E chose before F's proposal existed. With the tab in view, the same steps do clear it.
- *What it did:* P's line stayed ticked, and 4 were agreed. It also stays ticked if E is away in a cell, and comes Back.

### For the owner to decide
Each of these was seen, and is allowed by NOTES.md or left open by it.
- **Should a rival that was passed over start ticked?** E agrees P's "Goes to Paused" for "Door opens" in "Swinging", and passes over Q's "Stays". F opens the list and presses once, and "Stays" replaces it. The line shows what it would replace, but not that a colleague has just chosen between the two.
- **Should a proposal say that its event was renamed, before it's agreed?** Q renames "Door opens" to "Door closes" while P's four proposals are open. E's list has them ticked under "Door closes", by P, with no hint of that, and one press agrees them. "As proposed" only appears afterwards.
- **Should a signer be told that a flagged walk was removed?** A new agreement breaks Q's saved walk, which stops a release. P removes the walk and requests the release. The request doesn't mention it, and can be signed. Only the history has it.
- **Should a comparison tell apart two states that have had one name?** After a release, "Swinging" is renamed, a new "Swinging" is added, and an outcome is moved to it. That line reads "Goes to Swinging" both before and after. The renaming and the new state have their own lines.
- **Should a printed grid fit the paper?** The example's, with only six events, is already about 810 pixels wide in a print layout of 718, which is A4's. Most of its last column is past the edge, unless the browser scales it down.
- **Should the spreadsheet have notes exactly as they were agreed?** To stop formulas, it puts an apostrophe inside some. A note's second line "- brake" becomes "'- brake".
- **Should every reason have to be visible?** "Can't happen" and an objection were each accepted with one invisible character for a reason (U+00AD and U+200E).

### What else I tried, and found right
- **The built server:** a stranger, a reader and a demoted engineer; inviting a member again; names that nearly match or look like the app's own words; extreme page numbers; and a walk of 200 and of 201 steps.
- **Two at once:** two engineers pressed in each of 50 columns of rivals while an author withdrew. After a kill and a restart, their counts, the grid and the history all said 955.
- **Size:** removing a state that 2,500 agreements and 10,000 proposals mention took 0.2 s. With 241 released sequences, 41 of them about 50 by 50, the first screen's query took 0.3 s and a restart 1 s. A list of 142 lines showed them all.
- **The page:** a list through a restart, an ended session and a late Back; double clicks; a colleague's change under Remove, Take back, Object, Edit and the proposal form; a state or an event removed under five open screens; typing in one cell and opening another; and 1,500 random steps.
