# Reviews

Bugs 1 to 3 have since been fixed. NOTES.md has the owner's answers on passed-over rivals and invisible reasons, and the other questions keep the answers that they had.

## 2027-01-09, at "Have outsiders try to withdraw a proposal…"
Two bugs, both in the page. I found none in the server.

The examples begin as TICKET.md's cases do (`Door()` in src/door.tests). P and Q are programmers, and E and F are engineers.

### Bugs

**1. After a reload of another screen, Back ticks what was unticked, and lets an edited proposal be agreed.**
- *Input:* E opens the list for "Door opens", unticks "Clamping", follows that line's link, and reloads the cell. P edits the proposal for "At rest" from "Stays" to "Goes to Swinging". E presses Back, and then the list's button.
- *Right answer:* "Clamping" is still unticked, "At rest" has to be read again, and 2 are agreed. SPEC.md says that nobody agrees to a proposal that was edited after they opened it. NOTES.md says that Back doesn't open a list afresh, and keeps its ticks. E never reloaded the list itself, and without the cell's reload this is what happens.
- *What it did:* All four lines were ticked, with no warning, and "4 proposals were agreed", including the unticked one and the edited one. The lines did show their latest text. Seen in Chromium.
- *Also:* The lines are all ticked too if E leaves the list by typing the first screen's address, and comes Back. And a cell does the same: E opens "Door opens" in "At rest", closes it and reloads the grid, P makes that edit, and E goes Back. Agree is enabled, with no warning, and agrees "Goes to Swinging".

**2. A tick outlasts a new rival, if another rival goes while the engineer isn't looking.**
- *Input:* Q also proposes "Stays" for "Door opens" in "Swinging". E opens the list, ticks P's line there, and turns to another browser tab. F proposes "Goes to At rest" there, and Q withdraws. E returns, and presses.
- *Right answer:* "Swinging" is unticked, and 3 are agreed. NOTES.md says that a tick is cleared when its line gains a rival, and E chose before F's proposal existed. With the tab in view, the same steps do clear it.
- *What it did:* P's line stayed ticked, and 4 were agreed. It also stays ticked if E is away in a cell, and comes Back.

### For the owner to decide
Each of these was seen, and is allowed by NOTES.md or left open by it.
- **Should a rival that was passed over start ticked?** E agrees P's "Goes to Paused" for "Door opens" in "Swinging", and passes over Q's "Stays". F opens the list and presses once, and "Stays" replaces it. The line shows what it would replace, but not that a colleague has just chosen between the two.
- **Should a proposal say that its event was renamed, before it's agreed?** Q renames "Door opens" to "Door closes" while P's four proposals are open. E's list has them ticked under "Door closes", by P, with no hint of that, and one press agrees them. "As proposed" only appears afterwards.
- **Should a signer be told that a flagged walk was removed?** A new agreement breaks Q's saved walk, which stops a release. P removes the walk and requests the release. The request doesn't mention it, and can be signed. Only the history has it.
- **Should a comparison tell apart two states that have had one name?** After a release, "Swinging" is renamed, a new "Swinging" is added, and an outcome is moved to it. That line reads "Goes to Swinging" both before and after. The renaming and the new state have their own lines.
- **Should a printed grid fit the paper?** The example's, with only six events, is already about 810 pixels wide in a print layout of 718, which is A4's. Most of its last column is past the edge, unless the browser scales it down.
- **Should the spreadsheet have notes exactly as they were agreed?** To stop formulas, it puts an apostrophe inside some. A note's second line "- brake" becomes "'- brake".
- **Should every reason have to be visible?** "Can't happen" and an objection were each accepted with one invisible character for a reason (U+00AD and U+200E).

### What else I tried, and found right
- **The built server:** a stranger, a reader and a demoted engineer; inviting a member again; names that nearly match or look like the app's own words; extreme page numbers; and a walk of 200 and of 201 steps.
- **Two at once:** two engineers pressed in each of 50 columns of rivals while an author withdrew. After a kill and a restart, their counts, the grid and the history all said 955.
- **Size:** removing a state that 2,500 agreements and 10,000 proposals mention took 0.2 s. With 241 released sequences, 41 of them about 50 by 50, the first screen's query took 0.3 s and a restart 1 s. A list of 142 lines showed them all.
- **The page:** a list through a restart, an ended session and a late Back; double clicks; a colleague's change under Remove, Take back, Object, Edit and the proposal form; a state or an event removed under five open screens; typing in one cell and opening another; and 1,500 random steps.

## 2027-01-09, second review, at "Say more plainly what's proved…"
One more bug, in the page's layout, and again none in the server. I looked where the first review didn't, and didn't try its two bugs again. The examples begin as above. Screens were tried in Chromium, against the built server.

### Bug

**3. On a phone, one long state name with no spaces hides the whole grid.**
- *Input:* P adds the state "ATTESA_CONFERMA_SBLOCCAGGIO_UTENSILE_MANDRINO", as it might be named in the machine's program. That's 45 of the 60 characters that are allowed. E opens the grid on a screen that's 390 pixels wide.
- *Right answer:* E can scroll to every cell, and to each event's heading, as they can when that name has spaces. The ticket has E open a column's list from its heading, and read it on a phone.
- *What it did:* The column of names stayed in place, and covered everything else. No part of any cell or event's heading could be seen or pressed, however far the grid was scrolled, so no link led to a column's list. A release's cells are hidden too, and its names can't be changed. A name of 36 characters left a strip of 12 pixels for the cells, and one of 32 left 48.
- *Also:* A sequence with such a name runs under its "More" button, and makes each of its screens scroll sideways.

### For the owner to decide
Each of these was seen.
- **Should an agreement say that its event's meaning has changed?** E agrees "Stays" for "Air drops", whose note is "Below 5 bar". F alone changes that note to "Below 2 bar". The cell shows the new note over "Proposed by P, and agreed by E", with no "As proposed", and nothing in its discussion. The spreadsheet has no notes of states or events at all.
- **Should a change of machine make an engineer read again?** While E's list is open and nothing is agreed, Q changes the machine from "VM 800" to "HM 2000 lathe". Only the heading changes. E's ticks stay, and one press agrees four proposals that were made for the other machine.
- **Should Back hide an edit from someone who is requesting a first release?** P fills in the form, and looks at the drawing. Meanwhile "Door opens" in "Clamping" is agreed as "Stays" in place of "Goes to Paused". P comes Back to the filled form, and the request is accepted with no warning. A change stops the first press if P stays on the form, and gives a notice after Back if there's an earlier release.
- **Should a disabled admin's invitations still work?** An admin invites a second address as an admin, and is then disabled. That link still set a password, and signed in.
- **Should two people be able to have one name?** A second engineer called "E" was accepted, and each admin from ADMIN_EMAIL is called "Admin". A sign-off, the history and the spreadsheet give only the name, and no screen corrects one once its invitation has been used.
- **Should archiving hide a request that's waiting?** Q archives a sequence with P's request open, and "1 release to sign" leaves E's first screen.
- **Should an open cell be trusted after the data is put back?** P edits a note to "Brake on", and E opens that cell. The data is replaced by a copy from just before that edit, and P's next edit there is "Brake off". E's warning then goes by itself, and Agree agrees "Brake off". It takes that coincidence, and I used a plain copy of a stopped server's folder, since this machine can't make out/backup.
- **Should a zoomed drawing follow a walk?** With 25 states, after one "Zoom in", the current state was out of view near each end of the walk. The zoom buttons are also at the very bottom of that drawing.

### What else I tried, and found right
- **Accounts:** links that were withdrawn, used twice or sent to someone since disabled; old sessions after a new password; two admins demoting each other at once; restarts with another ADMIN_EMAIL; an invitation through a mail relay that was down, and a kill; and signing out and in on a shared browser.
- **The data:** a log that was cut short or missing was refused, or after a kill was read as far as it went, with a warning. Also a second server on one folder, a folder reached through a link, and an upgrade from the last version without releases, which then refused the data.
- **Forms:** typing names faster than a slow server takes them, one proposal edited in two tabs, an edit under Dismiss, and a request's reasons for states with ids over 1,000.
- **Reading:** downloading twice and under odd names, searching the history with accents, filtering by machines with punctuation, changing a comparison from its third page, saved walks through Back and a reload, and dragging a state while a colleague adds one.
- **Paper:** a drawing of 25 states is printed whole, though after a blank page. Chromium printed only 8 of a grid's 20 events in full, which bears on the first review's question.
- **Size:** with a grid of 50 by 50, 2,450 arrows and 100 saved walks of 200 steps, the grid, the drawing and Try it each opened in about a second or less.
