# Notes

A *combination*, or *cell*, is one state and one event. Its *outcome* is that the machine goes to another state, that it stays where it is, or that the event can't happen there. A sequence's *design* is its name, machine, purpose and rest state, its states and events with their notes, and its agreed outcomes. The *working copy* is the design as it stands.

An *objection* is to one outcome at one combination. While it stands, it *holds* every proposal of that outcome there, whatever its note, its author or its age. Proposals for one combination are *rivals*. A proposal is *passed over* if it was already open when its cell's present outcome was agreed, and hasn't been edited since.

## Rules that must always hold
1. A combination has at most one agreed outcome.
2. A blank is never treated as doing nothing. It's listed as unanswered, no route crosses it, and a walk stops at it.
3. Routes, the drawing and walks use only agreed outcomes.
4. Nobody agrees to their own proposal, even after their role has changed.
5. Nobody agrees to a proposal that was edited after they opened it, even if it was then edited back, and however they came back to it.
6. What's agreed is exactly what was proposed.
7. Only a mechanical engineer agrees, objects, lifts an objection, dismisses a proposal or takes an agreement back.
8. Only an engineer rewords or removes a state or an event that an agreed outcome or an objection mentions. While a sequence has an agreed outcome, only an engineer changes its rest state or its machine.
9. Nobody proposes, objects or writes in the history under someone else's name, or edits someone else's proposal or objection.
10. A proposal only goes when it's withdrawn, agreed, or dismissed while it's held, or with a state or an event that it mentions.
11. While an objection stands, no other engineer can agree to that outcome at that combination, or object to it.
12. An objection ends only in these ways:
    - The objector agrees to a held proposal, and no other that they objected to is still open and unedited.
    - The objector lifts it. While they're disabled or no longer an engineer, any engineer may.
    - An engineer removes a state or an event that it mentions.
13. A press in a column's list agrees nothing that's unticked, and nothing outside that column. The number that it reports is the number of cells that it agreed.
14. A passed-over proposal is only agreed if an engineer chooses it.
15. No tick outlasts an open rival that's newer: one that was made or edited after the line was ticked.
16. No outcome or objection mentions a state or an event that doesn't exist, and every sequence has a rest state.
17. A sequence is never deleted. No two of its states and events ever have the same id, even after one is removed.
18. The history is never changed. It has each agreement, each that's taken back, each objection that's lifted, and each request for a release and how it ended.
19. A sequence has at most one open request for a release, which is never edited. It ends only in these ways:
    - Its author withdraws it, or an engineer declines or signs it.
    - It lapses, as it always does when the design is edited or an agreement is made or goes, even if that's undone. Reordering doesn't count.
20. A release is exactly the design that was requested and signed. It never changes or goes, whatever happens to the sequence or its people.
21. Every release was signed by an engineer who didn't request it. It has an agreed outcome for every combination, and a reason for every state that's unreachable or has no way back.
22. A sequence's releases are numbered 1, 2, 3, without gaps.
23. A comparison lists every change, and nothing else.
24. Someone who isn't signed in sees nothing, and only an admin sees email addresses.

## Other rules

### People
| Who | May |
|-|-|
| Reader | See every sequence and release, compare them, comment, and step through events |
| Programmer | Also start sequences, list their states and events, propose outcomes, save and remove walks, and request releases |
| Mechanical engineer | Do all that a programmer may, make the decisions of rules 7 and 8, and sign or decline a request |
| Admin | Do all that a programmer may, and invite people, give roles and disable accounts. An admin can't agree or sign |

- Nobody joins without an invitation. No sequence is secret, and there's no limit on how much an invited person adds.
- Two people may have the same name. The app's own words are in English.

### Sequences
- A new sequence has one state, "At rest". Another can be made the rest state, which can't be removed.
- A sequence has up to 50 states and 50 events. No two in a list have the same name, whatever their case, their spacing or the invisible characters in them.
- Whatever has to be written, such as a name, a reason or a comment, is refused if it has only spaces and characters that Unicode lists as invisible (default ignorable). Such text that's already saved stays, and has to be put right only when it's changed. A proposal that has it can still be agreed.
- Removing a state or an event removes the proposals, agreed outcomes and objections that mention it.
- Renaming keeps agreements. If an agreed outcome's state, event or target had another name when it was proposed or last edited, the opened cell and the spreadsheet also give it "As proposed". Nothing is given for a proposal from before those names were kept.
- A walk also stops at an event that can't happen. It's saved only if it gets to its end, in up to 200 steps, and that's where the person saw it end.
- Archiving a sequence takes it off the first screen, even while a request is waiting, and it can still be changed.
- The example is offered while there are no sequences. Its outcomes begin as proposals by whoever asked for it.

### Proposals and agreements
- A person has at most one proposal for a combination, and several people may each have one. Rivals stay open after one is agreed.
- A proposal that something can't happen has to say why. It counts as an answer once it's agreed, but it leads nowhere.
- A proposal that's edited and edited back counts as edited. Saving it unchanged isn't an edit, and nor is rewording its state or event, or a change that couldn't be seen, such as an extra space, which isn't saved.
- An agreed outcome stands until a change to it is agreed, or it's taken back. Taking it back needs a reason, is refused if it has been replaced since it was shown, and leaves the combination unanswered.
- An engineer also has to read a proposal again if, since they opened it, its state, its event or its target was reworded, or the agreed outcome changed. A rewording that was undone, or an agreement that came and went, doesn't count. A proposal that arrives later has to be read first too.
- A link, a typed address or a reload opens a cell or a column's list afresh, with each proposal in it. Back and Forward carry on from the latest visit to it in that browser tab, with what was read and ticked, whichever other screens were loaded meanwhile. If that's no longer known, nothing is ticked, and each proposal says so and has to be read again.

### Objections
- An objection needs a reason, and objecting again replaces that. It changes nothing that's already agreed.
- An opened cell shows each objection that stands, even when no proposal is left, and the grid marks that cell. It's still counted as agreed, proposed or blank, and the grid's key also counts the cells where any objection stands.
- A held proposal that was objected to, and hasn't been edited since, waits for its author. Any other, even the objector's own, waits for the objector alone, or for every engineer while the objector is disabled or no longer an engineer. Any engineer may dismiss a held proposal.
- Lifting an objection needs a reason, and agrees nothing. It's refused if the objection has changed since it was shown.
- In data from a version of the app that kept objections on proposals, those on open proposals carry over, and those that had been cleared don't. One engineer's to the same outcome become one, with all of their reasons. Two engineers' both stand, so neither can agree or object until the other's is lifted.

### A column's list and its ticks
- An event's heading in the working copy's grid leads an engineer to that column's proposals, in the grid's order. Each line has the state, the outcome, its note, its author, any agreed outcome that it would replace, and a link to its cell. Anyone else who has the address can read the list, and can tick nothing.
- The engineer's own proposal, and one that another engineer's objection holds, are listed with the reason, and can't be ticked. Only one line of a cell can be ticked.
- Every other line starts ticked, unless it has a rival, was passed over, or is held by the engineer's own objection. Such a line says so, and they can tick it. Nothing is ticked for them once their list is open.
- A proposal from an earlier version of the app can count as passed over too. That ends when the proposal is edited, or when its cell is unanswered again.
- A tick is cleared if its line has to be read again, becomes held, or gains a newer rival. A rival that only goes leaves a tick, and so does one that came and went while the list was out of sight.
- A press agrees each ticked line that Agree in its cell would, as an agreement of its own, unless a newer rival came before the page could show it. It names the rest with why, and a line that's refused doesn't stop the others.

### Releases
- A request is refused, saying all that's in the way, if there's no event, a combination is unanswered, a saved walk is flagged, an objection stands to an outcome that's agreed at that combination, a state that's unreachable or has no way back has no written reason, or nothing has changed since the latest release. So is signing, though the request then stays open. Open proposals prevent neither.
- A request is also refused if the design has changed since it was shown, even if it was edited back.
- A request keeps one reason for each state that needs one, and no others. Its note may be blank.
- The request form, an opened request and every release say whether each such state is unreachable, has no way back, or both, in their own design.
- Each request has its own address, and an engineer signs the one that they opened there. They're shown its note, its reasons, the changes since the latest release, and how many proposals are open.
- An open request waits for each engineer but its author. The first screen also shows each sequence's latest release, and whether the design has changed since.
- Any engineer may decline a request with a reason, even their own. An author who has become a reader can't withdraw theirs. The history puts a lapse under the name of whoever made the edit.
- A release has its states and events in the order that they had when it was requested, and people's names as they were then. It has no saved walks, proposals, objections or discussion.
- A release is compared with a later one or with the working copy. The changes are a different name, machine, purpose or rest state, each state or event that's added, removed or reworded, and each combination whose agreed outcome or its note is new, gone or different.
- A renaming is one change, however many outcomes mention it. A new state with a removed one's name is another state. Reordering is no change, and nor is the same outcome and note agreed again.
- A difference that can't be seen, such as an extra space, is no change either, so it isn't enough for a new release. Saving one is still an edit of the design, which makes an open request lapse.
- A long comparison is shown, and printed, a page at a time. A state or an event that has gone is marked "(removed)" in its combinations.

### Screens, paper and the spreadsheet
- An opened cell shows the latest 200 entries of its discussion, and the history has them all.
- A long name wraps, in the middle of a word if it has to, so no screen scrolls sideways as a whole, and the grid's names always leave room for a cell. An event's heading that would be too tall scrolls by itself.
- A wide grid runs off the paper when it's printed, unless it's scaled down.
- The spreadsheet has a row for every combination, with semicolons between its cells, times in UTC and UNANSWERED for a blank. Text that could be taken for a formula gets an apostrophe. Its last four columns are "Sequence", "Machine", "Rest state" and "Release", which is the number or "Working copy".
