# Notes

## Open questions
The brief is silent on these. Each has the answer that the app gives today. The first five allow some harm, so please settle them before a release.

- **May an author get round an objection without really changing anything?** Yes, by adding a full stop, by editing the answer and editing it back, or by withdrawing it and proposing it again. A colleague can also propose the same. Any engineer but the author can then agree, and the objection only shows in the discussion. Instead, an objection could stay with that outcome until its engineer lifts it. Someone would then need a way to lift a leaver's.
- **May one person change what an outcome means, by renaming a state or an event?** Yes. A programmer may reword what a colleague's proposal mentions. An engineer may do that and then agree to it, or reword what's already agreed, even their own proposal. It stays under its author's name, and the history has both wordings. Instead, a rewording could send those outcomes back for review, though so would every spelling fix.
- **May a programmer change the rest state or the machine once outcomes are agreed?** Yes, and the history says so. Making a trap the rest state takes it off "No way back", and lists the states that it can't lead to as unreachable. Instead, this could need an engineer, as renaming does.
- **Is there a limit on what one person can add?** No, since everyone is invited. But a script could fill the server's memory with comments, or start some 60,000 sequences, after which the first screen can't be shown. Neither can be deleted. Instead, each person could have a daily allowance.
- **May an admin invite themselves as an engineer, under a second address?** The app can't tell, so they could agree to their own proposal. Instead, making an engineer could need two admins.
- **Does a change that has been undone make an engineer read a proposal again?** An edit to the proposal does. A rewording that's undone doesn't, and nor does an agreement that filled a blank and was taken back, since all that they read is true again.
- **May a mechanical engineer propose too?** Yes, since the brief forbids agreeing to your own proposal. A second engineer then has to agree.
- **May one engineer overrule another's objection?** No. It stands until the proposal is edited, or the engineer who objected agrees after all. Any engineer may dismiss such a proposal, in case its author has left.
- **Is any sequence secret from some colleagues?** No. Everyone who has been invited sees all of them.
- **Should the app speak Italian?** Its own words are English, like the brief. What people type can be in any language.

## Rules that must always hold
A *combination* is one state and one event. Its *outcome* is that the machine goes to another state, that it stays where it is, or that the event can't happen there.

1. A combination has at most one agreed outcome.
2. A blank is never treated as doing nothing. It's listed as unanswered, no route crosses it, and a walk stops at it.
3. Routes, the drawing and walks use only agreed outcomes. A proposal counts for nothing until it's agreed.
4. Nobody agrees to their own proposal, even after their role has changed.
5. Nobody agrees to a proposal that was edited after they opened it, even if it was then edited back.
6. What's agreed is exactly what was proposed.
7. Only a mechanical engineer agrees, objects, dismisses a proposal or takes an agreement back.
8. Nobody proposes in someone else's name, or edits someone else's proposal.
9. No outcome mentions a state or an event that doesn't exist, and every sequence has a rest state.
10. The history is never changed, and nobody writes in it under another's name. It has each agreement, and each that's taken back.
11. Someone who isn't signed in sees nothing, and only an admin sees email addresses.
12. Nobody objects in someone else's name, or clears or changes someone else's objection, except that an author's visible edit of the answer clears it.
13. A proposal only goes when it's withdrawn, agreed, or dismissed after an objection, or with a state or an event that it mentions.
14. A sequence is never deleted. No two of its states and events ever have the same id, even after one is removed.

| Who | May |
|-|-|
| Reader | See every sequence, comment, and step through events |
| Programmer | Also start sequences, list their states and events, propose outcomes and save walks |
| Mechanical engineer | Do all that a programmer may, and agree, object, dismiss or take an agreement back |
| Admin | Do all that a programmer may, and invite people, give roles and disable accounts. An admin can't agree |

## Other rules
- Nobody joins without an invitation.
- A new sequence has one state, "At rest". Another can be made the rest state, which can't be removed.
- A sequence has up to 50 states and 50 events. No two in a list have the same name, whatever their case, their spacing or the invisible characters in them.
- A person has at most one proposal for a combination, and several people may each have one.
- A proposal that something can't happen has to say why. It counts as an answer once it's agreed, but it leads nowhere.
- An agreed outcome stands until a change to it is agreed. Rival proposals stay open after one is agreed.
- Taking an agreement back leaves the combination unanswered. It needs a reason, as an objection does.
- Saving a proposal unchanged isn't an edit, and doesn't clear an objection. Nor is a change that couldn't be seen, such as an extra space, which isn't saved.
- An engineer has to read a proposal again if, since they opened it, its state, its event or its target was reworded, or the agreed outcome changed. A link or a reload opens a cell afresh, but Back and Forward don't.
- Removing a state or an event removes the outcomes that mention it. If any is agreed, only an engineer may.
- An opened cell shows the latest 200 entries of its discussion, and the history has them all.
- A walk is saved only if it gets to its end, in up to 200 steps. Anyone but a reader can remove one.
- Archiving a sequence takes it off the first screen, and it can still be changed.
- The example is offered while there are no sequences. Its outcomes begin as proposals by whoever asked for it.
- A wide grid runs off the paper when it's printed, unless it's scaled down.
- The spreadsheet has a row for every combination, with semicolons between its cells and times in UTC.
