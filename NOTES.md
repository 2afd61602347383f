# Notes

## Open questions
The brief and the ticket are silent on these. Each has the answer that the app gives today.

- **May a programmer get round an objection with a second state of the same name?** Yes. They can rename "Swinging" while no agreed outcome mentions it, add a new "Swinging", and propose going there. That's another outcome, so it isn't held, though the cell still shows the objection. The same works for the combination's own state or event, and the new cell then shows none. Instead, only an engineer could rename what an objection mentions.
- **What if two objections that carry over are to the same outcome?** One engineer's become one, with all of their reasons. Two engineers' both stand, so neither can agree or object until the other's is lifted. Instead, the later could replace the earlier.
- **Who does a held proposal wait for if the objector wrote it?** For them, though they can't agree to their own. They can lift the objection or withdraw the proposal.
- **Is a proposal that was edited and edited back "objected to as it now reads"?** No. Any edit hands it to the objector, and a rewording of its state or event doesn't.

## Rules that must always hold
A *combination* is one state and one event. Its *outcome* is that the machine goes to another state, that it stays where it is, or that the event can't happen there. An *objection* is to one outcome at one combination. While it stands, it *holds* every proposal of that outcome there, whatever its note, its author or its age.

1. A combination has at most one agreed outcome.
2. A blank is never treated as doing nothing. It's listed as unanswered, no route crosses it, and a walk stops at it.
3. Routes, the drawing and walks use only agreed outcomes. A proposal counts for nothing until it's agreed.
4. Nobody agrees to their own proposal, even after their role has changed.
5. Nobody agrees to a proposal that was edited after they opened it, even if it was then edited back.
6. What's agreed is exactly what was proposed.
7. Only a mechanical engineer agrees, objects, lifts an objection, dismisses a proposal or takes an agreement back.
8. Nobody proposes in someone else's name, or edits someone else's proposal.
9. No outcome or objection mentions a state or an event that doesn't exist, and every sequence has a rest state.
10. The history is never changed, and nobody writes in it under another's name. It has each agreement, each that's taken back, and each objection that's lifted.
11. Someone who isn't signed in sees nothing, and only an admin sees email addresses.
12. Nobody objects in someone else's name, or changes someone else's objection.
13. A proposal only goes when it's withdrawn, agreed, or dismissed while it's held, or with a state or an event that it mentions.
14. A sequence is never deleted. No two of its states and events ever have the same id, even after one is removed.
15. While an objection stands, no other engineer can agree to that outcome at that combination, or object to it.
16. An objection ends only in these ways:
    - The objector agrees to a held proposal, and no other that they objected to is still open and unedited.
    - The objector lifts it. While they're disabled or no longer an engineer, any engineer may.
    - An engineer removes a state or an event that it mentions.
17. While a sequence has an agreed outcome, only an engineer changes its rest state or its machine.

| Who | May |
|-|-|
| Reader | See every sequence, comment, and step through events |
| Programmer | Also start sequences, list their states and events, propose outcomes and save walks |
| Mechanical engineer | Do all that a programmer may, and agree, object, lift, dismiss or take an agreement back |
| Admin | Do all that a programmer may, and invite people, give roles and disable accounts. An admin can't agree |

## Other rules
- Nobody joins without an invitation.
- No sequence is secret, and there's no limit on what an invited person adds. The owner has settled these and the next three.
- Engineers may propose.
- Admins are trusted to give each person one account, and the app's own words stay in English.
- An undone rewording, or an agreement that came and went, forces no second reading.
- A new sequence has one state, "At rest". Another can be made the rest state, which can't be removed.
- A sequence has up to 50 states and 50 events. No two in a list have the same name, whatever their case, their spacing or the invisible characters in them.
- A person has at most one proposal for a combination, and several people may each have one.
- A proposal that something can't happen has to say why. It counts as an answer once it's agreed, but it leads nowhere.
- An agreed outcome stands until a change to it is agreed. Rival proposals stay open after one is agreed.
- Taking an agreement back leaves the combination unanswered. It needs a reason, as an objection does.
- An objection changes nothing that's already agreed. An opened cell shows each that stands, even when no proposal is left.
- A held proposal that was objected to, and hasn't been edited since, waits for its author. Any other waits for the objector alone, or for every engineer while the objector is disabled or no longer an engineer.
- Objecting again replaces the reason. Any engineer may dismiss a held proposal.
- Lifting an objection needs a reason, and agrees nothing. It's refused if the objection has changed since it was shown.
- Objections on proposals that were open before objections lasted carry over. Those that had been cleared don't.
- Saving a proposal unchanged isn't an edit. Nor is a change that couldn't be seen, such as an extra space, which isn't saved.
- An engineer has to read a proposal again if, since they opened it, its state, its event or its target was reworded, or the agreed outcome changed. A link or a reload opens a cell afresh, but Back and Forward don't.
- Removing a state or an event removes the outcomes and objections that mention it. If there's an agreed outcome or an objection among them, only an engineer may.
- Renaming keeps agreements. If an agreed outcome's state, event or target had another name when it was proposed or last edited, the opened cell and the spreadsheet's last column also give it "As proposed". Nothing is given for a proposal from before those names were kept.
- An opened cell shows the latest 200 entries of its discussion, and the history has them all.
- A walk is saved only if it gets to its end, in up to 200 steps. Anyone but a reader can remove one.
- Archiving a sequence takes it off the first screen, and it can still be changed.
- The example is offered while there are no sequences. Its outcomes begin as proposals by whoever asked for it.
- A wide grid runs off the paper when it's printed, unless it's scaled down.
- The spreadsheet has a row for every combination, with semicolons between its cells and times in UTC.
