// A sequence's design at one time. It refers to no other row, so nothing that's done later can
// change what it says.
import ./design { Details, Outline }
import ./outcomes { Answer, Place }

// An agreed outcome, with the names of its people.
pub data Settled { answer: Answer, author: Text, engineer: Text, at: Moment, as_proposed: Text? }

pub data Snapshot { details: Details, outline: Outline, agreed: Map<Place, Settled> }
