// A machine's design is the company's secret, so an admin has to invite each person.
pub const anyone_may_join = false
