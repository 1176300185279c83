// The vocabulary of the core, where members are numbered from 0.

// Whether something can cross several contacts that begin at the same instant.
pub type Chaining = any_hops | one_hop

// One direction of a contact. It carries what `sender` knows when it departs.
pub data Leg { sender: Size, receiver: Size, departs: Int, arrives: Int }
  where no_time < departs <= arrives

// Washes out what reached `member` before `at`. What leaves at that instant still carries it.
pub data Cleaning { member: Size, at: Int }

// Whether a question is about what ever reached a listener, or only what it could still hold.
pub type Scope = ever_reached | still_held

// Stands for "no departure". It's before every real one, so taking the later of two times needs no
// special case.
pub const no_time = Int.min_value()
