// The vocabulary of the core, where members are numbered from 0.

// One direction of a contact. It carries what `sender` knows when it departs.
pub data Leg { sender: Size, receiver: Size, departs: Int, arrives: Int }

// Stands for "no departure". It's before every real one, so taking the later of two times needs no
// special case.
pub const no_time = Int.min_value()
