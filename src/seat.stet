// A place in a room: a giant, and the person or the computer that walks it.
import ./computer { Level }
import ./giant { Giant }

// Identifies a connection. It's never used again.
pub type GuestId = Int

pub type Occupant = person(GuestId) | computer(Level)

pub data Seat { occupant: Occupant, giant: Giant }

pub fn Seat.is_person(self) -> Bool { @occupant is :person(_) }

pub fn Seat.belongs_to(self, guest: GuestId) -> Bool { @occupant == :person(guest) }
