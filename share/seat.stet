import ./bedtime { Bedtime, Side }
import ./secrets { Drowsiness }

// Someone's place in a duel, with the one secret that comes with it. A host who plays has a
// player's seat.
pub type Seat = toddler(Drowsiness) | parent(patience: Int) | host

pub table Seat.side(self) -> Side? {
  :toddler(_) => :toddler
  :parent(_)  => :parent
  :host       => none
}

// src/finishing.stet proves that this is just when there's a move that they could make.
pub fn Seat.is_to_move(self, bedtime: Bedtime) -> Bool {
  bedtime.ending is none and @side() == bedtime.turn()
}
