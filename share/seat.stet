import ./bedtime { Bedtime, Side }
import ./secrets { Drowsiness }

// Someone's place in a duel, with the one secret that comes with it. A host who plays has a
// player's seat.
pub type Seat = toddler(Drowsiness) | parent(patience: Int) | host

pub table Seat.side(self) -> Side? {
  :toddler(_) => :toddler
  :parent(_)  => :parent
  :host       => none
}

pub fn Seat.is_to_move(self, bedtime: Bedtime) -> Bool {
  // A player is asked to move just when there's a move that they could make.
  spec may_offer = bedtime.ending is none
  spec may_accept = bedtime.allows_accepting(bedtime.offers.size)
  claim result == (@side() == bedtime.turn() and (may_offer or may_accept))

  bedtime.ending is none and @side() == bedtime.turn()
}
