// Trying a real duel's ending again. This has only what a player's screen of that duel shows.
import ../../share/bedtime { Bedtime, Side }
import ../../share/rewind
import ../../share/seat { Seat }
import ../../share/secrets { Secrets }
import ./board { Names }

// `night` is the real duel as it ended, and `start` is where each try picks it up.
pub type Retry {
  pub readonly names: Names,
  pub readonly side: Side,
  pub readonly start: Bedtime,
  seat: Seat,
  night: Bedtime,
}

// Only a player has one, and only of a duel that was won or lost.
pub fn of(names: Names, night: Bedtime, seat: Seat) -> Retry? {
  if night.ending is none | some(:called_off) { return none }
  side = try seat.side()
  Retry { names, side, start: try rewind.before_last_move(night, side), seat, night }
}

// The real secrets fit, so at least one deal in 2,808 does. The chance that all of these miss is
// then less than one in 10^15.
const most_deals = 100_000

// The real secrets of the other seat and of sleep would be given away by a few tries. So those are
// dealt again, until they're ones that the night could have had.
pub fn Retry.deal(self) -> Secrets {
  for _ in 0..most_deals {
    var dealt = secrets.deal()
    match @seat {
      :toddler(drowsiness) => dealt.drowsiness = drowsiness
      :parent(patience) => dealt.patience = patience
      :host => panic("only a player has a try")
    }

    if fits(dealt, @night) { return dealt }
  }

  panic("a duel's own secrets could be dealt, and they fit it")
}

// Whether the night's treats would have ended it just when and how they did, or not at all.
fn fits(dealt: Secrets, night: Bedtime) -> Bool {
  verdict = if night.ending is some(:decided(real)) { some(real) } else { none }
  dealt.verdict(night.given) == verdict
    and every count in 0..night.given.size { dealt.verdict(night.given[..count]) is none }
}
