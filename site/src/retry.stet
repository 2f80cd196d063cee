// Trying a real duel's ending again. This has only what a player's screen of that duel shows.
import ../../share/bedtime { Bedtime, Side }
import ../../share/cast { Cast }
import ../../share/rewind
import ../../share/seat { Seat }
import ../../share/secrets { Drowsiness, Secrets, all_sleep_points, least_patience, most_patience }
import ../../share/treats { minutes_for }

// `night` is the real duel as it ended, and `start` is where each try picks it up.
pub type Retry { pub readonly cast: Cast, pub readonly start: Bedtime, seat: Seat, night: Bedtime }
  claim @seat is not :host

pub fn Retry.side(self) -> Side {
  claim result == @seat.side()

  @seat.side() else never
}

// Only a player has one, and only of a duel that was won or lost.
pub fn of(cast: Cast, night: Bedtime, seat: Seat) -> Retry? {
  // The store's rules say that a duel is only won or lost once it's under way.
  spec is_scored = night.ending is some(:decided(_) | :given_up(_) | :abandoned(_))
  claim if is_scored and seat is not :host {
    result is not none or not night.is_under_way()
  } else {
    result is none
  }

  claim if result is some(it) {
    it.seat == seat
      and it.night == night
      and it.side() == seat.side()
      and it.start == rewind.before_last_move(night, it.side())
  }

  if night.ending?.is_scored() != true { return none }
  start = try rewind.before_last_move(night, try seat.side())
  Retry { cast, start, seat, night }
}

// The real secrets fit, so at least one deal in 2,808 does. The chance that all of these miss is
// then less than one in 10^15.
const most_deals = 100_000

// The real secrets of the other seat and of sleep would be given away by a few tries. So those are
// dealt again, until they're ones that the night could have had.
pub fn Retry.deal(self) -> Secrets {
  claim @seat == :toddler(result.drowsiness) or @seat == :parent(result.patience)

  // The night's treats end it just when and how they did, and no sooner.
  spec given = @night.given
  claim every count in 0..given.size { result.verdict(given[..count]) is none }
  claim match @night.ending {
    some(:decided(verdict)) => result.verdict(given) == verdict
    else =>
      minutes_for(given) < result.patience and result.drowsiness.after(given) < result.sleep_point
  }

  for _ in 0..most_deals {
    var dealt = secrets.deal()
    match @seat {
      :toddler(drowsiness) => dealt.drowsiness = drowsiness
      :parent(patience) => dealt.patience = patience
      :host => panic("only a player has a try")
    }

    if fits(dealt, @night) { return dealt }
  }

  panic("a duel's own secrets could be dealt, and they fit it")
}

// The sleep points that a try's screen counts on. Only a toddler knows the yawns, and so which fit.
pub fn Retry.sleep_points(self) -> List<Int> {
  claim if @seat is not :toddler(_) { result == all_sleep_points }

  // A toddler is told of none that the night has ruled out.
  claim if @seat is :toddler(drowsiness) {
    every point in result { is_possible(point, drowsiness, @night) }
  }

  :toddler(drowsiness) = @seat else return all_sleep_points
  all_sleep_points.filter(point => fits_some_patience(point, drowsiness, @night))
}

fn fits_some_patience(sleep_point: Int, drowsiness: Drowsiness, night: Bedtime) -> Bool {
  claim if result { is_possible(sleep_point, drowsiness, night) }
  claim result
    == any patience in 24..=36 { fits(Secrets { drowsiness, patience, sleep_point }, night) }

  for patience in least_patience..=most_patience {
    if fits(Secrets { drowsiness: copy drowsiness, patience, sleep_point }, night) { return true }
  }

  false
}

// The toddler was awake until the last treat. A meltdown hides whether they were after it.
spec fn is_possible(sleep_point: Int, drowsiness: Drowsiness, night: Bedtime) -> Bool {
  given = night.given
  every count in 0..given.size { drowsiness.after(given[..count]) < sleep_point }
    and match night.ending {
      some(:decided(:asleep)) => drowsiness.after(given) >= sleep_point
      some(:decided(:meltdown)) => true
      else => drowsiness.after(given) < sleep_point
    }
}

// Whether the night's treats would have ended it just when and how they did, or not at all.
fn fits(dealt: Secrets, night: Bedtime) -> Bool {
  verdict = if night.ending is some(:decided(real)) { some(real) } else { none }
  dealt.verdict(night.given) == verdict
    and every count in 0..night.given.size { dealt.verdict(night.given[..count]) is none }
}
