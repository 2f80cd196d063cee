// All that one person's screen knows of a duel, whether it's real or a practice.
import ../../share/bedtime { Bedtime }
import ../../share/cast { Cast }
import ../../share/name { Name }
import ../../share/seat { Seat }
import ../../share/secrets { all_sleep_points }

pub data Viewpoint {
  cast: Cast,
  bedtime: Bedtime,
  seat: Seat,

  // Those that might be the one that was dealt. Only a toddler's try can rule any out.
  sleep_points: List<Int> = all_sleep_points,
}

pub fn Viewpoint.is_own_move(self) -> Bool { @seat.is_to_move(@bedtime) }

// A host who doesn't play has none.
pub fn Viewpoint.opponent(self) -> Name? { @cast.player((try @seat.side()).other()).name }
