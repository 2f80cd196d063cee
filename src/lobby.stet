// The duels that a member is in, in brief.
import format { Flat }
import server/backend { Now, User }
import ../share/bedtime { Side }
import ../share/cast { Cast }
import ./access
import ./duels
import ./state { State }
import ./waiting { Wait }

// `side` is the user's own, or none if they only host.
pub data Summary {
  key id: Text,
  cast: Cast,
  side: Side?,
  turn: Side,
  is_own_move: Bool,
  points: Int,
  minutes: Int,
  moved_at: Moment,
  wait: Flat<Wait>,
}

// Those that are waiting for the user come first, and then those with the latest moves.
export query running(user: User, db: State, now: Now) -> List<Summary> {
  summaries = access.running_duels(db, user).map((id, duel) => {
    seat = access.seat(db, user, id)
    Summary {
      id,
      cast: duels.cast_of(db, duel.people),
      side: seat.side(),
      turn: duel.bedtime.turn(),
      is_own_move: seat.is_to_move(duel.bedtime),
      points: duel.bedtime.points(),
      minutes: duel.bedtime.minutes(),
      moved_at: duel.moved_at,
      wait: Flat(access.wait_for(duel, user.id, now)),
    }
  })

  summaries.sorted_by(it => (not it.is_own_move, -it.moved_at.ms()))
}
