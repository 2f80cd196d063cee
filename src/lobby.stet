// The duels that a member is in, in brief.
import server/backend { User }
import ../share/bedtime { Side }
import ./access
import ./duels { Cast }
import ./state { State }

// `side` is the user's own, or none if they only host.
pub data Summary {
  key id: Text,
  cast: Cast,
  side: Side?,
  turn: Side,
  points: Int,
  minutes: Int,
  moved_at: Moment,
}

// Those that are waiting for the user come first, and then those with the latest moves.
export query running(user: User, db: State) -> List<Summary> {
  summaries = access.running_duels(db, user).map((id, duel) => Summary {
    id,
    cast: duels.cast_of(db, duel.people),
    side: access.seat(db, user, id).side(),
    turn: duel.bedtime.turn(),
    points: duel.bedtime.points(),
    minutes: duel.bedtime.minutes(),
    moved_at: duel.moved_at,
  })

  summaries.sorted_by(it => (it.side != it.turn, -it.moved_at.ms()))
}
