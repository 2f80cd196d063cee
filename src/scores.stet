// How a member's duels have ended, and who is ahead in them.
import fields { Fields }
import unicode
import server/backend { User }
import ../share/bedtime { Ending, Side }
import ../share/cast { Cast }
import ../share/member { Member }
import ./access
import ./duels
import ./state { Duel, State }

// This keeps the query's work from growing with the app's history.
const duels_counted = 200

pub data PastDuel {
  id: Text,
  cast: Cast,
  ending: Ending,
  points: Int,
  minutes: Int,
  ended_at: Moment,
}

// `points` are those that they've earned as the toddler.
pub data Standing {
  player: Member,
  played: Int = 0,
  wins: Int = 0,
  meltdowns: Int = 0,
  points: Int = 0,
}

pub Standing is Fields

pub data Scores { standings: List<Standing>, past: List<PastDuel> }

export query recent(user: User, db: State) -> Scores { scores_of(db, user, duels_counted) }

// Any friend can put the user in duels and call them off, so those mustn't push wins off the chart.
fn scores_of(db: State, user: User, limit: Size) -> Scores {
  Scores {
    standings: standings(past_duels(db, access.scored_duels(db, user, limit))),
    past: past_duels(db, access.ended_duels(db, user, limit)),
  }
}

// For the first screen, so that someone who was away finds out how their duels ended.
export query latest_results(user: User, db: State) -> List<PastDuel> {
  past_duels(db, access.ended_duels(db, user, 3))
}

fn past_duels(db: State, ended: Map<Text, Duel>) -> List<PastDuel> {
  ended.map((id, duel) => PastDuel {
    id,
    cast: duels.cast_of(db, duel.people),
    ending: duel.bedtime.ending else panic("it's in the index of those that have ended"),
    points: duel.bedtime.points(),
    minutes: duel.bedtime.minutes(),
    ended_at: duel.moved_at,
  })
}

fn standings(scored: [PastDuel]) -> List<Standing> {
  var by_player = Map<Text, Standing>()
  for duel in scored {
    for side in Side.all {
      player = duel.cast.player(side)
      by_player.get_or_insert(player.id, Standing { player }).add(duel, side)
    }
  }

  by_player.values()
    .sorted_by(it => (-it.wins, it.meltdowns, -it.points, unicode.lower(Str(it.player.name))))
}

fn Standing.add(edit self, duel: PastDuel, side: Side) {
  @played += 1
  if side is :toddler { @points += duel.points }
  if duel.ending.winner() == side { @wins += 1 }
  if duel.ending is :decided(:meltdown) { @meltdowns += 1 }
}
