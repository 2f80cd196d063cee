// The deadlines that run from a duel's last move. access.stet says who may act on them.
import time
import ../share/bedtime { hours_to_claim, hours_to_wait }
import ./state { Duel }

// From then on, the player who is waiting may call the duel off, and a claim is warned of.
pub fn first_deadline(duel: Duel) -> Moment { after_last_move(duel, hours_to_wait) }

// From then on, they may claim the win, if the duel is under way.
pub fn last_deadline(duel: Duel) -> Moment { after_last_move(duel, hours_to_claim) }

fn after_last_move(duel: Duel, hours: Int) -> Moment { duel.moved_at + 1h * hours }

// What someone in a duel is told of its deadlines, on its screen and in their list. Each reply has
// it as a `Flat`, which sends these fields among the reply's own.
pub data Wait {
  // From when the win can be claimed. Both players are told once the first deadline has passed.
  claim_warning: Moment? = none,

  // How long until the next deadline. The page counts this down, since its own clock may be wrong.
  changes_in: time.Milliseconds? = none,
}

pub fn Wait.new(duel: Duel, now: Moment, is_player: Bool) -> Wait {
  if duel.bedtime.ending is not none { return Wait {} }
  (first, last) = (first_deadline(duel), last_deadline(duel))
  is_warned = is_player and duel.bedtime.is_under_way() and now >= first
  Wait {
    claim_warning: if is_warned { last } else { none },
    changes_in: [first - now, last - now].first_where(left => left > 0s),
  }
}
