// One duel, as the people in it see it.
import format { Flat }
import server/backend { Now, User }
import ../share/bedtime { Bedtime }
import ../share/cast { Cast }
import ../share/name { Name }
import ../share/seat { Seat }
import ./access
import ./account { member }
import ./fair_play {
  allows_calling_off, allows_claiming, allows_giving_up, have_both_moved, is_in_duel,
}
import ./state { People, State }
import ./waiting { Wait }

pub data ShownDuel { id: Text, cast: Cast, bedtime: Bedtime, seat: Seat, called_off_by: Name? }

pub fn cast_of(db: State, people: People) -> Cast {
  Cast {
    host: member(db, people.host_id),
    parent: member(db, people.parent_id),
    toddler: member(db, people.toddler_id),
  }
}

export query show(user: User, db: State, id: Text) -> ShownDuel {
  claim succeeds == (db.duels.row(id) is some(it) and is_in_duel(it, user.id))
  claim if succeeds {
    db.duels.row(id)?.bedtime == result.bedtime and result.seat == access.seat(db, user, id)
  }

  duel = access.duel(db, user.id, id)
  seat = access.seat(db, user, id)
  called_off_by = duel.called_off_by.map(user_id => account.name_of(db, user_id))
  ShownDuel { id, cast: cast_of(db, duel.people), bedtime: duel.bedtime, seat, called_off_by }
}

// How the user may leave a duel now, and what time alone will change about that.
pub data Exits {
  may_give_up: Bool,
  may_call_off: Bool,
  may_claim_win: Bool,
  call_off_from: Moment?,
  wait: Flat<Wait>,
}

export query exits(user: User, db: State, now: Now, id: Text) -> Exits {
  // The screen is told of just the ways out that the server would take.
  spec found = db.duels.row(id)
  claim succeeds == (found is some(it) and is_in_duel(it, user.id))
  claim if succeeds and found is some(it) {
    result.may_give_up == (it.bedtime.ending is none and allows_giving_up(it, user.id))
      and result.may_call_off
        == (it.bedtime.ending is none and allows_calling_off(it, user.id, now))
      and result.may_claim_win == (it.bedtime.ending is none and allows_claiming(it, user.id, now))
  }

  // After 24 hours, both players of a duel that's under way are told when the 72 will be up.
  claim if succeeds and found is some(it) {
    is_due = it.bedtime.ending is none
      and have_both_moved(it)
      and (user.id == it.people.parent_id or user.id == it.people.toddler_id)
      and now >= it.moved_at + 24h
    warning = result.wait.value.claim_warning
    if is_due { warning == it.moved_at + 72h } else { warning is none }
  }

  duel = access.duel(db, user.id, id)
  may_call_off = access.why_not_call_off(duel, user.id, now) is none
  must_wait = access.is_waiting(duel, user.id) and not may_call_off
  Exits {
    may_give_up: access.may_give_up(duel, user.id),
    may_call_off,
    may_claim_win: access.why_not_claim_win(duel, user.id, now) is none,
    call_off_from: if must_wait { waiting.first_deadline(duel) } else { none },
    wait: Flat(access.wait_for(duel, user.id, now)),
  }
}
