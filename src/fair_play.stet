// The ways that one change may alter a duel, for `State.rules`. These use no method of Bedtime
// or of People, so that a mistake in one of those isn't in the rules too.
import ../share/bedtime { Side }
import ../share/secrets { Secrets }
import ./state { Duel, People }

pub fn stays_ended(before: Duel, after: Duel) -> Bool {
  before.bedtime.ending is none or after == before
}

pub fn is_in_duel(duel: Duel, user_id: Str) -> Bool {
  People { host_id, parent_id, toddler_id } = duel.people
  user_id == host_id or user_id == parent_id or user_id == toddler_id
}

pub fn names_who_called_off(before: Duel, after: Duel, user_id: Str) -> Bool {
  if before.bedtime.ending is none and after.bedtime.ending == some(:called_off) {
    return after.called_off_by == user_id
  }

  after.called_off_by == before.called_off_by
}

pub fn is_turn_of(duel: Duel, user_id: Str) -> Bool {
  is_toddlers = duel.bedtime.offers.size % 2 == 0
  user_id == if is_toddlers { duel.people.toddler_id } else { duel.people.parent_id }
}

pub fn offers_in_turn(before: Duel, after: Duel, user_id: Str) -> Bool {
  (earlier, later) = (before.bedtime.offers, after.bedtime.offers)
  if later.size == earlier.size { return true }
  later.size == earlier.size + 1
    and not later[earlier.size].is_accepted
    and is_turn_of(before, user_id)
}

pub fn offers_within_limits(before: Duel, after: Duel) -> Bool {
  (earlier, later) = (before.bedtime, after.bedtime)
  offer = later.offers.get(earlier.offers.size) else return true
  every i in 0..offer.treats.size {
    treat = offer.treats[i]
    not offer.treats[..i].has(treat) and later.given.count(it => it == treat) < 2
  }
}

// How many offers this side has turned down. The parent answers the first, and every other one.
fn times_countered(duel: Duel, side: Side) -> Int {
  claim result == duel.bedtime.counters_by(side)  // The two ways of counting agree.

  offers = duel.bedtime.offers
  var count = 0
  for i in 0..offers.size - 1 {
    if not offers[i].is_accepted and (i % 2 == 0) == (side is :parent) { count += 1 }
  }

  count
}

pub fn counters_only_with_a_veto(before: Duel, after: Duel) -> Bool {
  Side.all.all(side => {
    count = times_countered(after, side)
    count <= 3 or count == times_countered(before, side)
  })
}

pub fn forces_at_most_two_treats(before: Duel, after: Duel) -> Bool {
  offer = after.bedtime.offers.get(before.bedtime.offers.size) else return true
  receiver: Side = if before.bedtime.offers.size % 2 == 0 { :parent } else { :toddler }
  offer.treats.size <= 2 or times_countered(before, receiver) < 3
}

pub fn keeps_offers(before: Duel, after: Duel) -> Bool {
  (earlier, later) = (before.bedtime.offers, after.bedtime.offers)
  later.size >= earlier.size and every i in 0..earlier.size {
    later[i].treats == earlier[i].treats and later[i].remark == earlier[i].remark
  }
}

pub fn accepts_only_latest(before: Duel, after: Duel, user_id: Str) -> Bool {
  (earlier, later) = (before.bedtime.offers, after.bedtime.offers)
  every i in 0..min(earlier.size, later.size) {
    later[i].is_accepted == earlier[i].is_accepted
      or (later[i].is_accepted and i == later.size - 1 and is_turn_of(before, user_id))
  }
}

pub fn gives_only_what_was_accepted(before: Duel, after: Duel) -> Bool {
  (earlier, later) = (before.bedtime, after.bedtime)
  if earlier.offers.last() is some(offer)
      and not offer.is_accepted
      and later.offers.get(earlier.offers.size - 1)?.is_accepted == true {
    count = later.given.size - earlier.given.size
    return 1 <= count <= offer.treats.size and later.given == earlier.given + offer.treats[..count]
  }

  later.given == earlier.given
    and (later.ending == earlier.ending
      or later.ending is some(:called_off | :given_up(_) | :abandoned(_)))
}

// A bundle is given up to the first treat that has a verdict, and the duel ends with that verdict.
pub fn is_judged_by(hidden: Secrets, before: Duel, after: Duel) -> Bool {
  (earlier, later) = (before.bedtime, after.bedtime)
  stops_in_time = every count in earlier.given.size + 1..later.given.size {
    hidden.verdict(later.given[..count]) is none
  }

  stops_in_time and match hidden.verdict(later.given) {
    some(verdict) => later.ending == some(:decided(verdict))
    none => later.ending is none
      and earlier.offers.last()?.treats.size == later.given.size - earlier.given.size
  }
}

pub fn player_id(duel: Duel, side: Side) -> Text {
  if side is :toddler { duel.people.toddler_id } else { duel.people.parent_id }
}

// The toddler's first move is the first offer, and the parent's is to accept or counter that.
pub fn have_both_moved(duel: Duel) -> Bool {
  first = duel.bedtime.offers.first() else return false
  first.is_accepted or duel.bedtime.offers.size > 1
}

pub fn allows_giving_up(duel: Duel, user_id: Str) -> Bool {
  (user_id == duel.people.parent_id or user_id == duel.people.toddler_id) and have_both_moved(duel)
}

pub fn gives_up_own_side(before: Duel, after: Duel, user_id: Str) -> Bool {
  (none, some(:given_up(side))) = (before.bedtime.ending, after.bedtime.ending) else return true
  user_id == player_id(before, side) and after.bedtime.offers == before.bedtime.offers
}

pub fn allows_claiming(duel: Duel, user_id: Str, now: Moment) -> Bool {
  plays = user_id == duel.people.parent_id or user_id == duel.people.toddler_id
  plays and have_both_moved(duel) and not is_turn_of(duel, user_id) and now >= duel.moved_at + 72h
}

pub fn claims_win_fairly(before: Duel, after: Duel, user_id: Str, now: Moment) -> Bool {
  (none, some(:abandoned(loser))) = (before.bedtime.ending, after.bedtime.ending) else return true
  allows_claiming(before, user_id, now)
    and is_turn_of(before, player_id(before, loser))
    and after.bedtime.offers == before.bedtime.offers
}

pub fn scores_only_if_both_moved(_before: Duel, after: Duel) -> Bool {
  after.bedtime.ending is none | some(:called_off) or have_both_moved(after)
}

// The three cases in which a duel that hasn't ended may be called off.
pub fn allows_calling_off(duel: Duel, user_id: Str, now: Moment) -> Bool {
  is_host = user_id == duel.people.host_id
  plays = user_id == duel.people.parent_id or user_id == duel.people.toddler_id
  (is_host and not plays)
    or (plays and not is_host and not have_both_moved(duel))
    or (plays and has_waited_a_day(duel, user_id, now))
}

fn has_waited_a_day(duel: Duel, user_id: Str, now: Moment) -> Bool {
  not is_turn_of(duel, user_id) and now >= duel.moved_at + 24h
}

pub fn calls_off_fairly(before: Duel, after: Duel, user_id: Str, now: Moment) -> Bool {
  (none, some(:called_off)) = (before.bedtime.ending, after.bedtime.ending) else return true
  allows_calling_off(before, user_id, now)
}

// However a player ends a duel that's under way, it's scored, unless they were kept waiting.
pub fn stays_or_loses(before: Duel, after: Duel, user_id: Str, now: Moment) -> Bool {
  if before.bedtime.ending is not none or not have_both_moved(before) { return true }
  if user_id != before.people.parent_id and user_id != before.people.toddler_id { return true }
  match after.bedtime.ending {
    none | some(:decided(_) | :abandoned(_)) => true
    some(:given_up(loser)) => user_id == player_id(before, loser)
    some(:called_off) => has_waited_a_day(before, user_id, now)
  }
}

pub fn is_dated_by_last_move(before: Duel, after: Duel) -> Bool {
  after.moved_at == before.moved_at or after.bedtime != before.bedtime
}
