// The rules that every saved change has to keep, by subject. `State.rules` runs them in this order.
// Each `keeps_rule` checks a rule as the change is saved, and the `proved require` after it has
// `stet prove` show that no route or job could break it. src/state.tests breaks each on purpose.
import time
import server/saved_state { Tx }
import ./fair_play
import ./state { Duel, State, nobody }

pub fn for_friends(before: State, after: State, edit tx: Tx) {
  var kept = tx.keeps_rule(
    "nobody makes or ends others' friendships",
    after.friendships.all_changes(before.friendships, (pair, _, _) => {
      pair.0 == tx.user_id or pair.1 == tx.user_id
    }),
  )
  proved require kept

  // A rule can't see which code was sent. `friends.add` claims that it was that link's.
  kept = tx.keeps_rule(
    "a new friend is someone else, who has a link",
    after.friendships.all_changes(before.friendships, (pair, _, since) => {
      since is none or (pair.0 != pair.1 and (pair.0 == tx.user_id or before.links.has(pair.0)))
    }),
  )
  proved require kept

  kept = tx.keeps_rule(
    "nobody befriends a disabled member",
    after.friendships.all_changes(before.friendships, (pair, _, since) => {
      since is none or pair.0 == tx.user_id or tx.members.get(pair.0)?.disabled != true
    }),
  )
  proved require kept

  kept = tx.keeps_rule(
    "removing a friend ends one's link",
    after.friendships.all_changes(before.friendships, (_, _, since) => {
      since is not none or not after.links.has(tx.user_id)
    }),
  )
  proved require kept

  kept = tx.keeps_rule(
    "only its owner can change a link",
    after.links.all_changes(before.links, (owner_id, _, _) => owner_id == tx.user_id),
  )
  proved require kept
}

pub fn for_hosting(before: State, after: State, edit tx: Tx) {
  var kept = tx.keeps_rule(
    "a host pairs their own friends, who then stay",
    after.duels.all_changes(before.duels, (_, old_duel, new_duel) => {
      people = new_duel?.people else return false
      if old_duel is some(earlier) { return people == earlier.people }
      people.host_id == tx.user_id
        and before.may_seat(people.host_id, people.parent_id)
        and before.may_seat(people.host_id, people.toddler_id)
    }),
  )
  proved require kept

  // A duel is never removed, so this is what keeps one member from filling the server.
  kept = tx.keeps_rule(
    "a host starts at most 500 duels in a day",
    after.duels.all_changes(before.duels, (_, old_duel, new_duel) => {
      duel = new_duel else return true
      today = (duel.people.host_id, time.date(tx.now))
      duel.moved_at == tx.now
        and (old_duel is not none or after.duels.count_by(it => it.hosted, today) <= 500)
    }),
  )
  proved require kept
}

pub fn for_secrets(before: State, after: State, edit tx: Tx) {
  State { duels, drowsiness, patience, sleep_points, .. } = after
  var kept = tx.keeps_rule(
    "each secret is dealt to the right player",
    drowsiness.all_changes(before.drowsiness, (id, _, row) => {
      row?.owner == duels.get(id)?.people.toddler_id
    })
      and patience.all_changes(before.patience, (id, _, row) => {
        row?.owner == duels.get(id)?.people.parent_id
      })
      and sleep_points.all_new_values(before.sleep_points, row => row.owner, id => id == nobody),
  )
  proved require kept

  kept = tx.keeps_rule(
    "a duel's secrets never change",
    drowsiness.all_old_rows(before.drowsiness, _ => false)
      and patience.all_old_rows(before.patience, _ => false)
      and sleep_points.all_old_rows(before.sleep_points, _ => false),
  )
  proved require kept
}

pub fn for_moves(before: State, after: State, edit tx: Tx) {
  var kept = tx.keeps_rule(
    "a duel that has ended never changes",
    all_moves(before, after, fair_play.stays_ended),
  )
  proved require kept

  kept = tx.keeps_rule(
    "only its host and its players change a duel",
    all_moves(before, after, (duel, _) => fair_play.is_in_duel(duel, tx.user_id)),
  )
  proved require kept

  kept = tx.keeps_rule(
    "the players take turns to make offers",
    all_moves(before, after, (a, b) => fair_play.offers_in_turn(a, b, tx.user_id)),
  )
  proved require kept

  kept = tx.keeps_rule(
    "an offer keeps to the limits",
    all_moves(before, after, fair_play.offers_within_limits),
  )
  proved require kept

  kept = tx.keeps_rule(
    "nobody counters without a veto",
    all_moves(before, after, fair_play.counters_only_with_a_veto),
  )
  proved require kept

  kept = tx.keeps_rule(
    "an offer that can't be vetoed has one or two treats",
    all_moves(before, after, fair_play.forces_at_most_two_treats),
  )
  proved require kept

  kept = tx.keeps_rule(
    "nobody changes or withdraws an offer",
    all_moves(before, after, fair_play.keeps_offers),
  )
  proved require kept

  kept = tx.keeps_rule(
    "only the latest offer is accepted, by the other player",
    all_moves(before, after, (a, b) => fair_play.accepts_only_latest(a, b, tx.user_id)),
  )
  proved require kept

  kept = tx.keeps_rule(
    "only an accepted offer gives treats or decides a duel",
    all_moves(before, after, fair_play.gives_only_what_was_accepted),
  )
  proved require kept

  kept = tx.keeps_rule(
    "a duel's own secrets decide when and how it ends",
    after.duels.all_changes(before.duels, (id, old_duel, new_duel) => {
      (some(earlier), some(later)) = (old_duel, new_duel) else return true
      if later.bedtime.given == earlier.bedtime.given { return true }
      before.open_secrets(id) is some(hidden) and fair_play.is_judged_by(hidden, earlier, later)
    }),
  )
  proved require kept
}

// Giving up, claiming the win and calling off.
pub fn for_leaving(before: State, after: State, edit tx: Tx) {
  var kept = tx.keeps_rule(
    "a duel names whoever called it off",
    all_moves(before, after, (a, b) => fair_play.names_who_called_off(a, b, tx.user_id)),
  )
  proved require kept

  kept = tx.keeps_rule(
    "a player gives up only for themselves",
    all_moves(before, after, (a, b) => fair_play.gives_up_own_side(a, b, tx.user_id)),
  )
  proved require kept

  kept = tx.keeps_rule(
    "nobody wins or loses without having moved",
    all_moves(before, after, fair_play.scores_only_if_both_moved),
  )
  proved require kept

  kept = tx.keeps_rule(
    "a win is only claimed from a player who is 72 hours late",
    all_moves(before, after, (a, b) => fair_play.claims_win_fairly(a, b, tx.user_id, tx.now)),
  )
  proved require kept

  // This follows from the rules for giving up and for calling off, and is here on purpose. They say
  // what's allowed, and it says what harm they must never do. So it would still object if one of
  // them were loosened, and a new way to end a duel won't compile until it's been considered there.
  kept = tx.keeps_rule(
    "a player can't walk out without losing",
    all_moves(before, after, (a, b) => fair_play.stays_or_loses(a, b, tx.user_id, tx.now)),
  )
  proved require kept

  kept = tx.keeps_rule(
    "a duel is only called off when that's allowed",
    all_moves(before, after, (a, b) => fair_play.calls_off_fairly(a, b, tx.user_id, tx.now)),
  )
  proved require kept

  kept = tx.keeps_rule(
    "only a move starts a player's wait again",
    all_moves(before, after, fair_play.is_dated_by_last_move),
  )
  proved require kept
}

// Tests each duel that has changed. A new one is compared with one in which nothing has happened.
fn all_moves(before: State, after: State, is_fair: fn(Duel, Duel) -> Bool) -> Bool {
  after.duels.all_changes(before.duels, (_, old_duel, new_duel) => {
    later = new_duel else return true
    is_fair(old_duel else Duel { people: later.people, moved_at: later.moved_at }, later)
  })
}
