// Who may see and do what. Queries and mutations get their rows from these functions, and don't
// test the user themselves.
import calls
import server/backend { User }
import server/members { Members }
import server/private_rows { Private }
import ../share/bedtime { Refusal, Side }
import ../share/seat { Seat }
import ./fair_play { is_in_duel }
import ./state { Duel, People, State, holds }
import ./waiting { Wait }

// ## Friends

// In the order that they became the user's friends.
pub fn friend_ids(db: State, user: User) -> List<Text> {
  friendships = db.friendships.all().under(user.id).map(row => (row.value(), row.key().1))
  friendships.sorted().map(((_, friend_id)) => friend_id)
}

pub fn own_link(db: State, user: User) -> Text? { db.links.get(user.id) }

// A link works for whoever has it, unless its owner is disabled.
pub fn link_owner_id(db: State, accounts: Members, code: Str) -> Text {
  if db.links.find(it => it.code, code) is some((owner_id, _))
      and accounts.get(owner_id)?.disabled != true {
    return owner_id
  }

  fail calls.not_found("That link no longer works. Ask your friend for a new one.")
}

pub type Relation = yourself | friend | stranger

pub fn relation(db: State, user: User, other_id: Text) -> Relation {
  if other_id == user.id { return :yourself }
  if db.friendships.has((user.id, other_id)) { :friend } else { :stranger }
}

// ## Duels

pub fn may_pair(db: State, people: People) -> Bool {
  People { host_id, parent_id, toddler_id } = people
  db.may_seat(host_id, parent_id) and db.may_seat(host_id, toddler_id)
}

// A stranger is told the same as if there were no such duel.
pub fn duel(db: State, user_id: Str, id: Str) -> Duel {
  claim if succeeds {
    user_id == result.people.host_id
      or user_id == result.people.parent_id
      or user_id == result.people.toddler_id
  }

  if db.duels.get(id) is some(found) and found.people.has(user_id) { return found }
  fail calls.not_found("There's no such duel, or you aren't in it.")
}

pub fn side_of(people: People, user_id: Str) -> Side {
  if user_id == people.toddler_id { return :toddler }
  if user_id == people.parent_id { return :parent }
  fail calls.forbidden("You're hosting this duel, so you can only watch.")
}

// By id.
pub fn running_duels(db: State, user: User) -> Map<Text, Duel> {
  claim every _, found in result { is_in_duel(found, user.id) }

  db.duels.all_with_key(it => it.running, user.id).to_map()
}

// By id, with the latest first.
pub fn ended_duels(db: State, user: User, limit: Size) -> Map<Text, Duel> {
  claim every _, found in result { is_in_duel(found, user.id) }

  db.duels.all_by(it => it.ended).under(user.id).reversed().limit(limit).to_map()
}

// The same, without those that were called off.
pub fn scored_duels(db: State, user: User, limit: Size) -> Map<Text, Duel> {
  claim every _, found in result { is_in_duel(found, user.id) }

  db.duels.all_by(it => it.scored).under(user.id).reversed().limit(limit).to_map()
}

// ## Leaving a duel

pub fn may_give_up(duel: Duel, user_id: Str) -> Bool {
  duel.people.has_player(user_id) and duel.bedtime.ending is none and duel.bedtime.is_under_way()
}

// Returns none if they may. That the duel is over comes first, since the other reason says that it
// goes on.
pub fn why_not_call_off(duel: Duel, user_id: Str, now: Moment) -> Refusal? {
  if duel.bedtime.ending is not none { return :over }
  (is_host, plays) = (user_id == duel.people.host_id, duel.people.has_player(user_id))
  if is_host and not plays { return none }

  // A host who plays could otherwise deal again until they liked their secret.
  if plays and not is_host and not duel.bedtime.is_under_way() { return none }
  if is_waiting(duel, user_id) and now >= waiting.first_deadline(duel) { return none }
  :cant_call_off
}

// Returns none if they may. The reasons that no wait would mend come first.
pub fn why_not_claim_win(duel: Duel, user_id: Str, now: Moment) -> Refusal? {
  if duel.bedtime.ending is not none { return :over }
  if not duel.bedtime.is_under_way() { return :too_soon_to_claim }
  if is_waiting(duel, user_id) and now >= waiting.last_deadline(duel) { return none }
  :cant_claim
}

// Whether they play in a duel that's going on, and it's the other's move.
pub fn is_waiting(duel: Duel, user_id: Str) -> Bool {
  People { parent_id, toddler_id, .. } = duel.people
  waiting_id = if duel.bedtime.turn() is :toddler { parent_id } else { toddler_id }
  duel.bedtime.ending is none and user_id == waiting_id
}

pub fn wait_for(duel: Duel, user_id: Str, now: Moment) -> Wait {
  Wait(duel, now, duel.people.has_player(user_id))
}

// ## Secrets

pub fn seat(db: State, user: User, duel_id: Str) -> Seat {
  // What a player is shown is what they're judged by.
  spec drowsiness_row = db.drowsiness.row(duel_id)
  spec patience_row = db.patience.row(duel_id)
  claim match result {
    :toddler(shown) => holds(drowsiness_row, shown)
    :parent(shown) => holds(patience_row, shown)
    :host => drowsiness_row?.owner != user.id and patience_row?.owner != user.id
  }

  if own(user, db.drowsiness.get(duel_id)) is some(drowsiness) { return :toddler(drowsiness) }
  if own(user, db.patience.get(duel_id)) is some(patience) { return :parent(patience) }
  :host
}

// Returns none if the secret is someone else's.
pub fn own<T: Copy + Owned>(user: User, secret: Private<T>?) -> T? {
  claim if result is not none { secret?.owner == user.id }

  copy (try secret).read(private_rows.read_as(user.id))
}
