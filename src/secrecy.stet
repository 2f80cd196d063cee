// Proves that the server gives away nobody else's secret. Each proof makes one call in two worlds,
// which differ only in secrets, and compares what comes of it. Nothing calls these.
import server/backend { Now, Tx, User }
import server/private_rows { Private }
import server/store
import ../share/bedtime { Bundle, Ending, Remark }
import ../share/secrets { Secrets }
import ./duels
import ./hosting { Pairing }
import ./lobby
import ./moves
import ./scores
import ./state { State }

// A user gets the same reply or refusal from each query about duels, if those of any duel's secrets
// that aren't theirs are swapped for any others.
pub fn shows_only_own_secret(
  db: State,
  user: User,
  now: Now,
  asked_id: Text,
  id: Text,
  others: Secrets,
) -> ProofOnly<Bool> fails nothing {
  claim result

  other_db = with_secrets(db, id, others, kept_for: user.id)
  shown = ask_both(db, other_db, it => duels.show(user, it, asked_id))
  exits = ask_both(db, other_db, it => duels.exits(user, it, now, asked_id))
  rematch = ask_both(db, other_db, it => hosting.rematch(user, it, asked_id))
  running = ask_both(db, other_db, it => lobby.running(user, it, now))
  recent = ask_both(db, other_db, it => scores.recent(user, it))
  latest = ask_both(db, other_db, it => scores.latest_results(user, it))
  proof_only(
    agree(shown)
      and agree(exits)
      and agree(rematch)
      and agree(running)
      and agree(recent)
      and agree(latest)
  )
}

// Whatever is dealt, and whatever another duel's secrets are, the host gets the same reply or
// refusal, and only the secrets that are saved differ.
pub fn starting_tells_nothing(
  db: State,
  tx: Tx,
  user: User,
  pairing: Pairing,
  other_deal: Secrets,
  id: Text,
  others: Secrets,
) -> ProofOnly<Bool> fails nothing {
  claim result

  other_pairing = Pairing { ..pairing, dealt: other_deal }
  other_db = with_secrets(db, id, others)
  one = effect(db, tx, (edit it, edit change) => pairing.save(user, edit it, edit change))
  other =
    effect(other_db, tx, (edit it, edit change) => other_pairing.save(user, edit it, edit change))
  proof_only(look_alike(one, other))
}

pub fn offering_tells_nothing(
  db: State,
  tx: Tx,
  asked_id: Text,
  moves_seen: Int,
  treats: Bundle,
  remark: Remark,
  id: Text,
  others: Secrets,
) -> ProofOnly<Bool> fails nothing {
  claim result

  (one, other) = change_both(db, with_secrets(db, id, others), tx, (edit it, edit change) => {
    moves.propose(edit it, edit change, asked_id, moves_seen, treats, remark)
  })

  proof_only(look_alike(one, other))
}

pub fn calling_off_tells_nothing(
  db: State,
  tx: Tx,
  asked_id: Text,
  id: Text,
  others: Secrets,
) -> ProofOnly<Bool> fails nothing {
  claim result

  (one, other) = change_both(db, with_secrets(db, id, others), tx, (edit it, edit change) => {
    moves.call_off(edit it, edit change, asked_id)
  })

  proof_only(look_alike(one, other))
}

pub fn giving_up_tells_nothing(
  db: State,
  tx: Tx,
  asked_id: Text,
  id: Text,
  others: Secrets,
) -> ProofOnly<Bool> fails nothing {
  claim result

  (one, other) = change_both(db, with_secrets(db, id, others), tx, (edit it, edit change) => {
    moves.give_up(edit it, edit change, asked_id)
  })

  proof_only(look_alike(one, other))
}

pub fn claiming_tells_nothing(
  db: State,
  tx: Tx,
  asked_id: Text,
  id: Text,
  others: Secrets,
) -> ProofOnly<Bool> fails nothing {
  claim result

  (one, other) = change_both(db, with_secrets(db, id, others), tx, (edit it, edit change) => {
    moves.claim_win(edit it, edit change, asked_id)
  })

  proof_only(look_alike(one, other))
}

// An acceptance gets the same reply or refusal whatever the secrets are. If it gives as many treats
// and has the same ending, it saves just the same too. `State.rules` says what those have to be.
pub fn accepting_tells_only_the_verdict(
  db: State,
  tx: Tx,
  asked_id: Text,
  offer_number: Int,
  id: Text,
  others: Secrets,
) -> ProofOnly<Bool> fails nothing {
  claim result

  (one, other) = change_both(db, with_secrets(db, id, others), tx, (edit it, edit change) => {
    moves.accept(edit it, edit change, asked_id, offer_number)
  })

  went_alike = progress(one.db, asked_id) == progress(other.db, asked_id)
  proof_only(identical(one.outcome, other.outcome) and (not went_alike or look_alike(one, other)))
}

// ## Comparing the two worlds

fn progress(db: State, id: Text) -> (Int, Ending?)? {
  bedtime = (try db.duels.get(id)).bedtime
  (bedtime.given.size, bedtime.ending)
}

// All that comes of a mutation.
data Effect<T, E> { outcome: Outcome<T, E>, db: State, tx: Tx }

fn effect<T, E>(db: State, tx: Tx, mutate: fn(edit State, edit Tx) -> T fails E) -> Effect<T, E> {
  var own_db = copy db, own_tx = copy tx
  ended = outcome(() => mutate(edit own_db, edit own_tx))
  Effect { outcome: ended, db: own_db, tx: own_tx }
}

fn change_both<T, E>(
  one: State,
  other: State,
  tx: Tx,
  mutate: fn(edit State, edit Tx) -> T fails E,
) -> (Effect<T, E>, Effect<T, E>) {
  (effect(one, tx, mutate), effect(other, tx, mutate))
}

// Whether they differ in nothing but the tables of secrets.
spec fn look_alike<T, E>(one: Effect<T, E>, other: Effect<T, E>) -> Bool {
  // A new table won't compile until it's listed here.
  State { names, friendships, links, duels: rows, drowsiness: _, patience: _, sleep_points: _ } =
    one.db
  identical(one.outcome, other.outcome)
    and identical(one.tx, other.tx)
    and identical(names, other.db.names)
    and identical(friendships, other.db.friendships)
    and identical(links, other.db.links)
    and identical(rows, other.db.duels)
}

spec fn agree<T>(pair: (T, T)) -> Bool { identical(pair.0, pair.1) }

fn ask_both<T, E>(
  one: State,
  other: State,
  ask: fn(State) -> T fails E,
) -> (Outcome<T, E>, Outcome<T, E>) {
  (outcome(() => ask(one)), outcome(() => ask(other)))
}

type Outcome<T, E> = replied(T) | refused(E)

fn outcome<T, E>(call: fn() -> T fails E) -> Outcome<T, E> {
  :replied(call() catch refusal { return :refused(refusal) })
}

// A copy of `db` in which one duel has other secrets, apart from any that `kept_for` owns.
fn with_secrets(db: State, id: Text, others: Secrets, kept_for: Text? = none) -> State {
  var other_db = copy db
  swap(edit other_db.drowsiness, id, others.drowsiness, kept_for)
  swap(edit other_db.patience, id, others.patience, kept_for)
  swap(edit other_db.sleep_points, id, others.sleep_point, kept_for)
  other_db
}

fn swap<T: store.Row + Copy + Owned>(
  edit table: store.Table<Text, Private<T>>,
  id: Text,
  other: T,
  kept_for: Text?,
) {
  if table.get(id) is some(secret) and kept_for != secret.owner {
    table.put(id, Private(secret.owner, other))
  }
}
