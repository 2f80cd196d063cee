// Proves that the server gives away nobody else's secret. Each proof makes one call in two worlds,
// which differ only in secrets, and compares what comes of it. Nothing calls these.
import server/backend { Tx, User }
import server/private_rows { Private }
import server/store
import ../share/secrets { Secrets }
import ./duels
import ./hosting { Pairing }
import ./lobby
import ./moves
import ./scores
import ./state { State }

// A user gets the same reply or refusal from each query about duels, if those of any duel's secrets
// that aren't theirs are swapped for any others.
pub fn shows_only_own_secret(
  db: State,
  user: User,
  asked_id: Text,
  id: Text,
  others: Secrets,
) -> ProofOnly<Bool> fails nothing {
  claim result

  other_db = with_secrets(db, id, others, kept_for: user.id)
  shown = ask_both(db, other_db, it => duels.show(user, it, asked_id))
  rematch = ask_both(db, other_db, it => hosting.rematch(user, it, asked_id))
  running = ask_both(db, other_db, it => lobby.running(user, it))
  recent = ask_both(db, other_db, it => scores.recent(user, it))
  latest = ask_both(db, other_db, it => scores.latest_results(user, it))
  proof_only(agree(shown) and agree(rematch) and agree(running) and agree(recent) and agree(latest))
}

spec fn agree<T>(pair: (T, T)) -> Bool { identical(pair.0, pair.1) }

fn ask_both<T, E>(
  one: State,
  other: State,
  ask: fn(State) -> T fails E,
) -> (Outcome<T, E>, Outcome<T, E>) {
  (outcome(() => ask(one)), outcome(() => ask(other)))
}

type Outcome<T, E> = replied(T) | refused(E)

fn outcome<T, E>(call: fn() -> T fails E) -> Outcome<T, E> {
  :replied(call() catch refusal { return :refused(refusal) })
}

// A copy of `db` in which one duel has other secrets, apart from any that `kept_for` owns.
fn with_secrets(db: State, id: Text, others: Secrets, kept_for: Text? = none) -> State {
  var other_db = copy db
  swap(edit other_db.drowsiness, id, others.drowsiness, kept_for)
  swap(edit other_db.patience, id, others.patience, kept_for)
  swap(edit other_db.sleep_points, id, others.sleep_point, kept_for)
  other_db
}

fn swap<T: store.Row + Copy + Owned>(
  edit table: store.Table<Text, Private<T>>,
  id: Text,
  other: T,
  kept_for: Text?,
) {
  if table.get(id) is some(secret) and kept_for != secret.owner {
    table.put(id, Private(secret.owner, other))
  }
}
