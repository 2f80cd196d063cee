// Proves that a duel's screen gives away nobody else's secret. Nothing calls this.
import server/backend { User }
import server/private_rows { Private }
import server/store
import ../share/secrets { Secrets }
import ./duels { ShownDuel }
import ./state { State }

type Outcome<E> = replied(ShownDuel) | refused(E)

// Whichever duel a user asks for, they get the same reply or refusal if those of a duel's secrets
// that aren't theirs are swapped for any others.
pub fn shows_only_own_secret(
  edit db: State,
  user: User,
  asked_id: Text,
  id: Text,
  others: Secrets,
) -> ProofOnly<Bool> fails nothing {
  claim result

  before = outcome(() => duels.show(user, db, asked_id))
  swap_unless_own(edit db.drowsiness, user, id, others.drowsiness)
  swap_unless_own(edit db.patience, user, id, others.patience)
  swap_unless_own(edit db.sleep_points, user, id, others.sleep_point)
  after = outcome(() => duels.show(user, db, asked_id))
  proof_only(identical(before, after))
}

fn outcome<E>(ask: fn() -> ShownDuel fails E) -> Outcome<E> {
  :replied(ask() catch refusal { return :refused(refusal) })
}

fn swap_unless_own<T: store.Row + Copy + Owned>(
  edit table: store.Table<Text, Private<T>>,
  user: User,
  id: Text,
  other: T,
) {
  if table.get(id) is some(secret) and secret.owner != user.id {
    table.put(id, Private(secret.owner, other))
  }
}
