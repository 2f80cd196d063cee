// What people do in a duel. share/bedtime.stet decides whether each move is allowed.
import calls
import server/backend { Tx }
import ../share/bedtime { Bundle, Refusal, Remark }
import ./access
import ./state { Duel, State }

// `moves_seen` is the duel's `move_count` as the player's screen showed it, so that nobody turns
// down an offer that they haven't seen.
export mutation propose(
  edit db: State,
  edit tx: Tx,
  id: Text,
  moves_seen: Int,
  treats: Bundle,
  remark: Remark,
) {
  var duel = access.duel(db, tx.user_id, id)
  side = access.side_of(duel.people, tx.user_id)
  if moves_seen != duel.bedtime.move_count() {
    fail calls.invalid("The duel has moved on since you last saw it. Take another look.")
  }

  duel.bedtime.propose(side, treats, remark) catch refusal { refuse(refusal) }
  save(edit db, tx, id, duel)
}

// This is the only export that opens all three saved secrets. All that it lets out is how many of
// the treats were given, and how the duel ended if it did.
export mutation accept(edit db: State, edit tx: Tx, id: Text, offer_number: Int) {
  var duel = access.duel(db, tx.user_id, id)
  side = access.side_of(duel.people, tx.user_id)
  hidden = db.open_secrets(id) else panic("a duel's secrets are saved with it")
  duel.bedtime.accept(side, offer_number, hidden) catch refusal { refuse(refusal) }
  save(edit db, tx, id, duel)
}

export mutation call_off(edit db: State, edit tx: Tx, id: Text) {
  var duel = access.duel(db, tx.user_id, id)
  duel.bedtime.call_off() catch refusal { refuse(refusal) }
  duel.called_off_by = tx.user_id
  save(edit db, tx, id, duel)
}

fn refuse(refusal: Refusal) -> never { fail calls.invalid(refusal.message) }

fn save(edit db: State, tx: Tx, id: Str, take duel: Duel) {
  db.duels.put(id, Duel { ..duel, moved_at: tx.now })
}
