// What people do in a duel. share/bedtime.stet decides whether each move is allowed, and
// access.stet who may leave, and when.
import calls
import server/backend { Tx }
import ../share/bedtime { Bundle, Offer, Refusal, Remark }
import ./access
import ./fair_play { allows_calling_off, allows_claiming, allows_giving_up, is_turn_of, player_id }
import ./state { Duel, State }

// `moves_seen` is the duel's `move_count` as the player's screen showed it, so that nobody turns
// down an offer that they haven't seen.
export mutation propose(
  edit db: State,
  edit tx: Tx,
  id: Text,
  moves_seen: Int,
  treats: Bundle,
  remark: Remark,
) {
  spec found = (old db).duels.row(id)
  claim succeeds
    == (found is some(it)
      and is_turn_of(it, tx.user_id)
      and moves_seen == it.bedtime.move_count()
      and it.bedtime.allows_offer(treats))
  claim if succeeds and found is some(it) {
    db.duels.row(id) is some(saved)
      and saved.bedtime.offers == it.bedtime.offers + [Offer { treats, remark }]
  }

  var duel = access.duel(db, tx.user_id, id)
  side = access.side_of(duel.people, tx.user_id)
  if moves_seen != duel.bedtime.move_count() {
    fail calls.invalid("The duel has moved on since you last saw it. Take another look.")
  }

  duel.bedtime.propose(side, treats, remark) catch refusal { refuse(refusal) }
  save(edit db, tx, id, duel)
}

// This is the only export that opens all three saved secrets. All that it lets out is how many of
// the treats were given, and how the duel ended if it did.
export mutation accept(edit db: State, edit tx: Tx, id: Text, offer_number: Int) {
  spec found = (old db).duels.row(id)
  claim succeeds
    == (found is some(it)
      and is_turn_of(it, tx.user_id)
      and it.bedtime.allows_accepting(offer_number))
  claim if succeeds {
    db.duels.row(id)?.bedtime.offers.get(offer_number - 1)?.is_accepted == true
  }

  var duel = access.duel(db, tx.user_id, id)
  side = access.side_of(duel.people, tx.user_id)
  hidden = db.open_secrets(id) else panic("a duel's secrets are saved with it")
  duel.bedtime.accept(side, offer_number, hidden) catch refusal { refuse(refusal) }
  save(edit db, tx, id, duel)
}

export mutation call_off(edit db: State, edit tx: Tx, id: Text) {
  spec found = (old db).duels.row(id)
  claim succeeds
    == (found is some(it)
      and it.bedtime.ending is none
      and allows_calling_off(it, tx.user_id, tx.now))
  claim if succeeds { db.duels.row(id)?.bedtime.ending == some(:called_off) }

  var duel = access.duel(db, tx.user_id, id)
  if access.why_not_call_off(duel, tx.user_id, tx.now) is some(refusal) { refuse(refusal) }
  duel.bedtime.call_off() catch refusal { refuse(refusal) }
  duel.called_off_by = tx.user_id
  save(edit db, tx, id, duel)
}

export mutation give_up(edit db: State, edit tx: Tx, id: Text) {
  spec found = (old db).duels.row(id)
  claim succeeds
    == (found is some(it) and it.bedtime.ending is none and allows_giving_up(it, tx.user_id))
  claim if succeeds {
    db.duels.row(id) is some(saved)
      and saved.bedtime.ending is some(:given_up(side))
      and player_id(saved, side) == tx.user_id
  }

  var duel = access.duel(db, tx.user_id, id)
  side = access.side_of(duel.people, tx.user_id)
  duel.bedtime.give_up(side) catch refusal { refuse(refusal) }
  save(edit db, tx, id, duel)
}

export mutation claim_win(edit db: State, edit tx: Tx, id: Text) {
  spec found = (old db).duels.row(id)
  claim succeeds
    == (found is some(it) and it.bedtime.ending is none and allows_claiming(it, tx.user_id, tx.now))
  claim if succeeds {
    db.duels.row(id) is some(saved)
      and saved.bedtime.ending is some(:abandoned(side))
      and player_id(saved, side.other()) == tx.user_id
  }

  var duel = access.duel(db, tx.user_id, id)
  if access.why_not_claim_win(duel, tx.user_id, tx.now) is some(refusal) { refuse(refusal) }
  duel.bedtime.claim_win() catch refusal { refuse(refusal) }
  save(edit db, tx, id, duel)
}

fn refuse(refusal: Refusal) -> never { fail calls.invalid(refusal.message) }

fn save(edit db: State, tx: Tx, id: Str, take duel: Duel) {
  db.duels.put(id, Duel { ..duel, moved_at: tx.now })
}
