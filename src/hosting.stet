// Pairing two friends in a new duel.
import calls
import time
import server/backend { After, Tx, User }
import server/private_rows { Private }
import ../share/member { Member }
import ../share/secrets { Secrets }
import ./access
import ./account
import ./friends
import ./state { Duel, People, State }

const max_duels_a_day = 500

// Whom the user may pair: themselves, and then their friends.
export query candidates(user: User, db: State) -> List<Member> {
  [account.member(db, user.id)] + friends.list(user, db)
}

// If the user is already in a duel with the same parent and toddler, they get that one. So two
// friends who both ask for a rematch end up in the same duel.
pub data Started { id: Text, is_new: Bool }

// A transaction can't draw random numbers, so they're dealt first, and Pairing's `save` follows.
export mutation start(_user: User, parent_id: Text, toddler_id: Text) -> After<Pairing, Started> {
  // The deal can't be given away here, by a refusal or by who gets which seat.
  claim succeeds and result.value.parent_id == parent_id and result.value.toddler_id == toddler_id

  After(Pairing { parent_id, toddler_id, dealt: secrets.deal() })
}

pub data Pairing { parent_id: Text, toddler_id: Text, dealt: Secrets }

pub Pairing is backend.Change {
  fn save(self, user: User, edit db: State, edit tx: Tx) -> Started {
    spec host_id = (old tx).user_id
    spec today = time.date((old tx).now)
    spec is_valid = @parent_id != @toddler_id
      and (old db).may_seat(host_id, @parent_id)
      and (old db).may_seat(host_id, @toddler_id)
    spec has_room = (old db).duels.count_by(it => it.hosted, (host_id, today)) < 500
    claim if has_room { succeeds == is_valid } else if succeeds { is_valid and not result.is_new }

    // The players get the seats that were asked for, and each secret is saved in its own row.
    claim if succeeds and result.is_new {
      db.duels.row(result.id)?.people
          == People { host_id: tx.user_id, parent_id: @parent_id, toddler_id: @toddler_id }
        and db.has_secrets(result.id, @dealt)
    }

    if @parent_id == @toddler_id { fail calls.invalid("Choose two different people.") }
    people = People { host_id: tx.user_id, parent_id: @parent_id, toddler_id: @toddler_id }
    if not access.may_pair(db, people) { fail calls.forbidden("You can only pair your friends.") }
    if find_running(db, user, people) is some(id) { return Started { id, is_new: false } }
    if db.duels.count_by(it => it.hosted, (tx.user_id, time.date(tx.now))) >= max_duels_a_day {
      fail calls.forbidden("You've hosted {max_duels_a_day} duels today. Try again tomorrow.")
    }

    id = tx.new_id()
    db.duels.insert(id, Duel { people, moved_at: tx.now })
    db.drowsiness.insert(id, Private(@toddler_id, @dealt.drowsiness))
    db.patience.insert(id, Private(@parent_id, @dealt.patience))
    db.sleep_points.insert(id, Private(state.nobody, @dealt.sleep_point))
    Started { id, is_new: true }
  }
}

// Where the user stands with a duel that has this one's players in each other's seats.
pub type Rematch = begun(id: Text) | may_start | not_friends

export query rematch(user: User, db: State, id: Text) -> Rematch {
  People { parent_id, toddler_id, .. } = access.duel(db, user.id, id).people
  swapped = People { host_id: user.id, parent_id: toddler_id, toddler_id: parent_id }
  if find_running(db, user, swapped) is some(next_id) { return :begun(next_id) }
  if access.may_pair(db, swapped) { :may_start } else { :not_friends }
}

fn find_running(db: State, user: User, wanted: People) -> Text? {
  for id, duel in access.running_duels(db, user) {
    People { parent_id, toddler_id, .. } = duel.people
    if parent_id == wanted.parent_id and toddler_id == wanted.toddler_id { return id }
  }

  none
}
