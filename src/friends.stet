// A member's friends, who are the people that they may pair in a duel.
import calls
import unicode
import server/backend { Tx, User }
import ../share/member { Member }
import ../share/name { Name }
import ./access
import ./account
import ./state { State, database }

// Whose link someone has opened.
pub data Inviter { name: Name, relation: access.Relation }

// No two of them have the same name here.
export query list(user: User, db: State) -> List<Member> {
  oldest_first = access.friend_ids(db, user).map(id => account.member(db, id))
  number_namesakes(oldest_first).sorted_by(friend => unicode.lower(Str(friend.name)))
}

// The first Sam stays "Sam". Later ones are "Sam (2)" and so on, skipping anyone's real name.
fn number_namesakes(take members: List<Member>) -> List<Member> {
  real_names = Set.of(members.map(member => namesake_key(member.name)))
  var last_numbers = Map<Text, Int>()
  for edit member in members {
    name = namesake_key(member.name)
    edit number = last_numbers.get_or_insert(name, 0)
    number += 1
    if number == 1 { continue }
    while real_names.has("{name} ({number})") { number += 1 }
    member.name = Name("{name} ({number})")
  }

  members
}

// Names are compared by this. "Sam " looks just like "Sam", so it counts as a namesake.
fn namesake_key(name: Name) -> Text { unicode.nfc(unicode.words(Str(name)).join(" ")) }

export query my_link(user: User, db: State) -> Text? {
  claim succeeds and result == db.links.row(user.id)

  access.own_link(db, user)
}

// Any link that the user had before stops working.
export mutation make_link(user: User, edit db: State, edit tx: Tx) {
  db.links.put(user.id, tx.new_id())
}

// A query that takes `db` can't read the accounts too.
export query inviter(user: User, code: Text) -> Inviter {
  db = database.state()
  id = access.link_owner_id(db, database.members(), code)
  Inviter { name: account.name_of(db, id), relation: access.relation(db, user, id) }
}

export mutation add(user: User, edit db: State, edit tx: Tx, code: Text) {
  // The user gains one friend, whose link has this code and who isn't disabled, and nobody else.
  claim every other_id: Text {
    are_friends(db, user.id, other_id)
      == (are_friends(old db, user.id, other_id)
        or (other_id != user.id
          and (old db).links.row(other_id) == code
          and tx.members.get(other_id)?.disabled != true))
  }

  id = access.link_owner_id(db, tx.members, code)
  match access.relation(db, user, id) {
    :yourself => fail calls.invalid("That's your own link. Send it to a friend.")
    :friend => return
    :stranger => db.befriend(user.id, id, tx.now)
  }
}

// The user's link goes too, or whoever was removed could use it to come straight back.
export mutation remove(user: User, edit db: State, id: Text) {
  // Whatever the other has done meanwhile, they end up with no way back.
  claim succeeds and db.links.row(user.id) is none
  claim every other_id: Text {
    are_friends(db, user.id, other_id)
      == (other_id != id and are_friends(old db, user.id, other_id))
  }

  db.unfriend(user.id, id)
  db.links.remove(user.id)
}

spec fn are_friends(db: State, one_id: Text, other_id: Text) -> Bool {
  db.friendships.row((one_id, other_id)) is not none
}
