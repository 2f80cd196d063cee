// Who may see and do what. Queries and mutations get their rows from these functions, and don't
// test the user themselves.
import calls
import server/backend { User }
import ./state { State }

// ## Friends

pub fn friend_ids(db: State, user: User) -> List<Text> {
  db.friendships.all().under(user.id).keys().map(((_, friend_id)) => friend_id)
}

pub fn own_link(db: State, user: User) -> Text? { db.links.get(user.id) }

// A link works for whoever has it.
pub fn link_owner_id(db: State, code: Str) -> Text {
  (owner_id, _) = db.links.find(it => it.code, code)
    else fail calls.not_found("That link no longer works. Ask your friend for a new one.")
  owner_id
}

pub type Relation = yourself | friend | stranger

pub fn relation(db: State, user: User, other_id: Text) -> Relation {
  if other_id == user.id { return :yourself }
  if db.friendships.has((user.id, other_id)) { :friend } else { :stranger }
}
