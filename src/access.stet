// Who may see and do what. Queries and mutations get their rows from these functions, and don't
// test the user themselves.
import server/backend { User }
import ./state { State }

// ## Friends

pub fn friend_ids(db: State, user: User) -> List<Text> {
  db.friendships.all().under(user.id).keys().map(((_, friend_id)) => friend_id)
}
