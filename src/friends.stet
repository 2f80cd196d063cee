// A member's friends, who are the people that they may pair in a duel.
import unicode
import server/backend { User }
import ./access
import ./account
import ./state { State }

pub data Friend { key id: Text, name: Text }

export query list(user: User, db: State) -> List<Friend> {
  access.friend_ids(db, user)
    .map(id => Friend { id, name: account.name_of(db, id) })
    .sorted_by(friend => unicode.lower(friend.name))
}
