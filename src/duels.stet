// One duel, as the people in it see it.
import server/backend { User }
import ../share/bedtime { Bedtime }
import ../share/seat { Seat }
import ./access
import ./account { Member, member }
import ./fair_play { is_in_duel }
import ./state { People, State }

pub data Cast { host: Member, parent: Member, toddler: Member }
pub data ShownDuel { id: Text, cast: Cast, bedtime: Bedtime, seat: Seat, called_off_by: Text? }

pub fn cast_of(db: State, people: People) -> Cast {
  Cast {
    host: member(db, people.host_id),
    parent: member(db, people.parent_id),
    toddler: member(db, people.toddler_id),
  }
}

export query show(user: User, db: State, id: Text) -> ShownDuel {
  claim succeeds == (db.duels.row(id) is some(it) and is_in_duel(it, user.id))
  claim if succeeds {
    db.duels.row(id)?.bedtime == result.bedtime and result.seat == access.seat(db, user, id)
  }

  duel = access.duel(db, user.id, id)
  seat = access.seat(db, user, id)
  called_off_by = duel.called_off_by.map(user_id => account.name_of(db, user_id))
  ShownDuel { id, cast: cast_of(db, duel.people), bedtime: duel.bedtime, seat, called_off_by }
}
