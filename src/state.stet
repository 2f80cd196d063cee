// What the server saves, and the rules that it follows. Rows are held in memory, and each change is
// synced to a log on disk before the reply is sent.
import time
import server/members
import server/private_rows { Private }
import server/saved_state
import server/store
import ../share/bedtime { Bedtime }
import ../share/secrets { Drowsiness, Secrets }
import ./roles { Role }
import ./store_rules

// A form shows the message that follows each `where`.
pub type UserName = Text
  where not it.is_blank() and it.char_count() <= 100, "Enter a name of up to 100 characters."

pub data LinkIndexes { code: store.Index<Text> }

pub LinkIndexes is store.Indexes<Text, Text> {
  fn add_keys(edit self, _user_id: Text, code: Text) { @code.add_unique(code) }
}

pub data People { host_id: Text, parent_id: Text, toddler_id: Text } where parent_id != toddler_id

pub fn People.has(self, user_id: Str) -> Bool {
  user_id == @host_id or user_id == @parent_id or user_id == @toddler_id
}

pub fn People.has_player(self, user_id: Str) -> Bool {
  user_id == @parent_id or user_id == @toddler_id
}

pub data Duel {
  people: People,
  bedtime: Bedtime = Bedtime {},
  moved_at: Moment,
  called_off_by: Text? = none,
}

pub data DuelIndexes {
  // Each person's duels that are going on, and the rest by when they ended.
  running: store.Index<Text>,
  ended: store.Index<(Text, Moment)>,
  scored: store.Index<(Text, Moment)>,  // those in `ended` that were won or lost

  // Each host's duels, by the day in UTC of their start or their latest move.
  hosted: store.Index<(Text, time.Date)>,
}

pub DuelIndexes is store.Indexes<Text, Duel> {
  fn add_keys(edit self, _id: Text, duel: Duel) {
    // With a loop here, a proof wouldn't know whose duels a walk of `ended` finds.
    People { host_id, parent_id, toddler_id } = duel.people
    @add_for(parent_id, duel)
    @add_for(toddler_id, duel)
    if host_id != parent_id and host_id != toddler_id { @add_for(host_id, duel) }
    @hosted.add((host_id, time.date(duel.moved_at)))
  }
}

fn DuelIndexes.add_for(edit self, user_id: Text, duel: Duel) {
  ending = duel.bedtime.ending else return @running.add(user_id)
  @ended.add((user_id, duel.moved_at))
  if ending.is_scored() { @scored.add((user_id, duel.moved_at)) }
}

// The owner of a secret that no user may see.
pub const nobody = "nobody"

pub type State {
  // By user id. Show these to others, and not email addresses.
  pub names: store.Table<Text, UserName> = store.Table(),

  // When two people became friends, by their ids. Each friendship has a row in each direction.
  // Other modules can only edit it by `befriend` and `unfriend`.
  pub readonly friendships: store.Table<(Text, Text), Moment> = store.Table(),

  // The code in each member's link for making friends, by user id.
  pub links: store.Table<Text, Text, store.InMemory, LinkIndexes> = store.Table(),
  pub duels: store.Table<Text, Duel, store.InMemory, DuelIndexes> = store.Table(),  // by id

  // A duel's secrets, by its id. They belong to its toddler, to its parent and to nobody.
  pub drowsiness: store.Table<Text, Private<Drowsiness>> = store.Table(),
  pub patience: store.Table<Text, Private<Int>> = store.Table(),
  pub sleep_points: store.Table<Text, Private<Int>> = store.Table(),
}

pub State is store.Tables

// A claim in main.stet lists who may call this.
pub fn State.befriend(edit self, one_id: Str, other_id: Str, now: Moment) {
  @friendships.put((one_id, other_id), now)
  @friendships.put((other_id, one_id), now)
}

pub fn State.unfriend(edit self, one_id: Str, other_id: Str) {
  @friendships.remove((one_id, other_id))
  @friendships.remove((other_id, one_id))
}

pub fn State.may_seat(self, host_id: Text, player_id: Text) -> Bool {
  // The rules and the code both call this, so only this claim would notice a mistake in it.
  claim result == (player_id == host_id or @friendships.row((host_id, player_id)) is not none)

  player_id == host_id or @friendships.has((host_id, player_id))
}

// A claim in main.stet lists who may call this.
pub fn State.open_secrets(self, duel_id: Str) -> Secrets? {
  // The rules and the code both call this, so only these claims would notice a mistake in it.
  claim (result is none)
    == (@drowsiness.row(duel_id) is none
      or @patience.row(duel_id) is none
      or @sleep_points.row(duel_id) is none)
  claim if result is some(hidden) { @has_secrets(duel_id, hidden) }

  Secrets {
    drowsiness: unseal(try @drowsiness.get(duel_id)),
    patience: unseal(try @patience.get(duel_id)),
    sleep_point: unseal(try @sleep_points.get(duel_id)),
  }
}

pub spec fn State.has_secrets(self, duel_id: Str, hidden: Secrets) -> Bool {
  holds(@drowsiness.row(duel_id), hidden.drowsiness)
    and holds(@patience.row(duel_id), hidden.patience)
    and holds(@sleep_points.row(duel_id), hidden.sleep_point)
}

pub spec fn holds<T: Copy + Owned>(row: Private<T>?, secret: T) -> Bool {
  row is some(sealed) and identical(sealed, Private(sealed.owner, secret))
}

fn unseal<T: Copy + Owned>(sealed: Private<T>) -> T {
  sealed.read(private_rows.read_as(sealed.owner)) else never
}

pub const database = saved_state.Database<State>.new()

// Users sign in with an email address that they've shown is theirs. Their session is in a cookie.
pub const store_options: saved_state.Options = saved_state.Options {
  members: members.Options {
    token_transport: :cookie,
    names: :confirmed_emails,
    // So that an admin who leaves can be removed by another. Any admin can then demote or disable
    // the rest.
    top_role: Role.admin.rank(),
  },
}

pub State is saved_state.Stored {
  keeps_members = true
  keeps_jobs = true
  staff_role = Role.staff.rank()  // The lowest rank for an export that takes `Staff`.

  // This runs after every change, whichever mutation, job or sign-up made it. If a rule is broken,
  // nothing is saved.
  fn rules(before: State, after: State, edit tx: saved_state.Tx) {
    // A new table won't compile until it's listed here, as a reminder to give it rules.
    State {
      names,
      friendships: _,
      links: _,
      duels: _,
      drowsiness: _,
      patience: _,
      sleep_points: _,
    } = after

    kept = tx.keeps_rule(
      "only staff can set someone else's name",
      names.all_changes(before.names, (member_id, _, _) => member_id == tx.user_id)
        or tx.role >= Role.staff.rank(),
    )
    proved require kept

    store_rules.for_friends(before, after, edit tx)
    store_rules.for_hosting(before, after, edit tx)
    store_rules.for_secrets(before, after, edit tx)
    store_rules.for_moves(before, after, edit tx)
    store_rules.for_leaving(before, after, edit tx)
  }

  fn invariants(before: State, after: State, edit checks: saved_state.Checks) {
    is_mutual = after.friendships.all_changes(before.friendships, (pair, _, _) => {
      after.friendships.has(pair) == after.friendships.has((pair.1, pair.0))
    })

    kept_mutual = checks.keeps_rule("friendship goes both ways", is_mutual)
    proved require kept_mutual

    // Only a new duel is tested, since `rules` keeps its people and its secrets from changing.
    are_dealt = after.duels.all_changes(before.duels, (id, old_duel, new_duel) => {
      (none, some(duel)) = (old_duel, new_duel) else return true
      after.drowsiness.get(id)?.owner == duel.people.toddler_id
        and after.patience.get(id)?.owner == duel.people.parent_id
        and after.sleep_points.get(id)?.owner == nobody
    })

    kept_dealt = checks.keeps_rule("every duel has its three secrets", are_dealt)
    proved require kept_dealt
  }
}
