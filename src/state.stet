// What the server saves, and the rules that it follows. Rows are held in memory, and each change is
// synced to a log on disk before the reply is sent.
import time
import server/members
import server/private_rows { Private }
import server/saved_state
import server/store
import ../share/bedtime { Bedtime }
import ../share/secrets { Drowsiness, Secrets }
import ./fair_play
import ./roles { Role }

// A form shows the message that follows each `where`.
pub type UserName = Text
  where not it.is_blank() and it.char_count() <= 100, "Enter a name of up to 100 characters."

pub data LinkIndexes { code: store.Index<Text> }

pub LinkIndexes is store.Indexes<Text, Text> {
  fn add_keys(edit self, _user_id: Text, code: Text) { @code.add_unique(code) }
}

pub data People { host_id: Text, parent_id: Text, toddler_id: Text } where parent_id != toddler_id

pub fn People.has(self, user_id: Str) -> Bool {
  user_id == @host_id or user_id == @parent_id or user_id == @toddler_id
}

pub fn People.has_player(self, user_id: Str) -> Bool {
  user_id == @parent_id or user_id == @toddler_id
}

pub data Duel {
  people: People,
  bedtime: Bedtime = Bedtime {},
  moved_at: Moment,
  called_off_by: Text? = none,
}

pub data DuelIndexes {
  // Each person's duels that are going on, and the rest by when they ended.
  running: store.Index<Text>,
  ended: store.Index<(Text, Moment)>,
  scored: store.Index<(Text, Moment)>,  // those in `ended` that were won or lost

  // Each host's duels, by the day in UTC of their start or their latest move.
  hosted: store.Index<(Text, time.Date)>,
}

pub DuelIndexes is store.Indexes<Text, Duel> {
  fn add_keys(edit self, _id: Text, duel: Duel) {
    // With a loop here, a proof wouldn't know whose duels a walk of `ended` finds.
    People { host_id, parent_id, toddler_id } = duel.people
    @add_for(parent_id, duel)
    @add_for(toddler_id, duel)
    if host_id != parent_id and host_id != toddler_id { @add_for(host_id, duel) }
    @hosted.add((host_id, time.date(duel.moved_at)))
  }
}

fn DuelIndexes.add_for(edit self, user_id: Text, duel: Duel) {
  ending = duel.bedtime.ending else return @running.add(user_id)
  @ended.add((user_id, duel.moved_at))
  if ending.is_scored() { @scored.add((user_id, duel.moved_at)) }
}

// The owner of a secret that no user may see.
pub const nobody = "nobody"

pub type State {
  // By user id. Show these to others, and not email addresses.
  pub names: store.Table<Text, UserName> = store.Table(),

  // When two people became friends, by their ids. Each friendship has a row in each direction.
  // Other modules can only edit it by `befriend` and `unfriend`.
  pub readonly friendships: store.Table<(Text, Text), Moment> = store.Table(),

  // The code in each member's link for making friends, by user id.
  pub links: store.Table<Text, Text, store.InMemory, LinkIndexes> = store.Table(),
  pub duels: store.Table<Text, Duel, store.InMemory, DuelIndexes> = store.Table(),  // by id

  // A duel's secrets, by its id. They belong to its toddler, to its parent and to nobody.
  pub drowsiness: store.Table<Text, Private<Drowsiness>> = store.Table(),
  pub patience: store.Table<Text, Private<Int>> = store.Table(),
  pub sleep_points: store.Table<Text, Private<Int>> = store.Table(),
}

pub State is store.Tables

// A claim in main.stet lists who may call this.
pub fn State.befriend(edit self, one_id: Str, other_id: Str, now: Moment) {
  @friendships.put((one_id, other_id), now)
  @friendships.put((other_id, one_id), now)
}

pub fn State.unfriend(edit self, one_id: Str, other_id: Str) {
  @friendships.remove((one_id, other_id))
  @friendships.remove((other_id, one_id))
}

pub fn State.may_seat(self, host_id: Text, player_id: Text) -> Bool {
  // The rules and the code both call this, so only this claim would notice a mistake in it.
  claim result == (player_id == host_id or @friendships.row((host_id, player_id)) is not none)

  player_id == host_id or @friendships.has((host_id, player_id))
}

// A claim in main.stet lists who may call this.
pub fn State.open_secrets(self, duel_id: Str) -> Secrets? {
  // The rules and the code both call this, so only these claims would notice a mistake in it.
  claim (result is none)
    == (@drowsiness.row(duel_id) is none
      or @patience.row(duel_id) is none
      or @sleep_points.row(duel_id) is none)
  claim if result is some(hidden) { @has_secrets(duel_id, hidden) }

  Secrets {
    drowsiness: unseal(try @drowsiness.get(duel_id)),
    patience: unseal(try @patience.get(duel_id)),
    sleep_point: unseal(try @sleep_points.get(duel_id)),
  }
}

pub spec fn State.has_secrets(self, duel_id: Str, hidden: Secrets) -> Bool {
  holds(@drowsiness.row(duel_id), hidden.drowsiness)
    and holds(@patience.row(duel_id), hidden.patience)
    and holds(@sleep_points.row(duel_id), hidden.sleep_point)
}

pub spec fn holds<T: Copy + Owned>(row: Private<T>?, secret: T) -> Bool {
  row is some(sealed) and identical(sealed, Private(sealed.owner, secret))
}

fn unseal<T: Copy + Owned>(sealed: Private<T>) -> T {
  sealed.read(private_rows.read_as(sealed.owner)) else never
}

pub const database = saved_state.Database<State>.new()

// Users sign in with an email address that they've shown is theirs. Their session is in a cookie.
pub const store_options: saved_state.Options = saved_state.Options {
  members: members.Options {
    token_transport: :cookie,
    names: :confirmed_emails,
    // So that an admin who leaves can be removed by another. Any admin can then demote or disable
    // the rest.
    top_role: Role.admin.rank(),
  },
}

pub State is saved_state.Stored {
  keeps_members = true
  keeps_jobs = true
  staff_role = Role.staff.rank()  // The lowest rank for an export that takes `Staff`.

  // This runs after every change, whichever mutation, job or sign-up made it. If a rule is broken,
  // nothing is saved.
  fn rules(before: State, after: State, edit tx: saved_state.Tx) {
    // A new table won't compile until it's listed here. Give it a rule, or write `name: _`.
    State { names, friendships, links, duels, drowsiness, patience, sleep_points } = after

    only_own_name = names.all_changes(before.names, (member_id, _, _) => member_id == tx.user_id)
    kept_names = tx.keeps_rule(
      "only staff can set someone else's name",
      only_own_name or tx.role >= Role.staff.rank(),
    )
    proved require kept_names

    own_friendships = friendships.all_changes(before.friendships, (pair, _, _) => {
      pair.0 == tx.user_id or pair.1 == tx.user_id
    })

    kept_friendships = tx.keeps_rule("nobody makes or ends others' friendships", own_friendships)
    proved require kept_friendships

    // A rule can't see which code was sent. `friends.add` claims that it was that link's.
    by_link = friendships.all_changes(before.friendships, (pair, _, since) => {
      since is none or (pair.0 != pair.1 and (pair.0 == tx.user_id or before.links.has(pair.0)))
    })

    kept_by_link = tx.keeps_rule("a new friend is someone else, who has a link", by_link)
    proved require kept_by_link

    are_enabled = friendships.all_changes(before.friendships, (pair, _, since) => {
      since is none or pair.0 == tx.user_id or tx.members.get(pair.0)?.disabled != true
    })

    kept_enabled = tx.keeps_rule("nobody befriends a disabled member", are_enabled)
    proved require kept_enabled

    ends_link = friendships.all_changes(before.friendships, (_, _, since) => {
      since is not none or not links.has(tx.user_id)
    })

    kept_ends_link = tx.keeps_rule("removing a friend ends one's link", ends_link)
    proved require kept_ends_link

    own_link = links.all_changes(before.links, (owner_id, _, _) => owner_id == tx.user_id)
    kept_links = tx.keeps_rule("only its owner can change a link", own_link)
    proved require kept_links

    pairs_friends = duels.all_changes(before.duels, (_, old_duel, new_duel) => {
      people = new_duel?.people else return false
      if old_duel is some(earlier) { return people == earlier.people }
      people.host_id == tx.user_id
        and before.may_seat(people.host_id, people.parent_id)
        and before.may_seat(people.host_id, people.toddler_id)
    })

    kept_pairs = tx.keeps_rule("a host pairs their own friends, who then stay", pairs_friends)
    proved require kept_pairs

    // A duel is never removed, so this is what keeps one member from filling the server.
    within_quota = duels.all_changes(before.duels, (_, old_duel, new_duel) => {
      duel = new_duel else return true
      today = (duel.people.host_id, time.date(tx.now))
      duel.moved_at == tx.now
        and (old_duel is not none or duels.count_by(it => it.hosted, today) <= 500)
    })

    kept_quota = tx.keeps_rule("a host starts at most 500 duels in a day", within_quota)
    proved require kept_quota

    right_owners = drowsiness.all_changes(before.drowsiness, (id, _, row) => {
      row?.owner == duels.get(id)?.people.toddler_id
    })
      and patience.all_changes(before.patience, (id, _, row) => {
        row?.owner == duels.get(id)?.people.parent_id
      })
      and sleep_points.all_new_values(before.sleep_points, row => row.owner, id => id == nobody)
    kept_owners = tx.keeps_rule("each secret is dealt to the right player", right_owners)
    proved require kept_owners

    are_fixed = drowsiness.all_old_rows(before.drowsiness, _ => false)
      and patience.all_old_rows(before.patience, _ => false)
      and sleep_points.all_old_rows(before.sleep_points, _ => false)
    kept_fixed = tx.keeps_rule("a duel's secrets never change", are_fixed)
    proved require kept_fixed

    stays_ended = all_moves(before, after, fair_play.stays_ended)
    kept_ended = tx.keeps_rule("a duel that has ended never changes", stays_ended)
    proved require kept_ended

    by_its_people = all_moves(before, after, (duel, _) => fair_play.is_in_duel(duel, tx.user_id))
    kept_people = tx.keeps_rule("only its host and its players change a duel", by_its_people)
    proved require kept_people

    is_named = all_moves(before, after, (a, b) => fair_play.names_who_called_off(a, b, tx.user_id))
    kept_named = tx.keeps_rule("a duel names whoever called it off", is_named)
    proved require kept_named

    in_turn = all_moves(before, after, (a, b) => fair_play.offers_in_turn(a, b, tx.user_id))
    kept_turns = tx.keeps_rule("the players take turns to make offers", in_turn)
    proved require kept_turns

    within_limits = all_moves(before, after, fair_play.offers_within_limits)
    kept_limits = tx.keeps_rule("an offer keeps to the limits", within_limits)
    proved require kept_limits

    has_veto = all_moves(before, after, fair_play.counters_only_with_a_veto)
    kept_vetoes = tx.keeps_rule("nobody counters without a veto", has_veto)
    proved require kept_vetoes

    is_small = all_moves(before, after, fair_play.forces_at_most_two_treats)
    kept_small = tx.keeps_rule("an offer that can't be vetoed has one or two treats", is_small)
    proved require kept_small

    keeps_offers = all_moves(before, after, fair_play.keeps_offers)
    kept_offers = tx.keeps_rule("nobody changes or withdraws an offer", keeps_offers)
    proved require kept_offers

    is_latest = all_moves(before, after, (a, b) => fair_play.accepts_only_latest(a, b, tx.user_id))
    kept_latest = tx.keeps_rule("only the latest offer is accepted, by the other player", is_latest)
    proved require kept_latest

    as_agreed = all_moves(before, after, fair_play.gives_only_what_was_accepted)
    kept_agreed = tx.keeps_rule("only an accepted offer gives treats or decides a duel", as_agreed)
    proved require kept_agreed

    is_judged = duels.all_changes(before.duels, (id, old_duel, new_duel) => {
      (some(earlier), some(later)) = (old_duel, new_duel) else return true
      if later.bedtime.given == earlier.bedtime.given { return true }
      before.open_secrets(id) is some(hidden) and fair_play.is_judged_by(hidden, earlier, later)
    })

    kept_judged = tx.keeps_rule("a duel's own secrets decide when and how it ends", is_judged)
    proved require kept_judged

    is_own_side = all_moves(before, after, (a, b) => fair_play.gives_up_own_side(a, b, tx.user_id))
    kept_own_side = tx.keeps_rule("a player gives up only for themselves", is_own_side)
    proved require kept_own_side

    both_moved = all_moves(before, after, fair_play.scores_only_if_both_moved)
    kept_moved = tx.keeps_rule("nobody wins or loses without having moved", both_moved)
    proved require kept_moved

    is_absent =
      all_moves(before, after, (a, b) => fair_play.claims_win_fairly(a, b, tx.user_id, tx.now))
    kept_absent =
      tx.keeps_rule("a win is only claimed from a player who is 72 hours late", is_absent)
    proved require kept_absent

    stays_in =
      all_moves(before, after, (a, b) => fair_play.stays_or_loses(a, b, tx.user_id, tx.now))
    kept_stays = tx.keeps_rule("a player can't walk out without losing", stays_in)
    proved require kept_stays

    may_end =
      all_moves(before, after, (a, b) => fair_play.calls_off_fairly(a, b, tx.user_id, tx.now))
    kept_may_end = tx.keeps_rule("a duel is only called off when that's allowed", may_end)
    proved require kept_may_end

    keeps_time = all_moves(before, after, fair_play.is_dated_by_last_move)
    kept_time = tx.keeps_rule("only a move starts a player's wait again", keeps_time)
    proved require kept_time
  }

  fn invariants(before: State, after: State, edit checks: saved_state.Checks) {
    is_mutual = after.friendships.all_changes(before.friendships, (pair, _, _) => {
      after.friendships.has(pair) == after.friendships.has((pair.1, pair.0))
    })

    kept_mutual = checks.keeps_rule("friendship goes both ways", is_mutual)
    proved require kept_mutual

    // Only a new duel is tested, since `rules` keeps its people and its secrets from changing.
    are_dealt = after.duels.all_changes(before.duels, (id, old_duel, new_duel) => {
      (none, some(duel)) = (old_duel, new_duel) else return true
      after.drowsiness.get(id)?.owner == duel.people.toddler_id
        and after.patience.get(id)?.owner == duel.people.parent_id
        and after.sleep_points.get(id)?.owner == nobody
    })

    kept_dealt = checks.keeps_rule("every duel has its three secrets", are_dealt)
    proved require kept_dealt
  }
}

// Tests each duel that has changed. A new one is compared with one in which nothing has happened.
fn all_moves(before: State, after: State, is_fair: fn(Duel, Duel) -> Bool) -> Bool {
  after.duels.all_changes(before.duels, (_, old_duel, new_duel) => {
    later = new_duel else return true
    is_fair(old_duel else Duel { people: later.people, moved_at: later.moved_at }, later)
  })
}
