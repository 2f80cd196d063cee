// What the server saves, and the rules that it follows. Rows are held in memory, and each change is
// synced to a log on disk before the reply is sent.
import server/members
import server/saved_state
import server/store
import ./roles { Role }

// A form shows the message that follows each `where`.
pub type UserName = Text
  where not it.is_blank() and it.char_count() <= 100, "Enter a name of up to 100 characters."

pub data LinkIndexes { code: store.Index<Text> }

pub LinkIndexes is store.Indexes<Text, Text> {
  fn add_keys(edit self, _user_id: Text, code: Text) { @code.add_unique(code) }
}

pub type State {
  // By user id. Show these to others, and not email addresses.
  pub names: store.Table<Text, UserName> = store.Table(),

  // When two people became friends, by their ids. Each friendship has a row in each direction.
  pub friendships: store.Table<(Text, Text), Moment> = store.Table(),

  // The code in each member's link for making friends, by user id.
  pub links: store.Table<Text, Text, store.InMemory, LinkIndexes> = store.Table(),
}

pub State is store.Tables

pub const database = saved_state.Database<State>.new()

// Users sign in with an email address that they've shown is theirs. Their session is in a cookie.
pub const store_options: saved_state.Options = saved_state.Options {
  members: members.Options {
    token_transport: :cookie,
    names: :confirmed_emails,
    // So that an admin who leaves can be removed by another. Any admin can then demote or disable
    // the rest, so say that in your README.
    top_role: Role.admin.rank(),
  },
}

pub State is saved_state.Stored {
  keeps_members = true
  keeps_jobs = true
  staff_role = Role.staff.rank()  // The lowest rank for an export that takes `Staff`.

  // This runs after every change, whichever mutation, job or sign-up made it. If a rule is broken,
  // nothing is saved.
  fn rules(before: State, after: State, edit tx: saved_state.Tx) {
    // A new table won't compile until it's listed here. Give it a rule, or write `name: _`.
    State { names, friendships, links } = after

    only_own_name = names.all_changes(before.names, (member_id, _, _) => member_id == tx.user_id)
    tx.guard_rule(
      "only staff can set someone else's name",
      only_own_name or tx.role >= Role.staff.rank(),
    )

    own_friendships = friendships.all_changes(before.friendships, (pair, _, _) => {
      pair.0 == tx.user_id or pair.1 == tx.user_id
    })

    kept_friendships = tx.keeps_rule("nobody makes or ends others' friendships", own_friendships)
    proved require kept_friendships

    own_link = links.all_changes(before.links, (owner_id, _, _) => owner_id == tx.user_id)
    kept_links = tx.keeps_rule("only its owner can change a link", own_link)
    proved require kept_links
  }

  fn invariants(before: State, after: State, edit checks: saved_state.Checks) {
    is_mutual = after.friendships.all_changes(before.friendships, (pair, _, _) => {
      after.friendships.has(pair) == after.friendships.has((pair.1, pair.0))
    })

    kept_mutual = checks.keeps_rule("friendship goes both ways", is_mutual)
    proved require kept_mutual
  }
}
