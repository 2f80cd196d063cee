import server/access_test { Customer }
import server/scenarios { anonymous, wait }
import server/two_worlds
import ./account { joined, signed_in }
import ./helpers/duel_steps { befriend, friend_id, offer, trio }
import ./hosting
import ./main { play }
import ./moves
import ./people { invited }

// This fails if a user can see or change what's another's, or use what's only for staff. It finds
// each export by itself. If the app is meant to share something, list that here.
test "each route keeps users apart" with scenarios {
  set_time_limit(5m)
  access_test.run(play, set_up_users, [
    :shared("/_calls/account/join"),
    :shared("/_calls/reset/*"),
    :shared("/_calls/friends/inviter /_calls/friends/add"),  // A link works for whoever has it.
  ])
}

// The test above lets a `:shared` route send anything. This one plays a scene twice, changing only
// a secret, and fails if any route then sends an outsider something different.
test "only staff can tell what a member's email address is" with scenarios {
  set_time_limit(5m)
  two_worlds.run(play, worlds => {
    (admin, (bo, _)) = (signed_in("admin"), invited("bo"))
    _ = worlds.secretly_either(
      owner: admin,
      outsiders: [bo, anonymous()],
      () => admin.post_call(Server.people.invite("Ann", "ann@example.com", :member)),
      () => admin.post_call(Server.people.invite("Ann", "amy@example.com", :member)),
    )
  })
}

test "nobody outside a duel can tell that it exists, even an admin or a friend" with scenarios {
  set_time_limit(5m)
  two_worlds.run(play, worlds => {
    (group, (nosy, _)) = (trio(), invited("nosy"))
    befriend(group.pat, nosy)
    befriend(group.tod, nosy)
    pairing = Server.hosting.start(group.pat_id, group.tod_id)
    _ = worlds.secretly(
      owner: group.hana,
      outsiders: [copy nosy, signed_in("admin"), anonymous()],
      () => group.hana.post_call(pairing),
    )
    expect nosy.send(pairing).is_new
  })
}

// List what a lower role may use after `except`, so that a route that's added later is refused too.
const only_for_admins = """
  /_calls/people/* except /_calls/people/list /_calls/people/invite /_calls/people/withdraw
  /_calls/people/set_disabled
  """

// This is called for each of two users, on one server. If the test can't make an export work, it
// prints a line to add here, and a release waits for that.
fn set_up_users(name: Str) -> Customer {
  (user, signed_out, admin) = (joined(name), joined("old-{name}"), signed_in("admin"))
  expect signed_out.post("/_calls/sign_out", "").status() == 204
  ((clerk, _), (leaver, leaver_id)) =
    (invited("clerk-{name}", :staff), invited("left-{name}", :staff))
  friend = joined("friend-{name}")
  befriend(user, friend)
  pairing = Server.hosting.start(friend_id(friend, name), friend_id(user, "friend-{name}"))
  friend.send(Server.moves.call_off(user.send(pairing).id))

  abandoned_id = user.send(pairing).id
  offer(friend, abandoned_id, [:cup])
  offer(user, abandoned_id, [:bus])
  wait(72h)
  user.send(Server.moves.claim_win(abandoned_id))

  // This one is under way, so it can't be called off.
  id = user.send(pairing).id
  offer(friend, id, [:cup], "Please, {name}?")
  offer(user, id, [:dragon], "No, says {name}.")
  offer(friend, id, [:bus])
  user.send(Server.moves.accept(id, 3))

  // The leaver is the parent in another duel, and has an offer to answer.
  befriend(user, leaver)
  leavers_duel = user.send(Server.hosting.start(leaver_id, friend_id(friend, name))).id
  offer(user, leavers_duel, [:cup], "Don't go, says {name}.")
  Customer {
    people: [user, friend],
    staff: [copy admin, copy clerk],  // They may see every user's data.
    staff_only: ["/_calls/people/*"],
    refused: [(signed_out, "/_calls/account/my_name"), (clerk, only_for_admins)],
    leavers: [(leaver, admin.new_call(Server.people.set_disabled(leaver_id, true)))],
  }
}
