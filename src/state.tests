// These tests break each rule in `State.rules` on purpose. The mutations never do, so nothing else
// would notice if a rule were weakened or removed.
import ../share/bedtime { Offer }
import ../share/secrets { sample }

const an_offer = Offer { treats: [:cup, :bus], remark: "" }

// Returns whether the rules let `user_id` make this edit, starting from a State in which Ann and
// Bo are friends, and Hana has paired them in duel 1. There Bo, the toddler, has just made offer 3.
fn is_allowed(user_id: Str, role: Int = 0, make_edit: fn(edit State)) -> Bool {
  var before = State {}
  befriend(edit before, "ann", "bo")
  put_duel(edit before, "1", "hana", "ann", "bo")
  for _ in 1..=3 {
    _ = before.duels.update("1", duel => duel.bedtime.offers.push(an_offer))
  }

  put_duel(edit before, "ended", "hana", "ann", "bo")
  _ = before.duels.update("ended", duel => { duel.bedtime.ending = :called_off })
  before.patience.put("1", Private("ann", 30))
  var after = copy before, tx = saved_state.fake_tx(user_id, Moment.epoch(), role)
  make_edit(edit after)
  saved_state.run_rules(before, after, edit tx)
  tx.broken_rule is none  // It's an Error, whose text() is the rule's message, or else its name.
}

test "only staff can set someone else's name" {
  expect is_allowed("ann", current => current.names.put("ann", "Ann"))
  expect not is_allowed("bo", current => current.names.put("ann", "Ann"))
  expect is_allowed("bo", Role.staff.rank(), current => current.names.put("ann", "Ann"))
}

fn befriend(edit current: State, one: Str, other: Str) {
  current.friendships.put((one, other), Moment.epoch())
  current.friendships.put((other, one), Moment.epoch())
}

test "nobody makes or ends others' friendships" {
  expect is_allowed("cy", current => befriend(edit current, "ann", "cy"))
  expect not is_allowed("bo", current => befriend(edit current, "ann", "cy"))
  expect not is_allowed("cy", current => {
    current.friendships.remove(("ann", "bo"))
    current.friendships.remove(("bo", "ann"))
  })
}

test "friendship goes both ways" {
  expect not is_allowed("cy", current => current.friendships.put(("cy", "ann"), Moment.epoch()))
  expect not is_allowed("ann", current => current.friendships.remove(("ann", "bo")))
}

test "only its owner can change a link" {
  expect is_allowed("ann", current => current.links.put("ann", "a-code"))
  expect not is_allowed("bo", current => current.links.put("ann", "a-code"))
}

fn put_duel(edit current: State, id: Str, host_id: Str, parent_id: Str, toddler_id: Str) {
  people = People { host_id, parent_id, toddler_id }
  current.duels.put(id, Duel { people, moved_at: Moment.epoch() })
}

test "a host pairs their own friends, who then stay" {
  expect is_allowed("ann", current => put_duel(edit current, "2", "ann", "ann", "bo"))
  expect not is_allowed("bo", current => put_duel(edit current, "2", "ann", "ann", "bo"))
  expect not is_allowed("ann", current => put_duel(edit current, "2", "ann", "cy", "bo"))
  expect not is_allowed("ann", current => put_duel(edit current, "2", "ann", "bo", "cy"))
  expect not is_allowed("ann", current => put_duel(edit current, "1", "hana", "bo", "ann"))
  expect not is_allowed("hana", current => current.duels.remove("1"))
}

test "each secret is dealt to the right player" {
  yawns = sample().drowsiness
  expect is_allowed("hana", current => current.drowsiness.put("1", Private("bo", yawns)))
  expect not is_allowed("hana", current => current.drowsiness.put("1", Private("ann", yawns)))
  expect not is_allowed("hana", current => current.sleep_points.put("1", Private("hana", 40)))
  expect not is_allowed("ann", current => {
    put_duel(edit current, "2", "ann", "ann", "bo")
    current.patience.put("2", Private("bo", 30))
  })
}

test "a duel's secrets never change" {
  expect not is_allowed("ann", current => current.patience.put("1", Private("ann", 39)))
}

fn may_move(user_id: Str, move: fn(edit Bedtime)) -> Bool {
  is_allowed(user_id, current => {
    _ = current.duels.update("1", duel => move(edit duel.bedtime))
  })
}

fn force_accept(edit bedtime: Bedtime, number: Int) {
  bedtime.offers[number - 1].is_accepted = true
  bedtime.given = an_offer.treats
}

test "a duel that has ended never changes" {
  expect not is_allowed("ann", current => put_duel(edit current, "ended", "hana", "ann", "bo"))
}

test "the players take turns to make offers" {
  expect may_move("ann", it => it.offers.push(an_offer))
  expect not may_move(each("bo", "hana"), it => it.offers.push(an_offer))
  expect not may_move("ann", it => it.offers.extend([an_offer, an_offer]))
  expect not may_move("ann", it => it.offers.push(Offer { ..an_offer, is_accepted: true }))
}

test "nobody changes or withdraws an offer" {
  expect not may_move("bo", it => { it.offers[2].treats = [:bus, :cup] })
  expect not may_move("bo", it => it.offers.truncate(2))
}

test "only the latest offer is accepted, by the other player" {
  expect may_move("ann", it => force_accept(edit it, 3))
  expect not may_move("ann", it => { it.offers[0].is_accepted = true })
  expect not may_move(each("bo", "hana"), it => force_accept(edit it, 3))
}

test "only an accepted offer gives treats or decides a duel" {
  expect not may_move("ann", it => it.given.push(:cup))
  expect not may_move("ann", it => { it.ending = :decided(:asleep) })
  expect not may_move("ann", it => {
    force_accept(edit it, 3)
    it.given.reverse()
  })
}
