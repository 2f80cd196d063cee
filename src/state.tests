// These tests break each rule in `State.rules` on purpose. The mutations never do, so nothing else
// would notice if a rule were weakened or removed.

// Returns whether the rules let `user_id` make this edit, starting from a State in which Ann and
// Bo are friends.
fn is_allowed(user_id: Str, role: Int = 0, make_edit: fn(edit State)) -> Bool {
  var before = State {}
  befriend(edit before, "ann", "bo")
  var after = copy before, tx = saved_state.fake_tx(user_id, Moment.epoch(), role)
  make_edit(edit after)
  saved_state.run_rules(before, after, edit tx)
  tx.broken_rule is none  // It's an Error, whose text() is the rule's message, or else its name.
}

test "only staff can set someone else's name" {
  expect is_allowed("ann", current => current.names.put("ann", "Ann"))
  expect not is_allowed("bo", current => current.names.put("ann", "Ann"))
  expect is_allowed("bo", Role.staff.rank(), current => current.names.put("ann", "Ann"))
}

fn befriend(edit current: State, one: Str, other: Str) {
  current.friendships.put((one, other), Moment.epoch())
  current.friendships.put((other, one), Moment.epoch())
}

test "nobody makes or ends others' friendships" {
  expect is_allowed("cy", current => befriend(edit current, "ann", "cy"))
  expect not is_allowed("bo", current => befriend(edit current, "ann", "cy"))
  expect not is_allowed("cy", current => {
    current.friendships.remove(("ann", "bo"))
    current.friendships.remove(("bo", "ann"))
  })
}

test "friendship goes both ways" {
  expect not is_allowed("cy", current => current.friendships.put(("cy", "ann"), Moment.epoch()))
  expect not is_allowed("ann", current => current.friendships.remove(("ann", "bo")))
}

test "only its owner can change a link" {
  expect is_allowed("ann", current => current.links.put("ann", "a-code"))
  expect not is_allowed("bo", current => current.links.put("ann", "a-code"))
}
