// These tests break each rule in `State.rules` on purpose. The mutations never do, so nothing else
// would notice if a rule were weakened or removed. Each names the rule that has to object, since
// another rule might happen to refuse the same edit.
import ../share/bedtime { Ending, Offer, Side }
import ../share/secrets { sample }
import ../share/treats { Treat }

const an_offer = Offer { treats: [:cup, :bus], remark: "" }

// Other tests get their rows from these two, since only this module can build a State.
pub fn empty_state() -> State { State {} }

pub fn put_duel(
  edit db: State,
  id: Str,
  host_id: Str,
  parent_id: Str,
  toddler_id: Str,
  dealt: Secrets = sample(),
) {
  people = People { host_id, parent_id, toddler_id }
  db.duels.put(id, Duel { people, moved_at: Moment.epoch() })
  db.drowsiness.put(id, Private(toddler_id, dealt.drowsiness))
  db.patience.put(id, Private(parent_id, dealt.patience))
  db.sleep_points.put(id, Private(nobody, dealt.sleep_point))
}

fn haggled(offers: Size, given: List<Treat> = []) -> Bedtime {
  Bedtime { offers: List.filled(offers, an_offer), given }
}

// Returns the first rule that `user_id` breaks by this edit, starting from a State in which Ann and
// Bo are friends, only Ann has a link, and Hana has paired them in duel 1. There Bo, the toddler,
// made offer 3 `waited` ago, unless `so_far` says otherwise.
fn broken_by(
  user_id: Str,
  role: Int = 0,
  so_far: Bedtime = haggled(3),
  dealt: Secrets = sample(),
  host_id: Str = "hana",
  waited: Duration = 0s,
  make_edit: fn(edit State),
) -> Text? {
  var before = State {}
  before.befriend("ann", "bo", Moment.epoch())
  before.links.put("ann", "anns-code")
  put_duel(edit before, "1", host_id, "ann", "bo", dealt)
  _ = before.duels.update("1", duel => {
    duel.bedtime = so_far
    duel.moved_at = Moment.epoch() - waited
  })

  put_duel(edit before, "ended", "hana", "ann", "bo")
  _ = before.duels.update("ended", duel => { duel.bedtime.ending = :called_off })
  var after = copy before, tx = saved_state.fake_tx(user_id, Moment.epoch(), role)
  make_edit(edit after)
  saved_state.run_rules(before, after, edit tx)
  tx.broken_rule.map(rule => "{rule.text()}")
}

// Ann starts duel 2 as Bo's parent, and makes this edit in the same change.
fn broken_by_deal(make_edit: fn(edit State)) -> Text? {
  broken_by("ann", db => {
    put_duel(edit db, "2", "ann", "ann", "bo")
    make_edit(edit db)
  })
}

fn broken_by_move(user_id: Str, so_far: Bedtime = haggled(3), move: fn(edit Bedtime)) -> Text? {
  broken_by(user_id, so_far: so_far, db => {
    _ = db.duels.update("1", duel => move(edit duel.bedtime))
  })
}

fn force_accept(edit bedtime: Bedtime, number: Int) {
  bedtime.offers[number - 1].is_accepted = true
  bedtime.given = an_offer.treats
}

fn force_call_off(edit db: State, blamed_id: Text?) {
  _ = db.duels.update("1", duel => {
    duel.bedtime.ending = :called_off
    duel.called_off_by = blamed_id
    duel.moved_at = Moment.epoch()
  })
}

fn force_claim(edit db: State, loser: Side) {
  _ = db.duels.update("1", duel => {
    duel.bedtime.ending = :abandoned(loser)
    duel.moved_at = Moment.epoch()
  })
}

test "only staff can set someone else's name" {
  rule = "only staff can set someone else's name"
  expect broken_by("ann", db => db.names.put("ann", "Ann")) is none
  expect broken_by("bo", db => db.names.put("ann", "Ann")) == rule
  expect broken_by("bo", Role.staff.rank(), db => db.names.put("ann", "Ann")) is none
}

test "nobody makes or ends others' friendships" {
  rule = "nobody makes or ends others' friendships"
  expect broken_by("cy", db => db.befriend("ann", "cy", Moment.epoch())) is none
  expect broken_by("bo", db => db.befriend("ann", "cy", Moment.epoch())) == rule
  expect broken_by("cy", db => db.unfriend("ann", "bo")) == rule
}

test "a new friend is someone else, who has a link" {
  rule = "a new friend is someone else, who has a link"
  expect broken_by("cy", db => db.befriend("cy", "bo", Moment.epoch())) == rule
  expect broken_by("ann", db => db.befriend("ann", "cy", Moment.epoch())) == rule
  expect broken_by("ann", db => db.befriend("ann", "ann", Moment.epoch())) == rule
}

test "nobody befriends a disabled member" {
  is_disabled = each(true, false)
  var before = State {}, tx = saved_state.fake_tx("bo", Moment.epoch())
  ann_id = members.add_account(edit tx, "ann@example.com", members.no_password(), database).id
  if is_disabled {
    members.disable(edit tx, ann_id, members.allowed_by_app(), database)
  }

  before.links.put(ann_id, "anns-code")

  var after = copy before
  after.befriend("bo", ann_id, Moment.epoch())
  saved_state.run_rules(before, after, edit tx)
  broken = tx.broken_rule.map(rule => "{rule.text()}")
  expect if is_disabled { broken == "nobody befriends a disabled member" } else { broken is none }
}

test "removing a friend ends one's link" {
  expect broken_by("ann", db => db.unfriend("ann", "bo")) == "removing a friend ends one's link"
  expect broken_by("bo", db => db.unfriend("ann", "bo")) is none
}

test "friendship goes both ways" {
  rule = "friendship goes both ways"
  expect broken_by("cy", db => db.friendships.put(("cy", "ann"), Moment.epoch())) == rule
  expect broken_by("bo", db => db.friendships.remove(("ann", "bo"))) == rule
}

test "only its owner can change a link" {
  expect broken_by("ann", db => db.links.put("ann", "a-code")) is none
  expect broken_by("bo", db => db.links.put("ann", "a-code")) == "only its owner can change a link"
}

test "a host pairs their own friends, who then stay" {
  rule = "a host pairs their own friends, who then stay"
  expect broken_by("ann", db => put_duel(edit db, "2", "ann", "ann", "bo")) is none
  expect broken_by("bo", db => put_duel(edit db, "2", "ann", "ann", "bo")) == rule
  expect broken_by("ann", db => put_duel(edit db, "2", "ann", "cy", "bo")) == rule
  expect broken_by("ann", db => put_duel(edit db, "2", "ann", "bo", "cy")) == rule
  expect broken_by("ann", db => put_duel(edit db, "1", "hana", "bo", "ann")) == rule
  expect broken_by("hana", db => db.duels.remove("1")) == rule
}

test "a host starts at most 500 duels in a day" {
  rule = "a host starts at most 500 duels in a day"
  count = each(500, 501)
  broken = broken_by("ann", db => {
    for i in 0..count { put_duel(edit db, "new-{i}", "ann", "ann", "bo") }
  })

  expect if count == 500 { broken is none } else { broken == rule }

  // Nor can a duel be counted against another day.
  misdating = broken_by("ann", db => {
    _ = db.duels.update("1", duel => { duel.moved_at = Moment.epoch() + 24h })
  })

  expect misdating == rule
}

test "each secret is dealt to the right player" {
  rule = "each secret is dealt to the right player"
  expect broken_by_deal(db => db.drowsiness.put("2", Private("ann", sample().drowsiness))) == rule
  expect broken_by_deal(db => db.patience.put("2", Private("bo", 30))) == rule
  expect broken_by_deal(db => db.sleep_points.put("2", Private("ann", 40))) == rule
}

test "every duel has its three secrets" {
  rule = "every duel has its three secrets"
  expect broken_by_deal(db => db.drowsiness.remove("2")) == rule
  expect broken_by_deal(db => db.patience.remove("2")) == rule
  expect broken_by_deal(db => db.sleep_points.remove("2")) == rule
}

test "a duel's secrets never change" {
  rule = "a duel's secrets never change"
  wide_awake = Drowsiness { yawns: List.filled(9, u8(0)) }
  expect broken_by("bo", db => db.drowsiness.put("1", Private("bo", wide_awake))) == rule
  expect broken_by("ann", db => db.patience.put("1", Private("ann", 30))) == rule
  expect broken_by("ann", db => db.sleep_points.put("1", Private(nobody, 1))) == rule
  expect broken_by("ann", db => db.sleep_points.remove("1")) == rule
}

test "a duel that has ended never changes" {
  expect broken_by("ann", db => put_duel(edit db, "ended", "hana", "ann", "bo"))
    == "a duel that has ended never changes"
}

test "only its host and its players change a duel" {
  insider = each("hana", "ann", "bo")
  expect broken_by(insider, so_far: haggled(1), db => force_call_off(edit db, insider)) is none
  for role in Role.all {
    expect broken_by("cy", role.rank(), db => force_call_off(edit db, "cy"))
      == "only its host and its players change a duel"
  }
}

test "a duel names whoever called it off" {
  rule = "a duel names whoever called it off"
  expect broken_by("ann", db => force_call_off(edit db, "bo")) == rule
  expect broken_by("ann", db => force_call_off(edit db, none)) == rule
  naming_too_soon = broken_by("ann", db => {
    _ = db.duels.update("1", duel => { duel.called_off_by = "ann" })
  })

  expect naming_too_soon == rule
}

test "the players take turns to make offers" {
  rule = "the players take turns to make offers"
  expect broken_by_move("ann", it => it.offers.push(an_offer)) is none
  expect broken_by_move(each("bo", "hana"), it => it.offers.push(an_offer)) == rule
  expect broken_by_move("ann", it => it.offers.extend([an_offer, an_offer])) == rule
  expect broken_by_move("ann", it => it.offers.push(Offer { ..an_offer, is_accepted: true }))
    == rule
}

test "an offer keeps to the limits" {
  rule = "an offer keeps to the limits"
  repeating = Offer { ..an_offer, treats: [:cup, :bus, :cup] }
  expect broken_by_move("ann", it => it.offers.push(repeating)) == rule
  expect broken_by_move("ann", haggled(3, given: [:bus]), it => it.offers.push(an_offer)) is none
  expect broken_by_move("ann", haggled(3, given: [:bus, :bus]), it => it.offers.push(an_offer))
    == rule
}

test "nobody counters without a veto" {
  rule = "nobody counters without a veto"
  expect broken_by_move("ann", haggled(5), it => it.offers.push(an_offer)) is none
  expect broken_by_move("bo", haggled(6), it => it.offers.push(an_offer)) is none
  expect broken_by_move("ann", haggled(7), it => it.offers.push(an_offer)) == rule
  expect broken_by_move("bo", haggled(each(8, 60)), it => it.offers.push(an_offer)) == rule

  var agreed = haggled(60)
  force_accept(edit agreed, 60)
  expect broken_by_move("bo", agreed, it => it.offers.push(an_offer)) is none
}

test "an offer that can't be vetoed has one or two treats" {
  three = Offer { ..an_offer, treats: [:cup, :bus, :drop] }
  expect broken_by_move("ann", haggled(5), it => it.offers.push(three)) is none
  expect broken_by_move("bo", haggled(6), it => it.offers.push(three))
    == "an offer that can't be vetoed has one or two treats"
}

test "nobody changes or withdraws an offer" {
  rule = "nobody changes or withdraws an offer"
  expect broken_by_move("bo", it => { it.offers[2].treats = [:bus, :cup] }) == rule
  expect broken_by_move("bo", it => { it.offers[0].remark = "I never said that." }) == rule
  expect broken_by_move("bo", it => it.offers.truncate(2)) is not none  // The turns' rule is first.
}

test "only the latest offer is accepted, by the other player" {
  rule = "only the latest offer is accepted, by the other player"
  expect broken_by_move("ann", it => force_accept(edit it, 3)) is none
  expect broken_by_move("ann", it => { it.offers[0].is_accepted = true }) == rule
  expect broken_by_move(each("bo", "hana"), it => force_accept(edit it, 3)) == rule
}

test "only an accepted offer gives treats or decides a duel" {
  rule = "only an accepted offer gives treats or decides a duel"
  expect broken_by_move("ann", it => it.given.push(:cup)) == rule
  expect broken_by_move("ann", it => { it.ending = :decided(:asleep) }) == rule
  reordering = broken_by_move("ann", it => {
    force_accept(edit it, 3)
    it.given.reverse()
  })

  expect reordering == rule
}

test "a duel's own secrets decide when and how it ends" {
  // The cup takes 1 minute and causes 1 yawn. The bus then makes it 4 minutes and 3 yawns.
  (dealt, right_count, right_ending): (Secrets, Int, Ending?) = each(
    (sample(patience: 5, sleep_point: 4), 2, none),
    (sample(patience: 5, sleep_point: 3), 2, some(:decided(:asleep))),
    (sample(patience: 4, sleep_point: 3), 2, some(:decided(:meltdown))),
    (sample(patience: 4, sleep_point: 1), 1, some(:decided(:asleep))),
  )

  endings: List<Ending?> = [
    none, some(:called_off), some(:decided(:meltdown)), some(:decided(:asleep)),
    some(:decided(:still_awake)),
  ]
  for count in 1..=2 {
    for ending in endings {
      broken = broken_by("ann", dealt: dealt, db => {
        _ = db.duels.update("1", duel => {
          force_accept(edit duel.bedtime, 3)
          duel.bedtime.given.truncate(count)
          duel.bedtime.ending = ending
          if ending is some(:called_off) { duel.called_off_by = "ann" }
        })
      })

      if count == right_count and ending == right_ending {
        expect broken is none
      } else {
        expect broken == "a duel's own secrets decide when and how it ends"
      }
    }
  }
}

test "a player gives up only for themselves" {
  rule = "a player gives up only for themselves"
  (side, own_id, other_id) = each((Side.parent, "ann", "bo"), (Side.toddler, "bo", "ann"))
  expect broken_by_move(own_id, it => { it.ending = :given_up(side) }) is none
  expect broken_by_move(each(other_id, "hana"), it => { it.ending = :given_up(side) }) == rule
  with_a_last_offer = broken_by_move("ann", it => {
    it.offers.push(an_offer)
    it.ending = :given_up(:parent)
  })

  expect with_a_last_offer == rule
}

test "nobody wins or loses without having moved" {
  (side, user_id) = each((Side.parent, "ann"), (Side.toddler, "bo"))
  expect broken_by_move(user_id, haggled(each(0, 1)), it => { it.ending = :given_up(side) })
    == "nobody wins or loses without having moved"
  expect broken_by_move(user_id, haggled(2), it => { it.ending = :given_up(side) }) is none
}

test "a win is only claimed from a player who is 72 hours late" {
  rule = "a win is only claimed from a player who is 72 hours late"
  expect broken_by("bo", waited: 72h, db => force_claim(edit db, :parent)) is none
  expect broken_by("bo", waited: 72h - 1ms, db => force_claim(edit db, :parent)) == rule
  expect broken_by("bo", waited: 72h, db => force_claim(edit db, :toddler)) == rule
  for user_id in ["ann", "hana"] {
    for loser in Side.all {
      expect broken_by(user_id, waited: 72h, db => force_claim(edit db, loser)) == rule
    }
  }

  expect broken_by("bo", so_far: haggled(1), waited: 72h, db => force_claim(edit db, :parent))
    == "nobody wins or loses without having moved"
}

test "a player can't walk out without losing" {
  rule = "a player can't walk out without losing"
  expect broken_by("bo", waited: 24h - 1ms, db => force_call_off(edit db, "bo")) == rule
  expect broken_by("bo", waited: 24h, db => force_call_off(edit db, "bo")) is none
  expect broken_by("ann", waited: 24h, db => force_call_off(edit db, "ann")) == rule

  var long = haggled(60)
  expect broken_by("bo", so_far: long, db => force_call_off(edit db, "bo")) == rule
  force_accept(edit long, 60)
  expect broken_by("bo", so_far: long, db => force_call_off(edit db, "bo")) == rule
}

test "a duel is only called off when that's allowed" {
  // Ann hosts and plays, and it's her move after one offer.
  (offers, waited, is_allowed) = each((0, 24h - 1ms, false), (0, 24h, true), (1, 24h, false))
  broken = broken_by("ann", so_far: haggled(offers), host_id: "ann", waited: waited, db => {
    force_call_off(edit db, "ann")
  })

  rule = "a duel is only called off when that's allowed"
  expect if is_allowed { broken is none } else { broken == rule }
}

test "only a move starts a player's wait again" {
  stalling = broken_by("ann", waited: 23h, db => {
    _ = db.duels.update("1", duel => { duel.moved_at = Moment.epoch() })
  })

  expect stalling == "only a move starts a player's wait again"
}
