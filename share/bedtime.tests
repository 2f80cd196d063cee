import ./secrets { sample }

// Has whoever's turn it is offer these treats, and the other accept them.
pub fn agree(edit bedtime: Bedtime, treats: Bundle, hidden: Secrets = sample()) {
  bedtime.propose(bedtime.turn(), treats, "")
  bedtime.accept(bedtime.turn(), bedtime.offers.size, hidden)
}

test "the toddler opens, and the offers alternate whether or not they're accepted" {
  var bedtime = Bedtime {}
  expect bedtime.propose(:parent, [:cup], "") fails Refusal.not_your_turn
  bedtime.propose(:toddler, [:cup], "")
  expect bedtime.propose(:toddler, [:bus], "") fails Refusal.not_your_turn
  bedtime.propose(:parent, [:dragon, :bus], "")
  expect (bedtime.minutes(), bedtime.points()) == (0, 0)

  bedtime.accept(:toddler, 2, sample())
  expect bedtime.given == [:dragon, :bus]
  expect (bedtime.minutes(), bedtime.points(), bedtime.turn()) == (9, 2, :toddler)
}

test "only the latest offer can be accepted, once, and not by its maker" {
  var bedtime = Bedtime {}
  expect bedtime.accept(:toddler, 0, sample()) fails Refusal.not_latest
  for side in [Side.toddler, Side.parent, Side.toddler] { bedtime.propose(side, [:cup], "") }
  expect bedtime.accept(:parent, each(-1, 0, 1, 2, 4), sample()) fails Refusal.not_latest
  expect bedtime.accept(:toddler, 3, sample()) fails Refusal.not_your_turn
  bedtime.accept(:parent, 3, sample())
  expect bedtime.accept(:parent, 3, sample()) fails Refusal.already_accepted
}

test "a treat comes once in a bundle, and twice in a night" {
  var bedtime = Bedtime {}
  expect bedtime.propose(:toddler, [:cup, :bus, :cup], "") fails Refusal.repeated_treat
  for _ in 0..2 { agree(edit bedtime, [:cup]) }
  expect bedtime.propose(:toddler, [:bus, :cup], "") fails Refusal.used_up
}

test "a treat that ends in sleep or a meltdown takes its time, but earns no point" {
  var bedtime = Bedtime {}
  agree(edit bedtime, [:cup, :dragon, :bus], each(sample(patience: 7), sample(sleep_point: 10)))
  expect (bedtime.minutes(), bedtime.points()) == (7, 1)
}

test "nothing can be done once it's over" {
  var bedtime = Bedtime {}
  for side in [Side.toddler, Side.parent, Side.toddler] { bedtime.propose(side, [:cup], "") }
  if each(true, false) { bedtime.call_off() } else { bedtime.give_up(:toddler) }
  expect bedtime.accept(:parent, 3, sample()) fails Refusal.over
  expect bedtime.propose(:parent, [:cup], "") fails Refusal.over
  expect bedtime.call_off() fails Refusal.over
  expect bedtime.give_up(:parent) fails Refusal.over
}

test "either side may give up once the parent has accepted or countered, and not before" {
  var bedtime = Bedtime {}
  side = each(Side.toddler, Side.parent)
  expect bedtime.give_up(side) fails Refusal.not_under_way
  bedtime.propose(:toddler, [:cup], "")
  expect bedtime.give_up(side) fails Refusal.not_under_way

  accepts = each(true, false)
  if accepts { bedtime.accept(:parent, 1, sample()) } else { bedtime.propose(:parent, [:bus], "") }
  bedtime.give_up(side)
  expect bedtime.ending == some(:given_up(side)) and bedtime.open_offer() is none
  expect bedtime.points() == if accepts { 1 } else { 0 }
}
