import ./secrets { sample }

// Has whoever's turn it is offer these treats, and the other accept them.
pub fn agree(edit bedtime: Bedtime, treats: Bundle, hidden: Secrets = sample()) {
  bedtime.propose(bedtime.turn(), treats, "")
  bedtime.accept(bedtime.turn(), bedtime.offers.size, hidden)
}

// Has whoever's turn it is offer the cup, this many times.
pub fn haggle(edit bedtime: Bedtime, offers: Int) {
  for _ in 0..offers { bedtime.propose(bedtime.turn(), [:cup], "") }
}

fn vetoes(bedtime: Bedtime) -> (Int, Int) {
  (bedtime.vetoes_left(:toddler), bedtime.vetoes_left(:parent))
}

test "the toddler opens, and the offers alternate whether or not they're accepted" {
  var bedtime = Bedtime {}
  expect bedtime.propose(:parent, [:cup], "") fails Refusal.not_your_turn
  bedtime.propose(:toddler, [:cup], "")
  expect bedtime.propose(:toddler, [:bus], "") fails Refusal.not_your_turn
  bedtime.propose(:parent, [:dragon, :bus], "")
  expect (bedtime.minutes(), bedtime.points()) == (0, 0)

  bedtime.accept(:toddler, 2, sample())
  expect bedtime.given == [:dragon, :bus]
  expect (bedtime.minutes(), bedtime.points(), bedtime.turn()) == (9, 2, :toddler)
}

test "only the latest offer can be accepted, once, and not by its maker" {
  var bedtime = Bedtime {}
  expect bedtime.accept(:toddler, 0, sample()) fails Refusal.not_latest
  for side in [Side.toddler, Side.parent, Side.toddler] { bedtime.propose(side, [:cup], "") }
  expect bedtime.accept(:parent, each(-1, 0, 1, 2, 4), sample()) fails Refusal.not_latest
  expect bedtime.accept(:toddler, 3, sample()) fails Refusal.not_your_turn
  bedtime.accept(:parent, 3, sample())
  expect bedtime.accept(:parent, 3, sample()) fails Refusal.already_accepted
}

test "a treat comes once in a bundle, and twice in a night" {
  var bedtime = Bedtime {}
  expect bedtime.propose(:toddler, [:cup, :bus, :cup], "") fails Refusal.repeated_treat
  for _ in 0..2 { agree(edit bedtime, [:cup]) }
  expect bedtime.propose(:toddler, [:bus, :cup], "") fails Refusal.used_up
}

test "a treat that ends in sleep or a meltdown takes its time, but earns no point" {
  var bedtime = Bedtime {}
  agree(edit bedtime, [:cup, :dragon, :bus], each(sample(patience: 7), sample(sleep_point: 10)))
  expect (bedtime.minutes(), bedtime.points()) == (7, 1)
}

test "nothing can be done once it's over" {
  var bedtime = Bedtime {}
  for side in [Side.toddler, Side.parent, Side.toddler] { bedtime.propose(side, [:cup], "") }
  match each(1, 2, 3) {
    1 => bedtime.call_off()
    2 => bedtime.give_up(:toddler)
    else => bedtime.claim_win()
  }

  expect bedtime.accept(:parent, 3, sample()) fails Refusal.over
  expect bedtime.propose(:parent, [:cup], "") fails Refusal.over
  expect bedtime.call_off() fails Refusal.over
  expect bedtime.give_up(:parent) fails Refusal.over
  expect bedtime.claim_win() fails Refusal.over
}

test "either side may give up once the parent has accepted or countered, and not before" {
  var bedtime = Bedtime {}
  side = each(Side.toddler, Side.parent)
  expect bedtime.give_up(side) fails Refusal.not_under_way
  bedtime.propose(:toddler, [:cup], "")
  expect bedtime.give_up(side) fails Refusal.not_under_way

  accepts = each(true, false)
  if accepts { bedtime.accept(:parent, 1, sample()) } else { bedtime.propose(:parent, [:bus], "") }
  bedtime.give_up(side)
  expect bedtime.ending == some(:given_up(side)) and bedtime.open_offer() is none
  expect bedtime.points() == if accepts { 1 } else { 0 }
}

test "only a counter-offer that's taken spends a veto" {
  var bedtime = Bedtime {}
  haggle(edit bedtime, 1)
  expect bedtime.propose(:parent, [:bus, :bus], "") fails Refusal.repeated_treat
  expect vetoes(bedtime) == (3, 3)
  haggle(edit bedtime, 1)
  expect vetoes(bedtime) == (3, 2)
  bedtime.accept(:toddler, 2, sample())
  haggle(edit bedtime, 1)
  expect vetoes(bedtime) == (3, 2)
}

test "someone who counters whenever they may needs 16 offers for ten treats" {
  var bedtime = Bedtime {}
  haggle(edit bedtime, 6)
  for treat in [Treat.drop, :cup, :glass, :twinkle, :bus] {
    for _ in 0..2 {
      bedtime.propose(bedtime.turn(), [treat], "")
      expect bedtime.propose(bedtime.turn(), [:boat], "") fails Refusal.no_veto
      bedtime.accept(bedtime.turn(), bedtime.offers.size, sample())
    }
  }

  expect (bedtime.offers.size, bedtime.ending) == (16, some(:decided(:still_awake)))
}

test "an older duel's counter-offers count, and its open offer stands whatever its size" {
  large = Offer { treats: [:cup, :drop, :bus, :boat], remark: "" }
  var bedtime = Bedtime { offers: List.filled(each(7, 8, 60), large) }
  expect vetoes(bedtime) == (0, 0)
  expect bedtime.propose(bedtime.turn(), [:cup], "") fails Refusal.no_veto
  bedtime.accept(bedtime.turn(), bedtime.offers.size, sample())
  expect bedtime.given == large.treats
}

test "each ending has its winner or none, and only calling off isn't scored" {
  endings: List<(Ending, Side?, Bool)> = [
    (:decided(:asleep), :parent, true),
    (:decided(:still_awake), :toddler, true),
    (:decided(:meltdown), none, true),
    (:given_up(:parent), :toddler, true),
    (:given_up(:toddler), :parent, true),
    (:abandoned(:parent), :toddler, true),
    (:abandoned(:toddler), :parent, true),
    (:called_off, none, false),
  ]

  for (ending, winner, is_scored) in endings {
    expect ending.winner() == winner and ending.is_scored() == is_scored
  }
}
