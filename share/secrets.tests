// By default, the duel lasts as long as any deal lets it. The yawns are in the order of the treats:
// dragon, rocket, bunny, bus, boat, twinkle, glass, cup and drop.
pub fn sample(patience: Int = most_patience, sleep_point: Int = most_sleep_point) -> Secrets {
  Secrets { drowsiness: Drowsiness { yawns: [9, 3, 6, 2, 7, 4, 5, 1, 3] }, patience, sleep_point }
}

// Loads the dice, so that the next deal is this one. It has to be one that could be dealt.
pub fn deal_next(wanted: Secrets) {
  for kind in Kind.all {
    amounts = kind.treats().map(treat => wanted.drowsiness.from(treat))
    for i, amount in amounts {
      Random.below.answer_next(amounts[i..].count(later => later < amount))
    }
  }

  Random.below.answer_next(wanted.patience - least_patience)
  Random.below.answer_next(wanted.sleep_point - least_sleep_point)
}

test "loaded dice deal what was asked for" {
  deal_next(sample(patience: 25, sleep_point: 43))
  expect deal() == sample(patience: 25, sleep_point: 43)
}

// These take 17 minutes and cause 27 yawns. The dragon then makes it 23 minutes and 36 yawns.
const nine_treats: List<Treat> = [:cup, :cup, :drop, :drop, :bus, :bus, :twinkle, :boat, :twinkle]

test "on the tenth treat, patience is checked before sleep, and sleep before victory" {
  ten = nine_treats + [Treat.dragon]
  expect sample(patience: 23, sleep_point: 36).verdict(ten) == some(:meltdown)
  expect sample(patience: 23, sleep_point: 37).verdict(ten) == some(:meltdown)
  expect sample(patience: 24, sleep_point: 36).verdict(ten) == some(:asleep)
  expect sample(patience: 24, sleep_point: 37).verdict(ten) == some(:still_awake)
  expect sample().verdict(nine_treats) is none and sample().verdict([]) is none
}

test "a bundle's order decides who wins, and the treats after the end aren't given" {
  var rocket_first = nine_treats, dragon_first = nine_treats
  expect sample(sleep_point: 36).give(edit rocket_first, [:rocket, :dragon]) == some(:still_awake)
  expect rocket_first == nine_treats + [Treat.rocket]
  expect sample(sleep_point: 36).give(edit dragon_first, [:dragon, :rocket]) == some(:asleep)
  expect dragon_first == nine_treats + [Treat.dragon]
}

test "sleep that comes in time isn't undone by a long treat that's listed after it" {
  var given = List<Treat>()
  expect sample(patience: 5, sleep_point: 7).give(edit given, [:boat, :dragon]) == some(:asleep)
}

test "the deals cover just the ranges and amounts that the players are told of" {
  deals = List.filled_by(500, _ => deal())
  expect Set.of(deals.map(it => it.patience)) == Set.of(List.filled_by(13, i => 24 + i))
  expect Set.of(deals.map(it => it.sleep_point)) == Set.of(List.filled_by(13, i => 32 + i))
  for (kind, amounts) in [(Kind.story, [3, 6, 9]), (Kind.song, [2, 4, 7]), (Kind.sip, [1, 3, 5])] {
    orders = Set.of(deals.map(it => kind.treats().map(treat => it.drowsiness.from(treat))))
    expect orders.size == 6
    for order in orders { expect order.sorted() == amounts }
  }
}

test "knowing one of a deal's secrets rules out no value of another" {
  deals = List.filled_by(5000, _ => deal())
  expect Set.of(deals.map(it => (it.patience, it.sleep_point))).size == 13 * 13
  for treat in Treat.all {
    expect Set.of(deals.map(it => (it.drowsiness.from(treat), it.patience))).size == 3 * 13
    expect Set.of(deals.map(it => (it.drowsiness.from(treat), it.sleep_point))).size == 3 * 13
  }
}
