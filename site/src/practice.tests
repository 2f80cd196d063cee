import ../../share/bedtime { agree }
import ../../share/secrets { sample }
import ../../share/treats { Treat }

// The person counters whenever they may.
fn finish(edit game: Practice, edit rng: Rng) {
  while game.bedtime.ending is none {
    if game.is_teddys_move() {
      game.let_teddy_move(edit rng)
    } else if game.bedtime.is_forced() {
      game.accept(game.bedtime.offers.size)
    } else {
      treat = rng.choice(Treat.all.filter(it => game.bedtime.servings_left(it) > 0)) else never
      game.propose(Offer { treats: [treat], remark: "" })
    }

    expect game.bedtime.offers.size <= 16
  }
}

test "someone who counters whenever they may still gets to a verdict within 16 offers" (
  side: Side,
  seed: u32,
) {
  var game = Practice { side, dealt: secrets.deal() }, rng = random.new(seed)
  finish(edit game, edit rng)
  expect game.bedtime.ending is some(:decided(_))
}

fn try_again(night: Bedtime, seat: Seat) -> Practice {
  [host, parent, toddler] =
    ["Hana", "Pat", "Tod"].map(id => Member { id, name: Name(id) }) else never
  Practice.from(retry.of(Cast { host, parent, toddler }, night, seat) else never)
}

test "a try keeps the player's seat, starts on their move, and plays to a verdict" (
  side: Side,
  seed: u32,
) {
  var real = Practice { side: :parent, dealt: secrets.deal() }, rng = random.new(seed)
  finish(edit real, edit rng)
  var game = try_again(real.bedtime, real.seat_of(side))
  expect game.side == side and game.seat_of(side) == real.seat_of(side)
  expect game.seat_of(side).is_to_move(game.bedtime)
    and game.dealt.verdict(game.bedtime.given) is none

  // The same last moves end it in the same way.
  var again = copy game.bedtime
  if again.offers.size < real.bedtime.offers.size {
    last = real.bedtime.offers[again.offers.size]
    again.propose(side, last.treats, last.remark)
  }

  again.accept(again.turn(), again.offers.size, game.dealt)
  expect again == real.bedtime

  finish(edit game, edit rng)
  expect game.bedtime.ending is some(:decided(_))
}

test "the numbers that aren't the player's are any with which the night would have gone on" {
  // These take 30 minutes and cause 36 yawns, however they're dealt.
  var night = Bedtime {}
  for _ in 0..2 { agree(edit night, [:dragon, :rocket, :bunny]) }
  night.give_up(:parent)

  toddlers = List.filled_by(500, _ => try_again(night, :toddler(sample().drowsiness)).dealt)
  expect Set.of(toddlers.map(it => it.patience)) == Set.of([31, 32, 33, 34, 35, 36])
  parents = List.filled_by(5000, _ => try_again(night, :parent(31)).dealt)
  expect Set.of(parents.map(it => it.drowsiness)).size == 216
  for deals in [toddlers, parents] {
    expect Set.of(deals.map(it => it.sleep_point)) == Set.of([37, 38, 39, 40, 41, 42, 43, 44])
  }
}

// Whether the same offers and answers make the same night, with these secrets.
fn replays(night: Bedtime, dealt: Secrets) -> Bool {
  var again = Bedtime {}
  for i, offer in night.offers {
    again.propose(again.turn(), offer.treats, offer.remark) catch _ { return false }
    if offer.is_accepted {
      again.accept(again.turn(), i + 1, dealt) catch _ { return false }
    }
  }

  if night.ending is some(:given_up(side)) {
    again.give_up(side) catch _ { return false }
  }

  again == night
}

test "a toddler's try counts just the sleep points with which the night replays the same" (
  seed: u32,
  gives_up_after: u8?,
) {
  var real = Practice { side: :parent, dealt: secrets.deal() }, rng = random.new(seed)
  if gives_up_after is some(count) {
    for treat in rng.sample(Treat.all[..] + Treat.all, 1 + count % 9) {
      if real.bedtime.ending is none { agree(edit real.bedtime, [treat], real.dealt) }
    }

    if real.bedtime.ending is none { real.bedtime.give_up(:parent) }
  } else {
    finish(edit real, edit rng)
  }

  var fitting = List<Int>()
  for sleep_point in 32..=44 {
    fits = any patience in 24..=36 {
      replays(real.bedtime, Secrets { ..real.dealt, patience, sleep_point })
    }

    if fits { fitting.push(sleep_point) }
  }

  expect try_again(real.bedtime, real.seat_of(:toddler)).sleep_points == fitting
  expect try_again(real.bedtime, real.seat_of(:parent)).sleep_points == real.sleep_points

  // The screen gives them as a range, so they mustn't have a gap.
  expect fitting == List.filled_by(fitting.size, i => fitting[0] + i)
}

test "each sleep point that fits is dealt as often as the others" {
  // Sleep at 32, 33 or 34 ends this the same way.
  var night = Bedtime {}
  for _ in 0..2 {
    agree(edit night, [:dragon, :cup, :boat], sample(patience: 36, sleep_point: 34))
  }

  dealt =
    List.filled_by(3000, _ => try_again(night, :toddler(sample().drowsiness)).dealt.sleep_point)
  for point in 32..=34 { expect 880 < dealt.count(it => it == point) < 1120 }
}

test "a try is dealt even if only 8 of the parent's 2,808 deals fit the night" {
  drowsiness = secrets.Drowsiness { yawns: [9, 3, 6, 4, 7, 2, 3, 5, 1] }
  dealt = Secrets { drowsiness, patience: 36, sleep_point: 44 }
  var night = Bedtime {}
  for _ in 0..2 { agree(edit night, [:rocket, :bunny, :twinkle], dealt) }
  agree(edit night, [:dragon, :bus, :boat, :drop], dealt)
  expect night.ending == some(:decided(:still_awake))

  deals = List.filled_by(200, _ => try_again(night, :parent(36)).dealt)
  expect deals.all(it => it.sleep_point == 44 and it.drowsiness.after(night.given) == 43)
  expect Set.of(deals).size == 8
}

test "a try of a duel from before vetoes goes on by today's rules" {
  large = Offer { treats: [:cup, :drop, :bus, :boat], remark: "" }
  night = Bedtime { offers: List.filled(60, large), ending: :given_up(:toddler) }
  seat = each(Seat.toddler(sample().drowsiness), Seat.parent(30))
  var game = try_again(night, seat), rng = random.new(1)
  expect game.propose(large) fails bedtime.Refusal.no_veto
  game.accept(game.bedtime.offers.size)
  expect game.propose(large) fails bedtime.Refusal.too_many_treats
  game.propose(Offer { treats: [:glass], remark: "" })
  game.let_teddy_move(edit rng)
  expect game.bedtime.given == large.treats + [Treat.glass]
}
