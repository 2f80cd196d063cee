import ../../share/bedtime { agree, haggle }
import ../../share/secrets { sample }

fn play_himself(edit rng: Rng) -> Bedtime {
  dealt = secrets.deal()
  var night = Bedtime {}
  while night.ending is none {
    side = night.turn()
    seat: Seat = if side is :toddler { :toddler(dealt.drowsiness) } else { :parent(dealt.patience) }
    match choose(night, seat, edit rng) {
      :accept => night.accept(side, night.offers.size, dealt)
      :propose(treats) => night.propose(side, treats, "")
    }
  }

  night
}

// This also checks the game's numbers, which shouldn't favor either side.
test "his moves are all allowed, and against himself each side wins its share" {
  var rng = random.new(1)
  endings = List.filled_by(1000, _ => play_himself(edit rng).ending)
  expect 400 <= endings.count(it => it is some(:decided(:asleep))) <= 600
  expect 400 <= endings.count(it => it is some(:decided(:still_awake))) <= 600
  expect endings.any(it => it is some(:decided(:meltdown)))
}

test "as the toddler he takes treats that hardly tire him, and turns down those that do" {
  var rng = random.new(1), night = Bedtime {}
  night.propose(:toddler, [:cup], "")
  is_mild = each(true, false)
  night.propose(:parent, if is_mild { [:cup, :bus] } else { [:dragon, :boat] }, "")
  expect (choose(night, :toddler(sample().drowsiness), edit rng) is :accept) == is_mild
}

test "as the parent he takes a long story only if he has the patience" {
  var rng = random.new(1), night = Bedtime {}
  for _ in 0..2 { agree(edit night, [:rocket, :bunny, :twinkle]) }
  night.propose(:toddler, [:dragon], "")
  expect choose(night, :parent(45), edit rng) is :accept
  expect choose(night, :parent(28), edit rng) is :propose(_)
}

test "he turns down a bad deal with his last veto, and takes it when he has none" {
  var rng = random.new(1), night = Bedtime {}
  haggle(edit night, 5)
  night.propose(:parent, [:dragon, :boat], "")
  seat: Seat = :toddler(sample().drowsiness)
  expect choose(night, seat, edit rng) is :propose(treats) and treats.size <= 2

  agree(edit night, [:cup])
  night.propose(:parent, [:dragon, :boat], "")
  expect choose(night, seat, edit rng) is :accept
}
