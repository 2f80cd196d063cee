import random
import ./bedtime { Bundle, agree, haggle }
import ./secrets { sample }
import ./treats { Treat }

test "each side goes back to the very point at which they last moved" (seed: u32) {
  var rng = random.new(seed), night = Bedtime {}, last_seen = Map<Side, Bedtime>()
  dealt = secrets.deal()
  while night.ending is none {
    (earlier, side) = (copy night, night.turn())
    treats = Bundle.of(rng.sample(Treat.all, 1 + rng.below(4))) else never
    match rng.below(30) {
      0 => night.give_up(if rng.below(2) == 0 { :toddler } else { :parent })
      1 => night.claim_win()
      2..=12 => night.accept(side, night.offers.size, dealt)
      else => night.propose(side, treats, "Offer {night.offers.size}")
    } catch _ {
      continue
    }

    if night.move_count() > earlier.move_count() { last_seen[side] = earlier }
    for player in Side.all {
      expect before_last_move(night, player) == last_seen.get(player)
    }
  }
}

test "a deal that was cut short is undone, and its offer has all of its treats" {
  var night = Bedtime {}
  agree(edit night, [:cup])
  agree(edit night, [:dragon, :bus, :drop], sample(patience: 7))
  expect night.given == [:cup, :dragon]
  expect before_last_move(night, :toddler) is some(point)
    and point.given == [:cup]
    and point.open_offer()?.treats == [:dragon, :bus, :drop]
  expect before_last_move(night, :parent) is some(point)
    and point.given == [:cup]
    and point.offers.size == 1
}

test "a side that hasn't moved has nowhere to go back to" {
  var night = Bedtime {}
  expect Side.all.all(side => before_last_move(night, side) is none)
  haggle(edit night, 1)
  expect before_last_move(night, :parent) is none
  expect before_last_move(night, :toddler) == Bedtime {}
}

test "a duel from before vetoes goes back too, with its counter-offers counted" {
  large = Offer { treats: [:cup, :drop, :bus, :boat], remark: "" }
  night = Bedtime { offers: List.filled(60, large), ending: :given_up(:toddler) }
  (side, count) = each((Side.toddler, 58), (Side.parent, 59))
  expect before_last_move(night, side) is some(point)
    and point == Bedtime { offers: List.filled(count, large) }
    and point.is_forced()
}
