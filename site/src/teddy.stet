// Teddy is the opponent in a practice duel. He's given only what a person in his seat would see.
import random { Rng }
import ../../share/bedtime { Bedtime, Bundle, maker_of }
import ../../share/forecast
import ../../share/seat { Seat }
import ../../share/secrets { least_patience, most_patience, most_sleep_point, treats_to_win }
import ../../share/treats { Treat, minutes_for }

pub type Move = accept | propose(Bundle)

// He weighs everything in yawns.
const typical_yawns = 4
const typical_minutes = 3
const cost_of_a_late_minute = 2
const cost_of_sure_loss = 12

// He offers the best of only a few bundles, so that his offers don't give his secret away.
const bundles_considered = 4

pub fn choose(bedtime: Bedtime, seat: Seat, edit rng: Rng) -> Move {
  if bedtime.open_offer() is some(offer) {
    if bedtime.is_forced() { return :accept }

    // The longer they've haggled, the worse a deal he'll take.
    good_enough = appeal(bedtime, seat, []) - offers_since_a_deal(bedtime)
    if appeal(bedtime, seat, offer.treats) > good_enough { return :accept }
  }

  bundles = List.filled_by(bundles_considered, _ => random_bundle(bedtime, edit rng))
  :propose(bundles.max_by(bundle => appeal(bedtime, seat, bundle)) else never)
}

fn offers_since_a_deal(bedtime: Bedtime) -> Int {
  bedtime.offers.size - 1 - (bedtime.offers.find_last_where(offer => offer.is_accepted) else -1)
}

fn random_bundle(bedtime: Bedtime, edit rng: Rng) -> Bundle {
  left = Treat.all.filter(treat => bedtime.servings_left(treat) > 0)
  most = min(bedtime.bundle_limit(), treats_to_win - bedtime.given.size)
  size = min(2 + rng.below(2), most)
  Bundle.of(rng.sample(left, size)) else panic("a duel that's going on has treats left")
}

// How well he expects the night to go if this bundle is given, and the rest are typical treats.
fn appeal(bedtime: Bedtime, seat: Seat, bundle: [Treat]) -> Int {
  given = forecast.given_after(bedtime, bundle)
  to_come = treats_to_win - given.size
  minutes = minutes_for(given) + to_come * typical_minutes
  match seat {
    :toddler(drowsiness) => {
      yawns = drowsiness.after(given)
      lateness = lateness_cost(minutes, (least_patience + most_patience) / 2)
      loss = if yawns >= most_sleep_point { cost_of_sure_loss } else { 0 }
      0 - yawns - to_come * typical_yawns - lateness - loss
    }
    :parent(patience) => {
      yawns = given.sum(treat => guess_yawns(bedtime, treat))
      loss = if minutes_for(given) >= patience { cost_of_sure_loss } else { 0 }
      yawns + to_come * typical_yawns - lateness_cost(minutes, patience) - loss
    }
    :host => panic("Teddy always plays")
  }
}

fn lateness_cost(minutes: Int, patience: Int) -> Int {
  cost_of_a_late_minute * max(0, minutes + 1 - patience)
}

// A treat that the toddler keeps asking for is probably one that doesn't tire them.
fn guess_yawns(bedtime: Bedtime, treat: Treat) -> Int {
  [least, middle, _] = treat.kind.yawns() else panic("each kind has three treats")
  var guess = Int(middle) + 1
  for i, offer in bedtime.offers {
    if maker_of(i + 1) is :toddler and offer.treats.has(treat) { guess -= 2 }
  }

  max(guess, Int(least))
}
