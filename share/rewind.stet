// Going back to an earlier point in a duel. Only the offers are needed, since none is ever changed.
import ./bedtime { Bedtime, Offer, Side, maker_of }
import ./treats { Treat }

// The duel as it stood just before this side's last offer or acceptance, if they've made one.
// src/rewinding.stet proves that the duel really was so.
pub fn before_last_move(bedtime: Bedtime, side: Side) -> Bedtime? {
  claim if bedtime.is_under_way() { result is not none }
  claim if result is some(point) { point.ending is none and point.turn() == side }
  claim is_before_last_move(result, bedtime.offers, side)

  var offers = bedtime.offers
  latest = try offers.pop()
  if maker_of(bedtime.offers.size) != side {
    if latest.is_accepted {
      offers.push(Offer { ..latest, is_accepted: false })
    } else {
      _ = try offers.pop()
    }
  }

  // Only the last deal can have been cut short, and then it's been undone.
  Bedtime { given: offers.filter(it => it.is_accepted).flat_map(it => it.treats), offers }
}

pub spec fn is_before_last_move(found: Bedtime?, offers: [Offer], side: Side) -> Bool {
  point = found
    else return offers.is_empty()
      or (offers.size == 1 and side is :parent and not offers[0].is_accepted)
  latest = offers.last() else return false
  rest = offers[..offers.size - 1]
  point.ending is none
    and point.given == treats_agreed(point.offers)
    and if maker_of(offers.size) == side {
      point.offers == rest
    } else if latest.is_accepted {
      point.offers == rest + [Offer { ..latest, is_accepted: false }]
    } else {
      not rest.is_empty() and point.offers == rest[..rest.size - 1]
    }
}

pub spec fn treats_agreed(offers: [Offer]) -> [Treat] {
  offers.filter(it => it.is_accepted).flat_map(it => it.treats)
}
