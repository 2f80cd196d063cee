// Going back to an earlier point in a duel. Only the offers are needed, since none is ever changed.
import ./bedtime { Bedtime, Offer, Side, maker_of }

// The duel as it stood just before this side's last offer or acceptance, if they've made one.
pub fn before_last_move(bedtime: Bedtime, side: Side) -> Bedtime? {
  var offers = bedtime.offers
  latest = try offers.pop()
  if maker_of(bedtime.offers.size) != side {
    if latest.is_accepted {
      offers.push(Offer { ..latest, is_accepted: false })
    } else {
      _ = try offers.pop()
    }
  }

  // Only the last deal can have been cut short, and then it's been undone.
  Bedtime { given: offers.filter(it => it.is_accepted).flat_map(it => it.treats), offers }
}
