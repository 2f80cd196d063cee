// Proves that going back finds a point that the duel really reached. Nothing calls these.
import ../share/bedtime { Bedtime, Offer, Side }
import ../share/rewind { before_last_move, is_before_last_move, treats_agreed }
import ../share/secrets { Secrets }
import ./finishing { Attempt }

// Plays a new duel, and keeps a copy of it from just before each move that `side` makes. Whatever
// anyone tries, and however it ends, going back gives the last of those copies.
pub fn finds_a_real_point(attempts: [Attempt], hidden: Secrets, side: Side) -> ProofOnly<Bool>
    fails nothing {
  claim result

  var bedtime = Bedtime {}, last_seen: Bedtime? = none
  for attempt in attempts {
    invariant is_before_last_move(last_seen, bedtime.offers, side) and has_what_was_agreed(bedtime)

    earlier = copy bedtime
    match attempt {
      :propose(mover, treats, remark) => {
        bedtime.propose(mover, treats, remark) catch _ { continue }
        if mover == side { last_seen = earlier }
      }
      :accept(mover, number) => {
        accept(edit bedtime, mover, number, hidden) catch _ { continue }
        if mover == side { last_seen = earlier }
      }
      else => finishing.make(edit bedtime, attempt, hidden) catch _ {}
    }
  }

  found = before_last_move(bedtime, side)
  proof_only(found == last_seen)
}

spec fn has_what_was_agreed(bedtime: Bedtime) -> Bool {
  bedtime.ending is not none or bedtime.given == treats_agreed(bedtime.offers)
}

// Accepting changes only the last offer, and so adds just its treats to those that were agreed.
fn accept(edit bedtime: Bedtime, mover: Side, number: Int, hidden: Secrets) {
  proved require has_what_was_agreed(bedtime)
  claim has_what_was_agreed(bedtime)

  spec earlier = copy bedtime.offers
  bedtime.accept(mover, number, hidden)
  spec rest = earlier[..number - 1]
  prove bedtime.offers == rest + [bedtime.offers[number - 1]]
  prove treats_agreed(bedtime.offers) == treats_agreed(rest) + earlier[number - 1].treats
}
