// A duel against Teddy. It's played in the page by the same rules as the server's, and isn't saved.
import random { Rng }
import ../../share/bedtime { Bedtime, Offer, Side }
import ../../share/cast { Cast }
import ../../share/member { Member }
import ../../share/name { Name }
import ../../share/seat { Seat }
import ../../share/secrets { Secrets, all_sleep_points }
import ./composer { stock_lines }
import ./retry { Retry }
import ./teddy
import ./viewpoint { Viewpoint }

// `side` is the person's. `origin` is the real duel whose ending is being tried again, if any.
// `sleep_points` are those that the person is told might be the one that was dealt.
pub data Practice {
  side: Side,
  dealt: Secrets,
  bedtime: Bedtime = Bedtime {},
  origin: Retry? = none,
  sleep_points: List<Int> = all_sleep_points,
}

pub fn Practice.from(origin: Retry) -> Practice {
  claim result.sleep_points.has(result.dealt.sleep_point)

  Practice {
    side: origin.side(),
    dealt: origin.deal(),
    bedtime: origin.start,
    origin,
    sleep_points: origin.sleep_points(),
  }
}

// What the person, who has this name, is shown.
pub fn Practice.viewpoint(self, name: Name) -> Viewpoint {
  // Teddy has no account and the person may have none, so the ids are made up.
  (person, bear) = (Member { id: "person", name }, Member { id: "teddy", name: "Teddy" })
  cast = match @side {
    :parent => Cast { host: person, parent: person, toddler: bear }
    :toddler => Cast { host: person, parent: bear, toddler: person }
  }

  Viewpoint { cast, bedtime: @bedtime, seat: @seat_of(@side), sleep_points: @sleep_points }
}

pub fn Practice.seat_of(self, side: Side) -> Seat {
  if side is :toddler { :toddler(@dealt.drowsiness) } else { :parent(@dealt.patience) }
}

pub fn Practice.is_teddys_move(self) -> Bool { @seat_of(@side.other()).is_to_move(@bedtime) }

pub fn Practice.propose(edit self, offer: Offer) {
  @bedtime.propose(@side, offer.treats, offer.remark)
}

pub fn Practice.accept(edit self, offer_number: Int) {
  @bedtime.accept(@side, offer_number, @dealt)
}

pub fn Practice.let_teddy_move(edit self, edit rng: Rng) {
  his_side = @side.other()
  match teddy.choose(@bedtime, @seat_of(his_side), edit rng) {
    :accept => @bedtime.accept(his_side, @bedtime.offers.size, @dealt)
    :propose(treats) =>
      @bedtime.propose(his_side, treats, rng.choice(stock_lines(his_side)) else "")
  }
}
