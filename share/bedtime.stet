// The bargaining: whose turn it is, what may be offered, and what accepting does. A Bedtime holds
// only what everyone in the duel may see.
import json { Json }
import ./secrets { Secrets, Verdict }
import ./treats { Treat, minutes_for }

pub const max_bundle_size = 4
pub const servings_of_each = 2
pub const vetoes_each = 3

// For an offer to a player who has no veto left, and so can't turn it down.
pub const max_forced_bundle_size = 2

// A player who has been kept waiting this long may call the duel off.
pub const hours_to_wait = 24

// After this long they may claim the win, if the duel is under way.
pub const hours_to_claim = 72

pub type Side = toddler | parent

pub table Side.other(self) -> Side {
  :toddler => :parent
  :parent  => :toddler
}

pub type Bundle = List<Treat> where 1 <= it.size <= max_bundle_size, "Offer one to four treats."

pub const max_remark_length = 80
pub type Remark = Text where it.char_count() <= max_remark_length, "Keep it to 80 characters."

pub data Offer { treats: Bundle, remark: Remark, is_accepted: Bool = false }
pub Offer is Json

// A duel is `decided` only by its treats. It's `abandoned` by the player from whom the other has
// claimed the win.
pub type Ending = decided(Verdict) | called_off | given_up(by: Side) | abandoned(by: Side)

// Whether the duel was won or lost, and so counts in the scores and can be tried again.
pub fn Ending.is_scored(self) -> Bool { self is not :called_off }

// Nobody wins a meltdown, or a duel that was called off.
pub table Ending.winner(self) -> Side? {
  :decided(:asleep)                     => :parent
  :decided(:still_awake)                => :toddler
  :given_up(loser) or :abandoned(loser) => loser.other()
  :decided(:meltdown) or :called_off    => none
}

// Offers are numbered from 1, in the order that they were made.
pub data Bedtime { offers: List<Offer> = [], given: List<Treat> = [], ending: Ending? = none }
pub Bedtime is Json

// The last two depend on who is asking and when, so they come from src/access.stet.
pub table Refusal   | message: Str {
  over              | "This duel is over."
  not_your_turn     | "It isn't your turn. Wait for an answer to your offer."
  not_latest        | "That isn't the latest offer, so it can't be accepted."
  already_accepted  | "That offer has already been accepted."
  no_veto           | "You have no vetoes left, so you can't make a counter-offer."
  too_many_treats   | "They have no vetoes left, so you can offer only one or two treats."
  repeated_treat    | "A bundle can't have the same treat twice."
  used_up           | "One of those treats has been had twice already tonight."
  not_under_way     | "You can't give up until each player has made a move."
  too_soon_to_claim | "You can't claim the win until each player has made a move."
  cant_call_off     | "You can't call this duel off now, so it goes on."
  cant_claim        | "You can't claim the win now, so the duel goes on."
}

pub fn maker_of(offer_number: Int) -> Side {
  if offer_number % 2 == 1 { :toddler } else { :parent }
}

// Whoever didn't make the latest offer. They may accept it, and either way they make the next.
pub fn Bedtime.turn(self) -> Side {
  claim if @offers.is_empty() { result == :toddler } else { result != maker_of(@offers.size) }

  maker_of(@offers.size + 1)
}

// The offer that's waiting for an answer, if there is one.
pub fn Bedtime.open_offer(self) -> Offer? {
  latest = try @offers.last()
  if latest.is_accepted or @ending is not none { none } else { latest }
}

// Vetoes aren't saved, but counted from the offers. A duel from before there were any can have more
// counter-offers than vetoes.
pub fn Bedtime.vetoes_left(self, side: Side) -> Int {
  claim result == max(0, 3 - @counters_by(side))

  var spent = 0
  for i in 1..@offers.size {
    if maker_of(i + 1) == side and not @offers[i - 1].is_accepted { spent += 1 }
  }

  max(0, vetoes_each - spent)
}

// A counter-offer is one that follows an offer that wasn't accepted.
pub spec fn Bedtime.counters_by(self, side: Side) -> Int {
  range_list(1, @offers.size).count(i => maker_of(i + 1) == side and not @offers[i - 1].is_accepted)
}

// Whether an offer is open that the player to move has no veto for.
pub fn Bedtime.is_forced(self) -> Bool { @open_offer() is not none and @vetoes_left(@turn()) == 0 }

// Whether the next offer is to a player who will have a veto for it.
pub fn Bedtime.can_next_be_vetoed(self) -> Bool { @vetoes_left(@turn().other()) > 0 }

// The most treats that the next offer may have.
pub fn Bedtime.bundle_limit(self) -> Int {
  if @can_next_be_vetoed() { max_bundle_size } else { max_forced_bundle_size }
}

// Each offer counts as a move, and so does accepting one.
pub fn Bedtime.move_count(self) -> Int { @offers.size + @offers.count(offer => offer.is_accepted) }

// Whether each player has moved. The toddler opens, and the parent then counters or accepts.
pub fn Bedtime.is_under_way(self) -> Bool {
  @offers.size >= 2 or @offers.first()?.is_accepted == true
}

pub fn Bedtime.minutes(self) -> Int { minutes_for(@given) }

// The toddler gets a point for each treat, apart from one that ends in sleep or a meltdown.
pub fn Bedtime.points(self) -> Int {
  claim result == match @ending {
    none | some(:called_off) | some(:given_up(_) | :abandoned(_)) | some(:decided(:still_awake)) =>
      @given.size
    some(:decided(:asleep)) | some(:decided(:meltdown)) => @given.size - 1
  }

  if @ending is some(:decided(:asleep | :meltdown)) { @given.size - 1 } else { @given.size }
}

pub fn Bedtime.servings_left(self, treat: Treat) -> Int {
  servings_of_each - @given.count(it => it == treat)
}

pub spec fn Bedtime.allows_offer(self, treats: [Treat]) -> Bool {
  are_different = every i in 0..treats.size {
    every j in 0..i { treats[i] != treats[j] }
  }

  are_left = every treat in treats { @given.count(it => it == treat) < 2 }
  is_paid_for = @offers.last()?.is_accepted != false or @counters_by(@turn()) < 3
  is_small_enough = treats.size <= 2 or @counters_by(@turn().other()) < 3
  @ending is none and are_different and are_left and is_paid_for and is_small_enough
}

pub spec fn Bedtime.allows_accepting(self, offer_number: Int) -> Bool {
  @ending is none and offer_number == @offers.size and @offers.last()?.is_accepted == false
}

pub fn Bedtime.propose(edit self, side: Side, treats: Bundle, remark: Remark) {
  claim succeeds == (side == old @turn() and (old self).allows_offer(treats))
  claim if succeeds { @move_count() == old @move_count() + 1 }
  claim if fails { identical(self, old self) }

  // It's saved as it was listed, and then waits for the other side.
  claim if succeeds {
    @offers == old @offers + [Offer { treats, remark, is_accepted: false }] and @turn() != side
  }

  // A counter-offer spends a veto that its maker has. No other offer does, and none comes back.
  spec cost = if succeeds and old @open_offer() is not none { 1 } else { 0 }
  claim @vetoes_left(side) == old @vetoes_left(side) - cost and @vetoes_left(side) >= 0
  claim @vetoes_left(side.other()) == old @vetoes_left(side.other())
  claim every player: Side {
    @counters_by(player) == old @counters_by(player) + if player == side { cost } else { 0 }
  }

  // An offer uses no time and earns no points.
  claim @given == old @given and @ending == old @ending

  if @ending is not none { fail Refusal.over }
  if side != @turn() { fail Refusal.not_your_turn }
  if @is_forced() { fail Refusal.no_veto }
  if treats.size > @bundle_limit() { fail Refusal.too_many_treats }
  if Set.of(treats).size < treats.size { fail Refusal.repeated_treat }
  if treats.any(treat => @servings_left(treat) <= 0) { fail Refusal.used_up }

  @offers.push(Offer { treats, remark })
}

pub fn Bedtime.accept(edit self, side: Side, offer_number: Int, hidden: Secrets) {
  claim succeeds == (side != maker_of(offer_number) and (old self).allows_accepting(offer_number))
  claim if succeeds { @move_count() == old @move_count() + 1 }
  claim if fails { identical(self, old self) } else { @offers.last()?.is_accepted == true }

  claim every player: Side { @vetoes_left(player) == old @vetoes_left(player) }

  // The duel ends at the first treat that has a verdict, and with that verdict.
  claim if succeeds {
    match hidden.verdict(@given) {
      some(verdict) => @ending == some(:decided(verdict))
      none => @ending is none and @given == old @given + @offers[offer_number - 1].treats
    }
  }

  claim every count in old @given.size + 1..@given.size { hidden.verdict(@given[..count]) is none }

  // Nobody wins once patience has run out, and the toddler never wins asleep or short of ten.
  claim if succeeds and @ending != some(:decided(:meltdown)) { @minutes() < hidden.patience }
  claim if succeeds and @ending == some(:decided(:still_awake)) {
    @points() >= 10 and hidden.drowsiness.after(@given) < hidden.sleep_point
  }

  // A deal never costs the toddler a point, or takes them past ten.
  claim @points() >= old @points()
  claim if old @points() < 10 { @points() <= 10 }

  if @ending is not none { fail Refusal.over }
  if @offers.is_empty() or offer_number != @offers.size { fail Refusal.not_latest }
  if side != @turn() { fail Refusal.not_your_turn }
  edit offer = @offers[offer_number - 1]
  if offer.is_accepted { fail Refusal.already_accepted }

  offer.is_accepted = true
  if hidden.give(edit @given, offer.treats) is some(verdict) { @ending = :decided(verdict) }
}

pub fn Bedtime.call_off(edit self) {
  claim succeeds == (old @ending is none)
  claim identical(self, Bedtime { ..old self, ending: some((old @ending) else :called_off) })

  if @ending is not none { fail Refusal.over }
  @ending = :called_off
}

pub fn Bedtime.give_up(edit self, side: Side) {
  claim succeeds == (old @ending is none and old @is_under_way())
  claim if fails { identical(self, old self) }

  // No treat is given, an open offer lapses, and the toddler keeps their points.
  claim if succeeds {
    identical(self, Bedtime { ..old self, ending: some(:given_up(side)) })
  }

  claim if succeeds { @open_offer() is none and @points() == old @points() }

  if @ending is not none { fail Refusal.over }
  if not @is_under_way() { fail Refusal.not_under_way }
  @ending = :given_up(side)
}

// The player who is waiting wins. A Bedtime has no clock, so the caller checks how long the other
// has been away.
pub fn Bedtime.claim_win(edit self) {
  claim succeeds == (old @ending is none and old @is_under_way())
  claim if fails { identical(self, old self) }

  // No treat is given, an open offer lapses, and the toddler keeps their points.
  claim if succeeds {
    identical(self, Bedtime { ..old self, ending: some(:abandoned(old @turn())) })
  }

  claim if succeeds { @open_offer() is none and @points() == old @points() }

  if @ending is not none { fail Refusal.over }
  if not @is_under_way() { fail Refusal.too_soon_to_claim }
  @ending = :abandoned(@turn())
}
