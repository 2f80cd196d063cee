// Proves that every duel can be played to an ending. Nothing calls these.
import ../share/bedtime { Bedtime, Bundle, Remark, Side }
import ../share/seat { Seat }
import ../share/secrets { Secrets }
import ../share/treats { Treat }

pub type Attempt =
  | propose(Side, Bundle, Remark)
  | accept(Side, Int)
  | give_up(Side)
  | claim_win
  | call_off

// A new duel, after anyone has tried any moves in any order.
pub fn play(attempts: [Attempt], hidden: Secrets) -> Bedtime fails nothing {
  claim result.offers.size <= 16
  claim if result.ending is none { result.given.size < 10 and has_a_move(result) }

  var bedtime = Bedtime {}
  for attempt in attempts {
    invariant is_on_course(bedtime)  // The prover finds this by itself, but it's the whole idea.

    make(edit bedtime, attempt, hidden) catch _ {}
  }

  proof always_has_a_move(bedtime)
  bedtime
}

pub fn make(edit bedtime: Bedtime, attempt: Attempt, hidden: Secrets) {
  claim if is_on_course(old bedtime) { is_on_course(bedtime) }

  match attempt {
    :propose(side, treats, remark) => bedtime.propose(side, treats, remark)
    :accept(side, number) => bedtime.accept(side, number, hidden)
    :give_up(side) => bedtime.give_up(side)
    :claim_win => bedtime.claim_win()
    :call_off => bedtime.call_off()
  }
}

// Each offer but an open one has cost a veto or given a treat, and there are only six and ten.
spec fn is_on_course(bedtime: Bedtime) -> Bool {
  spent = 6 - bedtime.vetoes_left(:toddler) - bedtime.vetoes_left(:parent)
  open = if bedtime.open_offer() is none { 0 } else { 1 }
  bedtime.offers.size <= 16
    and if bedtime.ending is none {
      bedtime.given.size < 10 and bedtime.offers.size <= spent + bedtime.given.size + open
    }
}

spec fn has_a_move(bedtime: Bedtime) -> Bool {
  bedtime.allows_accepting(bedtime.offers.size)
    or any treat: Treat { bedtime.allows_offer([treat]) }
}

// This holds for a duel from before vetoes too, however many offers it has had.
pub proof fn always_has_a_move(bedtime: Bedtime) {
  claim if bedtime.ending is none and bedtime.given.size < 10 { has_a_move(bedtime) }

  // A player is asked to move just when there's a move that they could make.
  claim if bedtime.ending is not none or bedtime.given.size < 10 {
    every seat: Seat {
      seat.is_to_move(bedtime) == (seat.side() == bedtime.turn() and has_a_move(bedtime))
    }
  }

  // It would take ten servings to use up even five of the treats.
  counts_of_five(bedtime.given)
}

proof fn counts_of_five(given: [Treat]) {
  claim given.count(it => it == :dragon)
      + given.count(it => it == :rocket)
      + given.count(it => it == :bunny)
      + given.count(it => it == :bus)
      + given.count(it => it == :boat)
    <= given.size

  if given.size > 0 { counts_of_five(given[..given.size - 1]) }
}
