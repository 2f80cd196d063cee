// The hidden numbers of a duel, and what they decide.
import json { Json }
import ./treats { Kind, Treat, minutes_for }

pub const treats_to_win = 10

// Both players know these ranges.
pub const least_patience = 24
pub const most_patience = 36
pub const least_sleep_point = 32
pub const most_sleep_point = 44

pub const all_sleep_points: List<Int> =
  List.filled_by(most_sleep_point - least_sleep_point + 1, i => least_sleep_point + i)

// How many yawns each treat causes.
pub data Drowsiness { yawns: List<u8> } where yawns.size == Treat.all.size
pub Drowsiness is Json

pub fn Drowsiness.from(self, treat: Treat) -> Int { @yawns[Int(treat)] }

pub fn Drowsiness.after(self, treats: [Treat]) -> Int {
  // The verdict and its claims both call this, so only this claim would notice a mistake in it.
  claim result == treats.map(treat => Int(@yawns[Int(treat)])).sum()

  treats.sum(treat => @from(treat))
}

// `patience` is in minutes, and `sleep_point` is in yawns.
pub data Secrets { drowsiness: Drowsiness, patience: Int, sleep_point: Int }

pub fn deal() -> Secrets {
  claim 24 <= result.patience <= 36 and 32 <= result.sleep_point <= 44

  Secrets {
    drowsiness: deal_drowsiness(),
    patience: random_between(least_patience, most_patience),
    sleep_point: random_between(least_sleep_point, most_sleep_point),
  }
}

fn random_between(least: Int, most: Int) -> Int { least + Random.below(most - least + 1) }

fn deal_drowsiness() -> Drowsiness {
  var yawns = List.filled(Treat.all.size, u8(0))
  for kind in Kind.all {
    var amounts = kind.yawns()
    for treat in kind.treats() {
      yawns[Int(treat)] = amounts.remove(Random.below(amounts.size))
    }
  }

  Drowsiness { yawns }
}

// Both lose a meltdown. The parent wins if the toddler is asleep, and the toddler if they're awake.
pub type Verdict = meltdown | asleep | still_awake

// Judges a duel in which these treats have been given. Returns none if it goes on.
pub fn Secrets.verdict(self, given: [Treat]) -> Verdict? {
  spec is_patient = minutes_for(given) < @patience
  spec is_awake = @drowsiness.after(given) < @sleep_point
  claim (result == some(:meltdown)) == not is_patient
  claim (result == some(:asleep)) == (is_patient and not is_awake)
  claim (result == some(:still_awake)) == (is_patient and is_awake and given.size >= 10)

  if minutes_for(given) >= @patience { return :meltdown }
  if @drowsiness.after(given) >= @sleep_point { return :asleep }
  if given.size >= treats_to_win { return :still_awake }
  none
}

// Gives a bundle's treats one at a time, and stops at the first that ends the duel.
pub fn Secrets.give(self, edit given: List<Treat>, bundle: [Treat]) -> Verdict? {
  spec start = old given.size

  // The treats are given in their listed order, and all of them are unless the duel ends.
  claim start <= given.size <= start + bundle.size
  claim given == old given + bundle[..given.size - start]
  claim if result is none { given.size == start + bundle.size }

  // The last treat decides, and none is given once the duel should have ended.
  claim if not bundle.is_empty() { given.size > start and result == @verdict(given) }
  claim every count in start + 1..given.size { @verdict(given[..count]) is none }

  for treat in bundle {
    given.push(treat)
    if @verdict(given) is some(verdict) { return verdict }
  }

  none
}
