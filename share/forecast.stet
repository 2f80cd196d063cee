// What a player can work out about a bundle, from their own secret and what's public.
import ./bedtime { Bedtime }
import ./secrets { all_sleep_points, treats_to_win }
import ./treats { Treat }

// All the treats that will have been given if this bundle is accepted and nothing cuts it short.
// Those after the tenth are never given.
pub fn given_after(bedtime: Bedtime, bundle: [Treat]) -> List<Treat> {
  var given = bedtime.given + bundle
  given.truncate(treats_to_win)
  given
}

// The chance, in percent, that a toddler who is awake at `from` yawns is asleep at `to`, if each of
// these sleep points was as likely as the others.
pub fn sleep_risk(sleep_points: [Int], from: Int, to: Int) -> Int {
  // Rounding never makes a chance look like a certainty.
  spec is_safe = every point in sleep_points { point <= from or point > to }
  spec is_sure = not is_safe and every point in sleep_points { point <= to }
  claim if sleep_points.size <= 100 { (result == 0) == is_safe and (result == 100) == is_sure }

  reached = sleep_points.count(point => from < point <= to)
  if reached == 0 { return 0 }
  possible = sleep_points.count(point => from < point)
  (100 * reached + possible / 2) / possible
}

test "the risk of sleep leaves out the sleep points that have already been passed" {
  expect [31, 32, 38, 43, 44, 60].map(to => sleep_risk(all_sleep_points, 10, to))
    == [0, 8, 54, 92, 100, 100]
  expect sleep_risk(all_sleep_points, 40, 41) == 25
}

test "treats after the tenth aren't counted" {
  nine_given = Bedtime { given: List.filled(9, Treat.cup) }
  expect given_after(nine_given, [:bus, :dragon]) == nine_given.given + [Treat.bus]
}
