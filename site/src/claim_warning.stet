// What both players are told once one of them has been away for a day.
import locale
import ../../share/name { Name }

pub fn warning_text(claimable_from: Moment, is_own_move: Bool, opponent: Name) -> Text {
  start = locale.date_time(claimable_from, :full)
  if is_own_move {
    return "{opponent} can claim the win from {start}, unless you move first."
  }

  "You can claim the win from {start}, unless {opponent} moves first."
}
