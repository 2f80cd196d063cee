// What a duel's screen and the list of duels do while a move is awaited.
import locale
import ../../share/name { Name }
import ../../src/waiting { Wait }

// What both players are told once one of them has been away for a day.
pub fn warning_text(claimable_from: Moment, is_own_move: Bool, opponent: Name) -> Text {
  start = locale.date_time(claimable_from, :full)
  if is_own_move {
    return "{opponent} can claim the win from {start}, unless you move first."
  }

  "You can claim the win from {start}, unless {opponent} moves first."
}

// Nothing is saved when a deadline passes, so nothing else would bring its warning or its button.
pub view RefreshAtDeadline(waits: [Wait]) {
  task refresh {
    restart on waits

    soonest = waits.filter_map(wait => wait.changes_in).min() else return
    await sleep(soonest)
    Server.refresh()
  }
}
