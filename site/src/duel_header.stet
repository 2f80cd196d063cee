// The top of a real duel's screen: who is in it, and the ways to leave it.
import locale
import tab
import widgets/dialog
import ../../share/bedtime { hours_to_wait }
import ../../share/name { Name }
import ../../src/duels { Exits }
import ../../src/moves
import ./viewpoint { Viewpoint }
import ./wait_views { RefreshAtDeadline, warning_text }

// Each way to leave asks first.
table Exit  | question: Str         | accept: Str        | decline: Str   | is_destructive: Bool {
  call_off  | "Call off this duel?" | "Call it off"      | "Keep playing" | true
  give_up   | "Give up this duel?"  | "Give up and lose" | "Keep playing" | true
  claim_win | "Claim the win?"      | "Claim it"         | "Keep waiting" | false
}

fn consequence(exit: Exit, opponent: Name?) -> Text {
  match (exit, opponent) {
    (:call_off, _) => "It ends for everyone, and nobody wins or loses."
    (:give_up, some(name)) => "You lose and {name} wins, and it counts on the sticker chart."
    (:claim_win, some(name)) => "You win and {name} loses, and it counts on the sticker chart."
    (_, none) => panic("a host who doesn't play can only call a duel off")
  }
}

pub view DuelHeader(id: Text, duel: Viewpoint, exits: Exits) {
  live wait = exits.wait.value

  fn leave(exit: Exit) {
    is_sure = await dialog.confirm(
      exit.question,
      detail: consequence(exit, duel.opponent()),
      accept: exit.accept,
      decline: exit.decline,
      is_destructive: exit.is_destructive,
    )
    if not is_sure { return }
    match exit {
      :call_off => await Server.moves.call_off(id)
      :give_up => await Server.moves.give_up(id)
      :claim_win => await Server.moves.claim_win(id)
    }
  }

  <RefreshAtDeadline waits={[@wait]}/>
  <header class="duel-header">
    <hgroup>
      <h1>{duel.cast.title()}</h1>
      <p>
        if duel.seat.side() is some(side) {
          "You're the {side.name}. Hosted by {duel.cast.host.name}."
        } else {
          "You're hosting."
        }
      </p>
    </hgroup>
    <div class="exits">
      if exits.may_call_off {
        <button class="ghost" on.click={await leave(:call_off)}>"Call off"</button>
      }
      if exits.may_give_up {
        <button class="ghost" on.click={await leave(:give_up)}>"Give up"</button>
      }
    </div>
    if duel.bedtime.ending is none and not exits.may_call_off and not exits.may_give_up {
      <NoExitYet call_off_from={exits.call_off_from}/>
    }
    if @wait.claim_warning is some(start) and duel.opponent() is some(opponent) {
      <div class="alert warning claim-warning" role="status">
        <p>{warning_text(start, duel.is_own_move(), opponent)}</p>
        if exits.may_claim_win {
          <button class="primary" on.click={await leave(:claim_win)}>"Claim the win"</button>
        }
      </div>
    }
  </header>
}

// A host who plays sees this until the duel is under way.
view NoExitYet(call_off_from: Moment?) {
  <small class="muted no-exit">
    "You can give up once you've both made a move. "
    if call_off_from is some(start) {
      "If you're still waiting on {locale.date_time(start)}, you can call it off."
    } else {
      "You can call it off if you're kept waiting for {hours_to_wait} hours."
    }
  </small>
}

// The browser tab's title, which says when it's the person's move.
pub view DuelTitle(duel: Viewpoint) {
  // The layout stops following changes while the tab is hidden, when the title is all that shows.
  task keep_title_fresh {
    run while not tab.visible and duel.bedtime.ending is none

    loop {
      await sleep(30s)
      Server.refresh()
    }
  }

  <title>
    {if duel.is_own_move() { "Your move · {duel.cast.title()}" } else { duel.cast.title() }}
  </title>
}
