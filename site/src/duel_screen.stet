// A duel between two friends, for either of them or for its host.
import locale
import router
import tab
import widgets/dialog
import ../../share/bedtime { Offer, hours_to_wait }
import ../../share/cast { Cast }
import ../../share/name { Name }
import ../../src/duels
import ../../src/hosting { Rematch }
import ../../src/moves
import ./board { Board }
import ./host_form { start_duel }
import ./layout { Shell }
import ./practice_screen { try_again }
import ./retry
import ./viewpoint { Viewpoint }
import ./wait_views { RefreshAtDeadline, warning_text }

view DuelScreen(id: Text) at "/duels/{id}" in Shell {
  live duel = await Server.duels.show(id)
  live exits = await Server.duels.exits(id)
  live rematch = await Server.hosting.rematch(id)
  live heading = @duel.cast.title()
  live viewpoint = Viewpoint { cast: @duel.cast, bedtime: @duel.bedtime, seat: @duel.seat }
  live opponent = @viewpoint.opponent()

  // The layout stops following changes while the tab is hidden, when the title is all that shows.
  task keep_title_fresh {
    run while not tab.visible and @duel.bedtime.ending is none

    loop {
      await sleep(30s)
      Server.refresh()
    }
  }

  fn propose(offer: Offer) {
    await Server.moves.propose(id, @duel.bedtime.move_count(), offer.treats, offer.remark)
  }

  fn call_off() {
    is_sure = await dialog.confirm(
      "Call off this duel?",
      detail: "It ends for everyone, and nobody wins or loses.",
      accept: "Call it off",
      decline: "Keep playing",
      is_destructive: true,
    )
    if is_sure { await Server.moves.call_off(id) }
  }

  fn give_up(winner: Name) {
    is_sure = await dialog.confirm(
      "Give up this duel?",
      detail: "You lose and {winner} wins, and it counts on the sticker chart.",
      accept: "Give up and lose",
      decline: "Keep playing",
      is_destructive: true,
    )
    if is_sure { await Server.moves.give_up(id) }
  }

  fn claim_win(loser: Name) {
    is_sure = await dialog.confirm(
      "Claim the win?",
      detail: "You win and {loser} loses, and it counts on the sticker chart.",
      accept: "Claim it",
      decline: "Keep waiting",
    )
    if is_sure { await Server.moves.claim_win(id) }
  }

  <title>
    {if @viewpoint.is_own_move() { "Your move · {@heading}" } else { @heading }}
  </title>
  <RefreshAtDeadline waits={[@exits.wait.value]}/>
  <main class="flow">
    <header class="duel-header">
      <hgroup>
        <h1>{@heading}</h1>
        <p>
          if @duel.seat.side() is some(side) {
            "You're the {side.name}. Hosted by {@duel.cast.host.name}."
          } else {
            "You're hosting."
          }
        </p>
      </hgroup>
      <div class="exits">
        if @exits.may_call_off {
          <button class="ghost" on.click={await call_off()}>"Call off"</button>
        }
        if @exits.may_give_up and @opponent is some(opponent) {
          <button class="ghost" on.click={await give_up(opponent)}>"Give up"</button>
        }
      </div>
      if @duel.bedtime.ending is none and not @exits.may_call_off and not @exits.may_give_up {
        <NoExitYet call_off_from={@exits.call_off_from}/>
      }
      if @exits.wait.value.claim_warning is some(start) and @opponent is some(opponent) {
        <div class="alert warning claim-warning" role="status">
          <p>{warning_text(start, @viewpoint.is_own_move(), opponent)}</p>
          if @exits.may_claim_win {
            <button class="primary" on.click={await claim_win(opponent)}>"Claim the win"</button>
          }
        </div>
      }
    </header>
    <Board
      duel={@viewpoint}
      may_give_up={@exits.may_give_up}
      on.propose={await propose(value)}
      on.accept={await Server.moves.accept(id, value)}
    >
      if @duel.called_off_by is some(name) { <p>"{name} called it off."</p> }
      if retry.of(@duel.cast, @duel.bedtime, @duel.seat) is some(origin) {
        <button
          on.click={
            try_again(origin)
            router.push("/practice")
          }
        >
          "Try the ending again"
        </button>
      }
      <NextDuel cast={@duel.cast} rematch={@rematch}/>
    </Board>
  </main>
}

// A host who plays sees this until the duel is under way.
view NoExitYet(call_off_from: Moment?) {
  <small class="muted no-exit">
    "You can give up once you've both made a move. "
    if call_off_from is some(start) {
      "If you're still waiting on {locale.date_time(start)}, you can call it off."
    } else {
      "You can call it off if you're kept waiting for {hours_to_wait} hours."
    }
  </small>
}

view NextDuel(cast: Cast, rematch: Rematch) {
  match rematch {
    :begun(id) => <a class="button primary" href="/duels/{id}">"Go to the rematch"</a>
    :may_start => <button
      class="primary"
      on.click={await start_duel(cast.toddler.id, cast.parent.id)}
    >
      "Swap roles and play again"
    </button>
    :not_friends => <small class="muted">
      "For a rematch, ask someone who is friends with both players."
    </small>
  }
}
