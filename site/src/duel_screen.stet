// A duel between two friends, for either of them or for its host.
import router
import ../../share/bedtime { Offer }
import ../../share/cast { Cast }
import ../../src/duels
import ../../src/hosting { Rematch }
import ../../src/moves
import ./board { Board }
import ./duel_header { DuelHeader, DuelTitle }
import ./host_form { start_duel }
import ./layout { Shell }
import ./practice_screen { try_again }
import ./retry
import ./viewpoint { Viewpoint }

view DuelScreen(id: Text) at "/duels/{id}" in Shell {
  live duel = await Server.duels.show(id)
  live exits = await Server.duels.exits(id)
  live rematch = await Server.hosting.rematch(id)
  live viewpoint = Viewpoint { cast: @duel.cast, bedtime: @duel.bedtime, seat: @duel.seat }

  fn propose(offer: Offer) {
    await Server.moves.propose(id, @duel.bedtime.move_count(), offer.treats, offer.remark)
  }

  <DuelTitle duel={@viewpoint}/>
  <main class="flow">
    <DuelHeader id={id} duel={@viewpoint} exits={@exits}/>
    <Board
      duel={@viewpoint}
      may_give_up={@exits.may_give_up}
      on.propose={await propose(value)}
      on.accept={await Server.moves.accept(id, value)}
    >
      if @duel.called_off_by is some(name) { <p>"{name} called it off."</p> }
      if retry.of(@duel.cast, @duel.bedtime, @duel.seat) is some(origin) {
        <button
          on.click={
            try_again(origin)
            router.push("/practice")
          }
        >
          "Try the ending again"
        </button>
      }
      <NextDuel cast={@duel.cast} rematch={@rematch}/>
    </Board>
  </main>
}

view NextDuel(cast: Cast, rematch: Rematch) {
  match rematch {
    :begun(id) => <a class="button primary" href="/duels/{id}">"Go to the rematch"</a>
    :may_start => <button
      class="primary"
      on.click={await start_duel(cast.toddler.id, cast.parent.id)}
    >
      "Swap roles and play again"
    </button>
    :not_friends => <small class="muted">
      "For a rematch, ask someone who is friends with both players."
    </small>
  }
}
