// A duel between two friends, for either of them or for its host.
import ../../share/bedtime { Offer }
import ../../src/duels
import ../../src/moves
import ./board { Board, Names }
import ./layout { Shell }

view DuelScreen(id: Text) at "/duels/{id}" in Shell {
  live duel = await Server.duels.show(id)
  live names = Names { parent: @duel.cast.parent.name, toddler: @duel.cast.toddler.name }
  live heading = "{@names.parent} puts {@names.toddler} to bed"

  fn propose(offer: Offer) {
    await Server.moves.propose(id, @duel.bedtime.move_count(), offer.treats, offer.remark)
  }

  <title>{@heading}</title>
  <main class="flow">
    <header>
      <hgroup>
        <h1>{@heading}</h1>
        <p>
          if @duel.seat.side() is some(side) {
            "You're the {side.name}. Hosted by {@duel.cast.host.name}."
          } else {
            "You're hosting."
          }
        </p>
      </hgroup>
    </header>
    <Board
      names={@names}
      bedtime={@duel.bedtime}
      seat={@duel.seat}
      on.propose={await propose(value)}
      on.accept={await Server.moves.accept(id, value)}
    />
  </main>
}
