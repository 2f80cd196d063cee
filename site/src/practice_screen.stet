// Practicing against Teddy, which needs no account.
import icons { Icon }
import random
import ../../share/bedtime { Side }
import ../../share/name { Name }
import ../../share/secrets
import ../../src/account
import ./bedroom { Bedroom }
import ./board { Board }
import ./layout { Shell }
import ./practice { Practice }
import ./retry { Retry }

const thinking_time = 1200ms

// This is outside the screen, so that a look at the rules doesn't end the duel.
var game: Practice? = none

fn begin(side: Side) { @game = Practice { side, dealt: secrets.deal() } }

pub fn try_again(origin: Retry) {
  claim never uses Server

  @game = Practice.from(origin)
}

view PracticeScreen() at "/practice" in Shell {
  live name = await Server.account.name_if_signed_in()

  task teddy_plays {
    run while @game?.is_teddys_move() == true

    var rng = random.new(Random.below(1 << 50))
    loop {
      await sleep(thinking_time)
      if edit @game is some(game) {
        game.let_teddy_move(edit rng) catch _ { panic("Teddy only makes moves that are allowed") }
      }
    }
  }

  <title>"Practice"</title>
  <main class="flow">
    // A try shows a real duel and a real secret, so it's hidden once the session has ended.
    if @game is some(game) and (game.origin is none or @name is not none) {
      <PracticeDuel shown={game} name={@name else "Guest"}/>
    } else {
      <SideChooser/>
    }
  </main>
}

view SideChooser() {
  <hgroup>
    <h1>"Practice with Teddy"</h1>
    <p>"He plays by the same rules, and he can't see your secret either. Nothing here is saved."</p>
  </hgroup>
  <div class="columns">
    <div class="card stack">
      <Bedroom mood={:gleeful} points={10} minutes={24}/>
      <p>"You know which treats make you sleepy. Wheedle ten of them, and keep your eyes open."</p>
      <button class="primary" on.click={begin(:toddler)}>
        <Icon name={icons.baby}/>"Be the toddler"
      </button>
    </div>
    <div class="card stack">
      <Bedroom mood={:asleep} points={6} minutes={21}/>
      <p>"You know how long you can last. Find the treats that work before your patience goes."</p>
      <button class="primary" on.click={begin(:parent)}>
        <Icon name={icons.coffee}/>"Be the parent"
      </button>
    </div>
  </div>
}

view PracticeDuel(shown: Practice, name: Name) {
  live duel = shown.viewpoint(name)

  <header class="duel-header">
    <hgroup>
      <h1>{@duel.cast.title()}</h1>
      <p>"You're the {shown.side.name}. This is only practice."</p>
    </hgroup>
    <button class="ghost" on.click={@game = none}>"Start over"</button>
    if shown.origin is some(origin) {
      <small class="muted origin">
        "From {origin.cast.parent.name} and {origin.cast.toddler.name}'s duel. "
        "The numbers that you can't see are dealt again, to fit that night."
      </small>
    }
  </header>
  <Board
    duel={@duel}
    on.propose={if edit @game is some(game) { game.propose(value) }}
    on.accept={if edit @game is some(game) { game.accept(value) }}
  >
    if shown.origin is some(origin) {
      <button on.click={try_again(origin)}>"Try the ending again"</button>
    }
    <button class="primary" on.click={begin(shown.side.other())}>
      "Swap roles and play again"
    </button>
  </Board>
}
