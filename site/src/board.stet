// A duel as one seat sees it. The screen that draws this says what becomes of each move.
import ../../share/bedtime { Bedtime, Offer, Side }
import ../../share/cast { Cast }
import ../../share/name { Name }
import ../../share/seat { Seat }
import ../../share/secrets { treats_to_win }
import ../../share/treats { Treat }
import ./bedroom { Bedroom, Mood }
import ./composer { Composer }
import ./finale { Finale }
import ./history { History }
import ./secret_views { Forecast, SecretCard }
import ./shelves { Shelves }
import ./treat_views { TreatLabel }
import ./viewpoint { Viewpoint }

// `children` is drawn once the duel has ended.
pub view Board(
  duel: Viewpoint,
  may_give_up: Bool = false,
  on.propose: Offer,
  on.accept: Int,
  children: view(),
) {
  live may_offer = duel.is_own_move() and not duel.bedtime.is_forced()
  live may_accept = duel.is_own_move() and duel.bedtime.open_offer() is not none

  // On a phone, an answer may come while the person is still down among the shelves.
  task show_offer {
    run while @may_accept

    await next_draw()
    if Window.matches_media("(width < 60rem)") { Window.scroll_into_view("open-offer") }
  }

  <div class="board" tabindex="-1">
    <div class="state stack">
      <Bedroom
        mood={mood(duel.bedtime, duel.seat)}
        points={duel.bedtime.points()}
        minutes={duel.bedtime.minutes()}
      />
      <dl class="score">
        <div><dt>"Treats collected"</dt><dd>"{duel.bedtime.points()} of {treats_to_win}"</dd></div>
        <div><dt>"Minutes used"</dt><dd>{duel.bedtime.minutes()}</dd></div>
      </dl>
      <SecretCard duel={duel}/>
    </div>
    <div class="bargaining">
      <p
        role="status"
        class="turn"
        class.own={duel.is_own_move()}
        class.sr-only={duel.bedtime.ending is not none}
      >
        {turn_text(duel, may_give_up)}
      </p>
      if duel.bedtime.ending is some(ending) {
        <Finale cast={duel.cast} bedtime={duel.bedtime} ending={ending}>children()</Finale>
      } else {
        <Vetoes cast={duel.cast} bedtime={duel.bedtime}/>
      }
      if duel.bedtime.open_offer() is some(offer) {
        <OpenOffer
          offer={offer}
          maker={duel.cast.player(duel.bedtime.turn().other()).name}
          seat={duel.seat}
        >
          <Forecast duel={duel} bundle={offer.treats}/>
          if duel.is_own_move() {
            <button class="primary end" on.click={await on.accept(duel.bedtime.offers.size)}>
              "Accept"
            </button>
          }
        </OpenOffer>
      }
      if @may_offer {
        <Composer key={duel.bedtime.move_count()} duel={duel} on.propose={await on.propose(value)}/>
      } else {
        <IdleShelves bedtime={duel.bedtime} seat={duel.seat}/>
      }
    </div>
    <History cast={duel.cast} bedtime={duel.bedtime}/>
  </div>
}

const visible_yawns = 20

// Only the toddler's own screen can show them flagging, since no other knows.
fn mood(bedtime: Bedtime, seat: Seat) -> Mood {
  match (bedtime.ending, seat) {
    (some(:decided(:asleep)), _) => :asleep
    (some(:decided(:meltdown)), _) => :wailing
    (some(ending), _) if ending.winner() is some(:toddler) => :gleeful
    (_, :toddler(drowsiness)) if drowsiness.after(bedtime.given) >= visible_yawns => :drowsy
    else => :lively
  }
}

fn turn_text(duel: Viewpoint, may_give_up: Bool) -> Text {
  Viewpoint { cast, bedtime, .. } = duel
  if bedtime.ending is not none { return "The duel is over." }
  mover = cast.player(bedtime.turn()).name
  match (duel.is_own_move(), bedtime.open_offer() is not none) {
    (false, true) => "Waiting for {mover} to answer."
    (false, false) if bedtime.offers.is_empty() => "Waiting for {mover} to make an offer."
    (false, false) => "It's a deal! Waiting for {mover}'s next offer."
    (true, true) if bedtime.is_forced() => {
      choice = if may_give_up { "Accept, or give up." } else { "Accept to go on." }
      "Your move. You have no vetoes left, so you can't counter. {choice}"
    }
    (true, true) => "Your move. Accept, or make a counter-offer."
    (true, false) => "Your move. Make an offer."
  }
}

view Vetoes(cast: Cast, bedtime: Bedtime) {
  <ul class="vetoes" aria-label="Vetoes">
    for side in [Side.parent, Side.toddler] {
      left = bedtime.vetoes_left(side)
      <li>
        <span class="name">{cast.player(side).name}</span>
        <span class="badge" class.warning={left == 0}>
          if left == 0 { "No vetoes" } else { {left.with_noun("veto", "vetoes")} }
        </span>
      </li>
    }
  </ul>
}

view OpenOffer(offer: Offer, maker: Name, seat: Seat, children: view()) {
  <div id="open-offer" class="card stack open-offer">
    <div class="row">
      <h2>"{maker} offers"</h2>
      if not offer.remark.is_empty() { <q>{offer.remark}</q> }
    </div>
    <ol>
      for treat in offer.treats { <li><TreatLabel treat={treat} seat={seat}/></li> }
    </ol>
    <div class="row">children()</div>
  </div>
}

view IdleShelves(bedtime: Bedtime, seat: Seat) {
  var nothing_picked: List<Treat> = []

  <div class="card stack">
    <h2>"Tonight's treats"</h2>
    <Shelves bedtime={bedtime} seat={seat} may_pick={false} bundle={edit @nothing_picked}/>
  </div>
}
