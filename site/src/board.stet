// A duel as one seat sees it. The screen that draws this says what becomes of each move.
import ../../share/bedtime { Bedtime, Offer, Side, max_offers }
import ../../share/seat { Seat }
import ../../share/secrets { treats_to_win }
import ../../share/treats { Treat }
import ./bedroom { Bedroom, Mood }
import ./composer { Composer }
import ./history { History }
import ./secret_views { Forecast, SecretCard }
import ./shelves { Shelves }
import ./treat_views { TreatLabel }

pub data Names { parent: Text, toddler: Text }

pub fn Names.for_side(self, side: Side) -> Text {
  if side is :parent { @parent } else { @toddler }
}

pub view Board(names: Names, bedtime: Bedtime, seat: Seat, on.propose: Offer, on.accept: Int) {
  live may_offer =
    seat.side() == bedtime.turn() and bedtime.ending is none and bedtime.offers.size < max_offers

  <div class="board">
    <div class="state stack">
      <Bedroom mood={mood(bedtime, seat)} points={bedtime.points()} minutes={bedtime.minutes()}/>
      <dl class="score">
        <div><dt>"Treats collected"</dt><dd>"{bedtime.points()} of {treats_to_win}"</dd></div>
        <div><dt>"Minutes used"</dt><dd>{bedtime.minutes()}</dd></div>
      </dl>
      <SecretCard bedtime={bedtime} seat={seat}/>
    </div>
    <div class="bargaining" tabindex="-1">
      <p role="status" class="turn" class.own={seat.side() == bedtime.turn()}>
        {turn_text(names, bedtime, seat)}
      </p>
      if bedtime.open_offer() is some(offer) {
        <OpenOffer offer={offer} maker={names.for_side(bedtime.turn().other())} seat={seat}>
          <Forecast bedtime={bedtime} seat={seat} bundle={offer.treats}/>
          if seat.side() == bedtime.turn() {
            <button class="primary end" on.click={await on.accept(bedtime.offers.size)}>
              "Accept"
            </button>
          }
        </OpenOffer>
      }
      if @may_offer {
        <Composer
          key={bedtime.move_count()}
          bedtime={bedtime}
          seat={seat}
          side={bedtime.turn()}
          on.propose={await on.propose(value)}
        />
      } else {
        <IdleShelves bedtime={bedtime} seat={seat}/>
      }
    </div>
    <History names={names} bedtime={bedtime}/>
  </div>
}

const visible_yawns = 24

// Only the toddler's own screen can show them flagging, since no other knows.
fn mood(bedtime: Bedtime, seat: Seat) -> Mood {
  match (bedtime.ending, seat) {
    (some(:decided(:asleep)), _) => :asleep
    (some(:decided(:meltdown)), _) => :wailing
    (some(:decided(:still_awake)), _) => :gleeful
    (_, :toddler(drowsiness)) if drowsiness.after(bedtime.given) >= visible_yawns => :drowsy
    else => :lively
  }
}

fn turn_text(names: Names, bedtime: Bedtime, seat: Seat) -> Text {
  has_offer = bedtime.open_offer() is not none
  is_last = bedtime.offers.size >= max_offers
  if is_last and not has_offer {
    return "There are no offers left, so this duel can only be called off."
  }

  if seat.side() != bedtime.turn() {
    return "Waiting for {names.for_side(bedtime.turn())} to {if has_offer { "answer" } else { "make an offer" }}."
  }

  if is_last { return "Your move. This is the last offer of the night." }
  if has_offer { "Your move. Accept, or make a counter-offer." } else { "Your move. What's next?" }
}

view OpenOffer(offer: Offer, maker: Str, seat: Seat, children: view()) {
  <div class="card stack open-offer">
    <div class="row">
      <h2>"{maker} offers"</h2>
      if not offer.remark.is_empty() { <q>{offer.remark}</q> }
    </div>
    <ol>
      for treat in offer.treats { <li><TreatLabel treat={treat} seat={seat}/></li> }
    </ol>
    <div class="row">children()</div>
  </div>
}

view IdleShelves(bedtime: Bedtime, seat: Seat) {
  var nothing_picked: List<Treat> = []

  <div class="card stack">
    <h2>"Tonight's treats"</h2>
    <Shelves bedtime={bedtime} seat={seat} may_pick={false} bundle={edit @nothing_picked}/>
  </div>
}
