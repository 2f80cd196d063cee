// Putting an offer together: which treats, in what order, and what to say about them.
import browser { window }
import calls
import extra/sortable
import ../../share/bedtime { Bundle, Offer, Remark, Side, max_remark_length }
import ../../share/treats { Treat }
import ./secret_views { Forecast }
import ./shelves { Shelves }
import ./treat_views { TreatIcon }
import ./viewpoint { Viewpoint }

pub table stock_lines(side: Side) -> List<Remark> {
  :toddler => ["Pleeease?", "I'm not even tired.", "Just ONE more.", "Not that one!"]
  :parent  => ["This is the last one.", "I've got all night.", "I'm counting to three."]
}

// This is only drawn on the person's own move.
pub view Composer(duel: Viewpoint, on.propose: Offer) {
  var bundle: List<Treat> = []
  var remark: Remark = ""  // Its type keeps the form from sending one that's too long.
  live side = duel.bedtime.turn()
  live is_counter = duel.bedtime.open_offer() is not none
  live tray = sortable.board(
    [@bundle],
    treat => Int(treat),
    treat => Text(treat.title),
    flow: :across,
    on.move: value.apply(edit @bundle, treat => Int(treat)),
  )

  // A treat that's being moved is drawn in its new place before it's dropped there.
  live as_shown = with_move(@bundle, @tray.planned)

  // Any click outside the tray puts a lifted treat back, before even Send offer hears of it. Only a
  // listener that captures comes sooner. Enter in the form counts as a click too.
  fn keep_order_on_click() { window.on_click(_ => @bundle = @as_shown, capture: true) }

  fn composed() -> Offer {
    Offer {
      treats: Bundle.of(@as_shown) else fail calls.invalid("Pick at least one treat."),
      remark: Remark.of(@remark.trim()) else panic("trimming never lengthens a remark"),
    }
  }

  <form class="card" on.mount={keep_order_on_click()} on.submit={await on.propose(composed())}>
    <h2>
      if @is_counter { "Or make a counter-offer" } else { "Make an offer" }
    </h2>
    if not duel.bedtime.can_next_be_vetoed() {
      <p class="muted">"They have no vetoes left, so your offer can't be turned down."</p>
    }
    <Shelves bedtime={duel.bedtime} seat={duel.seat} may_pick={true} bundle={edit @bundle}/>
    <div class="tray">
      if @bundle.is_empty() {
        <p class="muted">
          if duel.bedtime.can_next_be_vetoed() {
            "Pick up to four treats. "
          } else {
            "Pick one or two treats. "
          }
          "They take effect in the order that you list them."
        </p>
      } else {
        <sortable.Column board={@tray} index={0} label="Your bundle">
          view row(treat) {
            <span class="picked"><TreatIcon treat={treat}/>{treat.title}</span>
          }
        </sortable.Column>
        <Forecast duel={duel} bundle={@as_shown}/>
      }
    </div>
    <div class="row send">
      if @is_counter {
        <small class="cost">{cost_text(duel.bedtime.vetoes_left(@side))}</small>
      }
      <input
        aria-label="Say something"
        placeholder="Say something (optional)"
        maxlength={max_remark_length}
        value={edit @remark}
      />
      <button class="primary" disabled={@bundle.is_empty()}>"Send offer"</button>
    </div>
    <div class="row lines">
      for line in stock_lines(@side) {
        <button type="button" class="small ghost" on.click={@remark = line}>"“{line}”"</button>
      }
    </div>
  </form>
}

fn with_move(take bundle: List<Treat>, planned: sortable.Move<Int>?) -> List<Treat> {
  if planned is some(move) { move.apply(edit bundle, treat => Int(treat)) }
  bundle
}

fn cost_text(vetoes_left: Int) -> Text {
  if vetoes_left == 1 {
    return "This counter-offer costs one veto, and it's your last."
  }

  "This counter-offer costs one veto. You'll have {vetoes_left - 1} left."
}
