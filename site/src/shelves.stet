// All nine treats, from which a player picks a bundle.
import ../../share/bedtime { Bedtime }
import ../../share/seat { Seat }
import ../../share/treats { Kind, Treat }
import ./treat_views { TreatLabel }

pub view Shelves(bedtime: Bedtime, seat: Seat, may_pick: Bool, edit bundle: List<Treat>) {
  fn toggle(treat: Treat) {
    if @bundle.has(treat) { @bundle.retain(it => it != treat) } else { @bundle.push(treat) }
  }

  for kind in Kind.all {
    <div class="shelf" role="group" aria-label={kind.shelf}>
      <h3>{kind.shelf} <small>{amounts_text(kind)}</small></h3>
      for treat in kind.treats() {
        left = bedtime.servings_left(treat)
        can_add = may_pick and left > 0 and @bundle.size < bedtime.bundle_limit()
        <button
          type="button"
          class="plain tile"
          class.used-up={left == 0}
          data-treat={treat.name}
          aria-pressed={@bundle.has(treat)}
          disabled={not can_add and not @bundle.has(treat)}
          on.click={toggle(treat)}
        >
          <TreatLabel treat={treat} seat={seat}/>
          if left <= 1 {
            <span class="servings">
              if left == 1 { "1 left" } else { "All gone" }
            </span>
          }
        </button>
      }
    </div>
  }
}

fn amounts_text(kind: Kind) -> Text {
  [least, middle, most] = kind.yawns() else panic("each kind has three treats")
  "{least}, {middle} and {most} yawns, in some order"
}
