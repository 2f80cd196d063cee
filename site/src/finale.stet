// How a duel ended.
import ../../share/bedtime { Bedtime }
import ../../share/secrets { Verdict }
import ./board { Names }
import ./treat_views { TreatIcon, minutes_text }

// `children` is what the screen has to add, such as a button for another duel.
pub view Finale(names: Names, bedtime: Bedtime, children: view()) {
  <div class="card stack finale">
    if bedtime.ending is some(:decided(verdict)) {
      <h2>{headline(names, verdict)}</h2>
      <p>{explanation(names, bedtime, verdict)}</p>
    } else if bedtime.ending is some(:given_up(loser)) {
      <h2>"{names.for_side(loser)} gave up. {names.for_side(loser.other())} wins!"</h2>
    } else if bedtime.ending is some(:abandoned(loser)) {
      <h2>"{names.for_side(loser)} never came back. {names.for_side(loser.other())} wins!"</h2>
    } else {
      <h2>"Called off"</h2>
      <p>"Nobody wins, and nobody loses."</p>
    }
    <ol aria-label="The treats that were given">
      for i, treat in bedtime.given key i {
        <li title={treat.title}>
          <TreatIcon treat={treat}/><span class="sr-only">{treat.title}</span>
        </li>
      }
    </ol>
    children()
  </div>
}

fn headline(names: Names, verdict: Verdict) -> Text {
  match verdict {
    :meltdown => "Meltdown! Both lose"
    :asleep => "Fast asleep. {names.parent} wins!"
    :still_awake => "Still awake! {names.toddler} wins!"
  }
}

fn explanation(names: Names, bedtime: Bedtime, verdict: Verdict) -> Text {
  last = bedtime.given.last() else panic("only a treat can decide a duel")
  time = minutes_text(bedtime.minutes())
  match verdict {
    :meltdown =>
      "“{last.title}” was one too many. After {time}, {names.parent} had no patience left."
    :asleep => "“{last.title}” did the trick. {names.toddler} nodded off after {time}."
    :still_awake => "Ten treats in {time}, and {names.toddler} is not even a little bit tired."
  }
}
