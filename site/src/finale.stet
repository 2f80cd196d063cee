// How a duel ended.
import ../../share/bedtime { Bedtime }
import ../../share/cast { Cast }
import ../../share/secrets { Verdict }
import ./treat_views { TreatIcon, minutes_text }

// `children` is what the screen has to add, such as a button for another duel.
pub view Finale(cast: Cast, bedtime: Bedtime, children: view()) {
  <div class="card stack finale">
    if bedtime.ending is some(:decided(verdict)) {
      <h2>{headline(cast, verdict)}</h2>
      <p>{explanation(cast, bedtime, verdict)}</p>
    } else if bedtime.ending is some(:given_up(loser)) {
      <h2>"{cast.player(loser).name} gave up. {cast.player(loser.other()).name} wins!"</h2>
    } else if bedtime.ending is some(:abandoned(loser)) {
      <h2>"{cast.player(loser).name} never came back. {cast.player(loser.other()).name} wins!"</h2>
    } else {
      <h2>"Called off"</h2>
      <p>"Nobody wins, and nobody loses."</p>
    }
    <ol aria-label="The treats that were given">
      for i, treat in bedtime.given key i {
        <li title={treat.title}>
          <TreatIcon treat={treat}/><span class="sr-only">{treat.title}</span>
        </li>
      }
    </ol>
    children()
  </div>
}

fn headline(cast: Cast, verdict: Verdict) -> Text {
  match verdict {
    :meltdown => "Meltdown! Both lose"
    :asleep => "Fast asleep. {cast.parent.name} wins!"
    :still_awake => "Still awake! {cast.toddler.name} wins!"
  }
}

fn explanation(cast: Cast, bedtime: Bedtime, verdict: Verdict) -> Text {
  last = bedtime.given.last() else panic("only a treat can decide a duel")
  time = minutes_text(bedtime.minutes())
  match verdict {
    :meltdown =>
      "“{last.title}” was one too many. After {time}, {cast.parent.name} had no patience left."
    :asleep => "“{last.title}” did the trick. {cast.toddler.name} nodded off after {time}."
    :still_awake => "Ten treats in {time}, and {cast.toddler.name} is not even a little bit tired."
  }
}
