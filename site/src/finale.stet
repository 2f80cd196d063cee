// How a duel ended.
import ../../share/bedtime { Bedtime, Ending }
import ../../share/cast { Cast }
import ../../share/secrets { Verdict }
import ./treat_views { TreatIcon, minutes_text }

// `children` is what the screen has to add, such as a button for another duel.
pub view Finale(cast: Cast, bedtime: Bedtime, ending: Ending, children: view()) {
  <div class="card stack finale">
    <h2>{headline(cast, ending)}</h2>
    match ending {
      :decided(verdict) => <p>{explanation(cast, bedtime, verdict)}</p>
      :called_off => <p>"Nobody wins, and nobody loses."</p>
      :given_up(_) | :abandoned(_) => {}
    }
    <ol aria-label="The treats that were given">
      for i, treat in bedtime.given key i {
        <li title={treat.title}>
          <TreatIcon treat={treat}/><span class="sr-only">{treat.title}</span>
        </li>
      }
    </ol>
    children()
  </div>
}

fn headline(cast: Cast, ending: Ending) -> Text {
  how: Text = match ending {
    :decided(:meltdown) => "Meltdown! Both lose"
    :decided(:asleep) => "Fast asleep."
    :decided(:still_awake) => "Still awake!"
    :given_up(loser) => "{cast.player(loser).name} gave up."
    :abandoned(loser) => "{cast.player(loser).name} never came back."
    :called_off => "Called off"
  }

  if ending.winner() is some(winner) { "{how} {cast.player(winner).name} wins!" } else { how }
}

fn explanation(cast: Cast, bedtime: Bedtime, verdict: Verdict) -> Text {
  last = bedtime.given.last() else panic("only a treat can decide a duel")
  time = minutes_text(bedtime.minutes())
  match verdict {
    :meltdown =>
      "“{last.title}” was one too many. After {time}, {cast.parent.name} had no patience left."
    :asleep => "“{last.title}” did the trick. {cast.toddler.name} nodded off after {time}."
    :still_awake => "Ten treats in {time}, and {cast.toddler.name} is not even a little bit tired."
  }
}
