// What only one player is shown: their own number, and what it means for a bundle.
import icons { Icon }
import ../../share/forecast
import ../../share/seat { Seat }
import ../../share/secrets {
  least_patience, least_sleep_point, most_patience, most_sleep_point, treats_to_win,
}
import ../../share/treats { Treat, minutes_for }
import ./treat_views { minutes_text, yawns_text }
import ./viewpoint { Viewpoint }

pub const patience_range = "{least_patience} to {most_patience} minutes"
pub const sleep_range = "{least_sleep_point} to {most_sleep_point} yawns"

pub view SecretCard(duel: Viewpoint) {
  live earliest = duel.sleep_points.min() else panic("the one that was dealt is among them")
  live latest = duel.sleep_points.max() else panic("the one that was dealt is among them")

  <div class="card stack secret">
    if duel.seat is not :host {
      <small class="private"><Icon name={icons.lock}/>"Only you can see this"</small>
    }
    match duel.seat {
      :toddler(drowsiness) => {
        yawns = drowsiness.after(duel.bedtime.given)
        <h2>"{yawns_text(yawns)} so far"</h2>
        <Gauge amount={yawns} full={@latest} risky_from={@earliest}/>
      }
      :parent(patience) => {
        left = max(0, patience - duel.bedtime.minutes())
        <h2>"{left} of {patience} minutes of patience left"</h2>
        <Gauge amount={left} full={patience}/>
      }
      :host => <h2>"You're listening at the door"</h2>
    }
    if duel.bedtime.ending is none or duel.seat is :host {
      <p class="muted">{hint(duel.seat, @earliest, @latest)}</p>
    }
  </div>
}

fn hint(seat: Seat, earliest: Int, latest: Int) -> Text {
  when = if earliest == latest {
    "at {latest} yawns"
  } else {
    "somewhere from {earliest} to {latest} yawns"
  }

  match seat {
    :toddler(_) => "You'll nod off {when}. Their patience is somewhere from {patience_range}."
    :parent(_) => "At zero you both lose. They'll nod off {when}, so watch which treats they dodge."
    :host => "Patience lasts {patience_range}, and sleep comes at {sleep_range}. The real numbers are hidden from you too."
  }
}

// The heading above it has the same figure in words.
view Gauge(amount: Int, full: Int, risky_from: Int? = none) {
  <div class="gauge" aria-hidden="true">
    if risky_from is some(start) {
      <div class="risky" style.width="{100 * (full - start) / full}%"></div>
    }
    <div class="filled" style.width="{100 * min(amount, full) / full}%"></div>
  </div>
}

pub view Forecast(duel: Viewpoint, bundle: [Treat]) {
  live given = forecast.given_after(duel.bedtime, bundle)
  live minutes = minutes_for(@given)

  <p class="forecast">
    <span class="badge">"Takes {minutes_text(@minutes - duel.bedtime.minutes())}"</span>
    <span class="badge">"Makes {@given.size} of {treats_to_win}"</span>
    match duel.seat {
      :toddler(drowsiness) => <SleepForecast
        sleep_points={duel.sleep_points}
        from={drowsiness.after(duel.bedtime.given)}
        to={drowsiness.after(@given)}
      />
      :parent(patience) => <PatienceForecast left={patience - @minutes}/>
      :host => {}
    }
  </p>
}

view SleepForecast(sleep_points: [Int], from: Int, to: Int) {
  match forecast.sleep_risk(sleep_points, from, to) {
    0 => <span class="badge success">"Still awake at {yawns_text(to)}"</span>
    100 => <span class="badge danger">"Sure to be asleep by {yawns_text(to)}"</span>
    percent => <span class="badge warning">"{percent}% chance of sleep by {yawns_text(to)}"</span>
  }
}

view PatienceForecast(left: Int) {
  if left > 0 {
    <span class="badge success">"Leaves {minutes_text(left)} of patience"</span>
  } else {
    <span class="badge danger">"A meltdown, unless they nod off first"</span>
  }
}
