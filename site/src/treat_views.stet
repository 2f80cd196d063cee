// How a treat looks, wherever it's drawn.
import icons { Icon }
import ../../share/seat { Seat }
import ../../share/treats { Treat }

table picture(treat: Treat) -> icons.Drawing {
  :dragon  => icons.castle
  :rocket  => icons.rocket
  :bunny   => icons.rabbit
  :bus     => icons.bus
  :boat    => icons.sailboat
  :twinkle => icons.sparkles
  :glass   => icons.glass_water
  :cup     => icons.cup_soda
  :drop    => icons.droplet
}

pub fn minutes_text(count: Int) -> Text { count.with_noun("minute", "minutes") }
pub fn yawns_text(count: Int) -> Text { count.with_noun("yawn", "yawns") }

pub view TreatIcon(treat: Treat) {
  <span class="treat-icon {treat.kind.name}"><Icon name={picture(treat)}/></span>
}

// A treat's picture, its title, and as much of its cost as this seat knows.
pub view TreatLabel(treat: Treat, seat: Seat) {
  <span class="treat">
    <TreatIcon treat={treat}/>
    <strong>{treat.title}</strong>
    <small>
      "{treat.minutes} min"
      if seat is :toddler(drowsiness) {
        <span class="dot">" · "</span> <b>{yawns_text(drowsiness.from(treat))}</b>
      }
    </small>
  </span>
}
