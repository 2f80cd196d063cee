import ./bedtime { Side }
import ./member { Member }

// The people in a duel. The host may be one of the players too.
pub data Cast { host: Member, parent: Member, toddler: Member }

pub fn Cast.player(self, side: Side) -> read Member {
  if side is :parent { @parent } else { @toddler }
}

// What a screen calls their duel. A list of those that have ended says "put".
pub fn Cast.title(self, verb: Str = "puts") -> Text {
  "{@parent.name} {verb} {@toddler.name} to bed"
}
