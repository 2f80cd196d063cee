// The treats that the players bargain over. All of this is public.

pub table Kind | shelf: Str {
  story        | "Stories"
  song         | "Songs"
  sip          | "Sips of water"
}

pub table Treat | kind: Kind | title: Str          | minutes: u8 {
  dragon        | :story     | "The Long Dragon"   | 6
  rocket        | :story     | "Off to the Moon"   | 5
  bunny         | :story     | "Brave Bunny"       | 4
  bus           | :song      | "Wheels on the Bus" | 3
  boat          | :song      | "Row Your Boat"     | 3
  twinkle       | :song      | "Twinkle, Twinkle"  | 2
  glass         | :sip       | "Grown-up Glass"    | 2
  cup           | :sip       | "The Blue Cup"      | 1
  drop          | :sip       | "One Tiny Sip"      | 1
}

// Drowsiness is counted in yawns. A kind's three treats have these amounts between them, and only
// the toddler knows which has which.
pub table Kind.yawns(self) -> List<u8> {
  :story => [3, 6, 9]
  :song  => [2, 4, 7]
  :sip   => [1, 3, 5]
}

pub fn Kind.treats(self) -> List<Treat> { Treat.all.filter(treat => treat.kind == self) }

pub fn minutes_for(treats: [Treat]) -> Int {
  // The verdict and its claims both call this, so only these would notice a mistake in it.
  claim result == treats.map(treat => Int(treat.minutes)).sum()
  claim result >= treats.size  // No treat is free.

  treats.sum(treat => Int(treat.minutes))
}

expect Kind.all.all(kind => kind.treats().size == kind.yawns().size)
expect minutes_for([:dragon, :cup, :dragon]) == 13
