// The picture of the bedroom. Its stars are the toddler's points, and its clock starts at eight.
import ../../share/secrets { treats_to_win }

pub table Mood | description: Str | toddler_eye: Literal | toddler_mouth: Literal
    | parent_mouth: Literal {
  lively  | "wide awake"         | "M0 -2v3"         | "M-6 10q6 6 12 0"     | "M-9 11q5 3 10 0"
  drowsy  | "yawning"            | "M-4 0h8M0 0v2"   | "M0 9a3 4 0 1 0 .1 0" | "M-9 11q5 3 10 0"
  asleep  | "fast asleep"        | "M-4 0q4 4 8 0"   | "M-3 12q3 2 6 0"      | "M-11 9q7 9 14 0"
  wailing | "wailing"            | "M-4 -3l7 3l-7 3" | "M-8 17q8 -16 16 0z"  | "M-11 14q7 -7 14 0"
  gleeful | "bouncing with glee" | "M-4 1q4 -6 8 0"  | "M-8 8q8 16 16 0z"    | "M-10 13l12 -2"
}

pub view Bedroom(mood: Mood, points: Int, minutes: Int) {
  <svg
    class="bedroom {mood.name}"
    viewBox="0 0 480 290"
    role="img"
    aria-label="At 8:{minutes.zero_pad(2)}, the toddler is {mood.description}."
  >
    <rect class="wall" width="480" height="290"/>
    <rect y="252" width="480" height="38" fill="#1b1742"/>
    <ellipse cx="250" cy="273" rx="200" ry="11" fill="#3a3178"/>
    <Garland points={points}/>
    <NightWindow/>
    <WallClock minutes={minutes}/>
    <Lamp/>
    <Bed><Toddler mood={mood}/></Bed>
    <Parent mood={mood}/>
  </svg>
}

view Garland(points: Int) {
  <path d="M0 8Q240 52 480 8" fill="none" stroke="#766cc0" stroke-width="1.5"/>
  for i in 0..treats_to_win {
    x = 33 + 46 * i
    sag = 88 * x * (480 - x) / (480 * 480)
    <path
      class="star"
      class.lit={i < points}
      transform="translate({x} {21 + sag})"
      d="M0 -12L3.5 -4.5L11.5 -3.7L5.5 2L7 10L0 6L-7 10L-5.5 2L-11.5 -3.7L-3.5 -4.5Z"
    />
  }
}

view NightWindow() {
  <g transform="translate(222 78)">
    <rect width="104" height="84" rx="8" fill="#110e30" stroke="#766cc0" stroke-width="4"/>
    <path d="M80 10a15 15 0 1 0 14 21a13 13 0 0 1 -14 -21" fill="#fff1bd"/>
    <path d="M16 18h0M36 30h0M22 62h0M70 68h0M88 56h0" stroke="white" stroke-width="2.5"/>
    <path d="M52 0v84M0 46h104" stroke="#766cc0" stroke-width="3"/>
  </g>
}

view WallClock(minutes: Int) {
  <g transform="translate(46 102)" stroke="#2b2560" stroke-width="3">
    <circle r="25" fill="#fdf6e3" stroke="#e08e79" stroke-width="4"/>
    <path d="M0 -19v2M0 19v-2M-19 0h2M19 0h-2" stroke-width="1.5"/>
    <path d="M0 0v-10" transform="rotate({240 + minutes / 2})"/>
    <path class="minute-hand" d="M0 0v-16" transform="rotate({6 * minutes})"/>
  </g>
}

view Lamp() {
  <g transform="translate(46 178)">
    for radius in [36, 54, 76] { <circle r={radius} fill="#ffd970" opacity=".07"/> }
    <path d="M0 10v26M-9 37h18" stroke="#e08e79" stroke-width="5"/>
    <path d="M-12 -16h24l9 30h-42z" fill="#ffd970"/>
    <rect x="-27" y="39" width="54" height="50" rx="5" fill="#8a5a44"/>
    <rect x="-20" y="47" width="40" height="16" rx="3" fill="#a87055"/>
    <circle cy="55" r="2.5" fill="#ffd970"/>
  </g>
}

view Bed(children: view()) {
  <rect x="90" y="150" width="14" height="122" rx="7" fill="#a87055"/>
  <rect x="100" y="216" width="236" height="28" rx="8" fill="#e8e2f7"/>
  <rect x="104" y="180" width="80" height="40" rx="18" fill="#fdf6e3"/>
  children()
  <path d="M146 250q-6 -52 34 -52q36 0 62 6q40 -18 66 0q28 4 28 46z" fill="#58aeb0"/>
  <path
    d="M190 216h0M214 234h0M240 219h0M266 235h0M286 212h0M312 230h0M168 234h0"
    stroke="#bdeae4"
    stroke-width="8"
  />
  <rect x="98" y="244" width="240" height="12" fill="#8a5a44"/>
  <rect x="330" y="196" width="14" height="76" rx="7" fill="#a87055"/>
}

view Toddler(mood: Mood) {
  <g transform="translate(156 168)">
    <g class="toddler">
      if mood is :gleeful | :wailing {
        <path d="M-8 34l-28 -18M22 34l24 -20" stroke="#f2c14e" stroke-width="11"/>
      }
      <rect x="-14" y="20" width="44" height="50" rx="17" fill="#f2c14e"/>
      <circle r="27" fill="#e9b48f"/>
      <path
        d="M-27 -2a27 27 0 0 1 54 0q-10 -6 -14 -14q-16 12 -40 14M0 -26q-3 -11 9 -11q-4 5 -2 12"
        fill="#5a3426"
      />
      <path d="M-18 10h0M18 10h0" stroke="#e58b7b" stroke-width="8"/>
      <g class="face">
        <path d={mood.toddler_eye} transform="translate(-10 2)"/>
        <path d={mood.toddler_eye} transform="translate(10 2) scale(-1 1)"/>
        <path d={mood.toddler_mouth} transform="translate(0 2)"/>
      </g>
      if mood is :wailing {
        <path d="M-15 7l-3 12M15 7l3 12" stroke="#8fd3ff" stroke-width="4"/>
      }
    </g>
    if mood is :asleep {
      <path class="snore" d="M18 -28h8l-8 9h8M30 -52h12l-12 14h12"/>
    }
  </g>
}

view Parent(mood: Mood) {
  <g transform="translate(414 132)">
    <path d="M34 46v92M-14 104h48M-8 104v34" stroke="#a87055" stroke-width="8"/>
    <path d="M10 90h-42v42" fill="none" stroke="#6f7fd0" stroke-width="18"/>
    <path d="M-30 137h-16" stroke="#fdf6e3" stroke-width="11"/>
    <rect x="-20" y="22" width="48" height="70" rx="20" fill="#e08e79"/>
    <path d="M4 40q-4 28 -32 24" fill="none" stroke="#c9735f" stroke-width="13"/>
    <path d="M-56 42l20 7l18 -9v25l-18 9l-20 -7z" fill="#fdf6e3" stroke="#58aeb0" stroke-width="3"/>
    <path d="M-36 49v25" stroke="#58aeb0" stroke-width="2"/>
    <circle r="25" fill="#dba17a"/>
    <path d="M-25 -6q2 -26 28 -23q28 4 21 36q-10 -6 -11 -20q-18 8 -38 7" fill="#5a3426"/>
    <g class="face">
      <path d="M-13 0v2M4 0v2"/>
      <path d={mood.parent_mouth}/>
    </g>
    if mood is :wailing {
      <path d="M-22 -34l-6 -9M0 -39v-11M22 -34l6 -9" stroke="#ffd970" stroke-width="3"/>
    }
  </g>
}
