// The bag of marbles. Each trial gets the next one, and is known by its name.

pub table Marble | title: Str | glass: Literal | swirl: Literal {
  cherry         | "Cherry"   | "#d92b45"      | "#ffc2c9"
  lemon          | "Lemon"    | "#e5b400"      | "#fff6bf"
  mint           | "Mint"     | "#17ad86"      | "#d2fff0"
  plum           | "Plum"     | "#83329c"      | "#edb9ff"
  mango          | "Mango"    | "#f27d0c"      | "#ffe27a"
  damson         | "Damson"   | "#3450c9"      | "#b8ccff"
  candy          | "Candy"    | "#ec5fa8"      | "#ffffff"
  lime           | "Lime"     | "#74b318"      | "#f0ffb8"
  cocoa          | "Cocoa"    | "#85502c"      | "#f3d3a8"
  ice            | "Ice"      | "#2ba9dd"      | "#ffffff"
  peach          | "Peach"    | "#f28b68"      | "#ffe9d6"
  olive          | "Olive"    | "#737d24"      | "#ff8a6b"
  grape          | "Grape"    | "#7b62dd"      | "#c9ffb0"
  honey          | "Honey"    | "#cf8f16"      | "#6b3d00"
  pepper         | "Pepper"   | "#5a6068"      | "#f2f2f2"
  melon          | "Melon"    | "#2c9448"      | "#ff7d8f"
  beet           | "Beet"     | "#a11d5c"      | "#ffb347"
  sage           | "Sage"     | "#7a9e8b"      | "#f7fff2"
  chili          | "Chili"    | "#e8431c"      | "#2f7d32"
  fig            | "Fig"      | "#654a78"      | "#ff9c9c"
  toffee         | "Toffee"   | "#b5733a"      | "#fff1d0"
  kale           | "Kale"     | "#1a7571"      | "#a5f0c5"
  rhubarb        | "Rhubarb"  | "#d4566f"      | "#b9e68a"
  ginger         | "Ginger"   | "#c4a05a"      | "#b8431a"
}

pub fn marble_of(trial: Size) -> Marble { Marble.all[trial % Marble.all.size] }

// Once the bag is empty the names come round again, as in "Cherry 2".
pub fn marble_name(trial: Size) -> Text {
  (title, round) = (marble_of(trial).title, trial / Marble.all.size + 1)
  if round == 1 { "{title}" } else { "{title} {round}" }
}

test marble_name {
  0  => "Cherry"
  23 => "Ginger"
  24 => "Cherry 2"
  49 => "Lemon 3"
}

// A marble that's centered on the origin of the drawing that it's in, and turned by `spin` degrees.
pub view Glass(marble: Marble, radius: F64, spin: F64 = 0.0) {
  <g transform="scale({radius / 10.0})">
    <circle r="10" fill={marble.glass} stroke="rgb(0 0 0 / 0.35)" stroke-width="0.8"/>
    <path
      d="M-9 2 C-5 -8 2 2 9 -2 C5 8 -2 -2 -9 2"
      fill={marble.swirl}
      transform="rotate({spin - 25.0})"
    />
    <ellipse
      cx="-3.5"
      cy="-5.2"
      rx="3"
      ry="1.9"
      fill="white"
      opacity="0.75"
      transform="rotate(-15)"
    />
  </g>
}

pub view MarbleIcon(marble: Marble) {
  <svg class="marble-icon" viewBox="-11 -11 22 22" width="22" height="22" aria-hidden="true">
    <Glass marble={marble} radius={10.0}/>
  </svg>
}
