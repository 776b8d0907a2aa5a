// The kitchen behind the track. It's kept pale, so that nothing in it is taken for a clue.
import ./stage { Stage, counter_y }

pub view Backdrop(stage: Stage) {
  width = stage.layout.width

  <g aria-hidden="true">
    <rect class="wall" width={width} height={counter_y}/>
    <Tiles stage={stage}/>
    <g class="props">
      <g transform="translate({width * 0.15} 16)"><KitchenWindow/></g>
      <g transform="translate({width - 160.0} 8)"><Utensils/></g>
      if not stage.layout.is_narrow() {
        <g transform="translate({width * 0.47} 44)"><Shelf/></g>
      }
    </g>
    <rect class="counter" y={counter_y} width={width} height={stage.height() - counter_y}/>
    <rect class="counter-top" y={counter_y} width={width} height="5"/>
    for level in 1..=stage.levels {
      <text class="scale" x="9" y={stage.y(F64(level)) + 8.0}>"{level}"</text>
    }
  </g>
}

// A row of tiles is as high as a can, so the wall serves as a ruler.
view Tiles(stage: Stage) {
  for level in 0..=stage.levels {
    y = stage.y(F64(level))
    middle = y - stage.can_height() / 2.0
    <path class="grout" d="M0 {y} H{stage.layout.width}"/>
    <path
      class="joints"
      d="M{28 + level % 2 * 32} {middle} H{stage.layout.width}"
      stroke-width={stage.can_height()}
    />
  }
}

view KitchenWindow() {
  <rect class="frame" x="-5" y="-5" width="130" height="100" rx="4"/>
  <rect class="sky" width="120" height="90"/>
  <circle class="sun" cx="86" cy="30" r="11"/>
  <path class="leaf" d="M0 90 V70 Q22 52 48 70 Q84 50 120 72 V90 Z"/>
  <path class="frame" d="M58 0 h4 v90 h-4 Z M0 43 h120 v4 h-120 Z M-12 90 h144 v7 h-144 Z"/>
  <path
    class="cloth"
    d="M-9 -8 H129 V12 a11.5 8 0 0 1 -23 0 a11.5 8 0 0 1 -23 0 a11.5 8 0 0 1 -23 0 a11.5 8 0 0 1 -23 0 a11.5 8 0 0 1 -23 0 a11.5 8 0 0 1 -23 0 Z"
  />
  <path
    class="herb"
    d="M22 76 q-16 -6 -13 -20 q12 4 13 20 q-6 -18 2 -28 q7 12 -2 28 q4 -16 16 -17 q0 13 -16 17"
  />
  <path class="cloth" d="M12 74 h20 l-3 16 h-14 Z"/>
}

view Shelf() {
  <rect class="timber" width="150" height="5" rx="2"/>
  <rect class="cloth" x="10" y="-22" width="18" height="22" rx="4"/>
  <rect class="steel" x="11" y="-26" width="16" height="5" rx="1"/>
  <rect class="herb" x="34" y="-28" width="18" height="28" rx="4"/>
  <rect class="steel" x="35" y="-32" width="16" height="5" rx="1"/>
  <path class="sun" d="M60 -14 h32 q-2 14 -16 14 q-14 0 -16 -14"/>
  <path class="china" d="M112 0 q-7 -7 -4 -15 l-7 -8 h5 l5 4 q4 -6 10 -6 v-4 h5 v4 q18 5 9 25 Z"/>
  <path class="wire" d="M137 -18 q11 -1 9 7 q-2 5 -8 5"/>
}

view Utensils() {
  <path class="wire" d="M0 4 H130 M20 4 V40 M50 4 V30 M80 4 V34 M112 4 V22"/>
  <path class="steel" d="M10 40 h20 q0 12 -10 12 q-10 0 -10 -12"/>
  <path class="wire fine" d="M50 28 q-16 26 0 28 q16 -2 0 -28 q-7 26 0 28 q7 -2 0 -28"/>
  <rect class="timber" x="73" y="30" width="14" height="22" rx="6"/>
  <circle class="steel" cx="112" cy="38" r="17"/>
}
