// A stand-in for the footage, mixed as the graph would mix it. Each source is a bouncing ball under
// a sky of its own, so that a reverse, a freeze or a blend can be seen.
import ../rules/frames { Frame }
import ../rules/recipe { Ingredient }
import ../rules/report { Source }
import ../rules/shot { BoxId }
import ../state/picks

const most_layers = 16
const skyline = "M0 150v-44h18v-18h22v30h14v-44h20v26h16v16h18v-34h12v-10h14v38h26v40z"
const skyline_width = 160

pub fn hue_of(source: BoxId) -> Int { (source * 67 + 140) % 360 }

pub view Picture(ingredients: List<Ingredient>, sources: List<Source>) {
  live strongest =
    ingredients.sorted_by(it => -it.part)[..min(ingredients.size, most_layers)].list()

  // A long blend has more frames than are drawn, and shouldn't look dark for that.
  brightness = @strongest.sum(it => it.part)

  <svg viewBox="0 0 320 150" role="img" aria-label="A stand-in for the delivered picture">
    for at, layer in @strongest key at {
      <g class="layer" opacity={layer.part / brightness}>
        if not sources.any(
          source => source.id == layer.source and source.on_hand.has(layer.frame)
        ) {
          <Slate/>
        } else {
          <Scene hue={hue_of(layer.source)} frame={layer.frame}/>
        }
        if picks.damaged_in(layer.source) is some(run) and run.has(layer.frame) { <Glitch/> }
      </g>
    }
  </svg>
}

view Scene(hue: Int, frame: Frame) {
  phase = F64(frame.floor_mod(20)) / 10.0 - 1.0

  <rect width="320" height="150" fill="hsl({hue} 55% 42%)"/>
  <circle cx="250" cy="52" r="64" fill="hsl({hue} 60% 50%)"/>
  <circle cx="250" cy="52" r="30" fill="hsl({hue} 75% 68%)"/>
  for tile in 0..3 {
    <path
      d={skyline}
      transform="translate({tile * skyline_width - (frame * 2).floor_mod(skyline_width)})"
      fill="hsl({hue} 45% 20%)"
    />
  }
  <rect y="134" width="320" height="16" fill="hsl({hue} 40% 11%)"/>
  <circle
    cx={(frame * 5).floor_mod(300) + 10}
    cy={34.0 + 89.0 * phase * phase}
    r="11"
    fill="white"
  />
}

view Slate() {
  <rect class="slate" width="320" height="150"/>
  <text x="160" y="82">"NOT ON HAND"</text>
}

view Glitch() {
  <path
    class="glitch"
    d="M0 22h210v7H0zM120 29h200v4H120zM40 70h280v12H40zM0 82h90v5H0zM150 112h130v9H150z"
  />
}
