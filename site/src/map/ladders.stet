// Ladders, on the ice and in the store.
import ../ice/glacier { Glacier }
import ../ice/point { Point }
import ../ice/valley
import ../ladders/bridge { Bridge }
import ./deck { Deck }
import ./svg

const half_width = 0.48

pub view Ladder(bridge: Bridge, glacier: Glacier, tick: Int, is_planned: Bool = false) {
  live deck = Deck(bridge, glacier, tick)
  live path = rails_and_rungs(@deck, if bridge.seat.rig == :single { 7 } else { 12 })

  <g
    class={if is_planned { "planned" } else { "ladder" }}
    class.loose={bridge.loose_since is not none}
  >
    <path class="edge" d={@path}/>
    <path class="metal" d={@path}/>
    if bridge.seat.rig == :lashed {
      <path class="lashing" d={rails(@deck, [0.42, 0.5, 0.58])}/>
    }
    if bridge.snow > 0 { <Snow deck={@deck} kilograms={bridge.snow}/> }
  </g>
}

// Snow lies between the rails, and fills the space in the course of one snowfall.
view Snow(deck: Deck, kilograms: Int) {
  line = svg.points([0.1, 0.3, 0.5, 0.7, 0.9].map(share => deck.point_at(share)))
  width = 0.2 + 0.55 * min(F64(kilograms) / 180.0, 1.0)

  <polyline class="snow-edge" points={line} stroke-width={width + 0.14}/>
  <polyline class="lying-snow" points={line} stroke-width={width}/>
}

fn rails(deck: Deck, shares: [F64]) -> Text {
  side = deck.across() * half_width
  line = shares.map(share => deck.point_at(share))
  "M{svg.points(line.map(point => point + side))}M{svg.points(line.map(point => point - side))}"
}

fn rails_and_rungs(deck: Deck, rung_count: Size) -> Text {
  side = deck.across() * half_width
  shares = List.filled_by(rung_count, rung => (F64(rung) + 0.5) / F64(rung_count))
  rungs =
    shares.map(share => deck.point_at(share)).map(at => "M{svg.points([at - side, at + side])}")
  rails(deck, [0.0] + shares + [1.0]) + rungs.join("")
}

// A small ladder that stands upright at the origin.
pub view SpareLadder() {
  path = "M-.3 0v-2.8M.3 0v-2.8M-.3-.4h.6M-.3-.9h.6M-.3-1.4h.6M-.3-1.9h.6M-.3-2.4h.6"

  <g class="spare"><path class="edge" d={path}/><path class="metal" d={path}/></g>
}

pub view Store(ladders: Int) {
  <g class="store" transform={svg.moved(valley.ladder_store + Point(2.8, 1.2))}>
    <path class="rack" d="M-.8 0v-2h7.8v2"/>
    for place in 0..ladders {
      <g transform="translate({place} 0) skewX(-6)"><SpareLadder/></g>
    }
  </g>
}

// The line that porters have trodden.
pub view Way(points: [Point]) {
  if not points.is_empty() { <polyline class="way" points={svg.points(points)}/> }
}
