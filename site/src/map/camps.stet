// The tents and flags at each end of the climb.
import ../ice/point { Point }
import ./svg

pub view Camps() {
  <Tent at={Point(24.6, 4.6)} size={0.85}/>
  <Tent at={Point(30.0, 3.9)} size={1.15}/>
  <Flags from={Point(30.0, 1.3)} to={Point(19.5, 2.2)}/>
  <text x="14" y="5.6" class="high">"High camp"</text>

  <Tent at={Point(7.5, 55.2)} size={1.1}/>
  <Tent at={Point(12.6, 56.0)} size={0.9}/>
  <Flags from={Point(7.5, 52.7)} to={Point(17.0, 51.9)}/>
  <Tent at={Point(49.5, 55.0)} size={1.1}/>
  <Tent at={Point(54.5, 57.2)} size={0.9}/>
  <text x="9.6" y="58.4">"Base camp"</text>
  <text x="41" y="57.2">"Store"</text>
}

view Tent(at: Point, size: F64) {
  <g transform="{svg.moved(at)} scale({size})">
    <ellipse cx="0.5" rx="2.7" ry="0.5" fill="#0002"/>
    <path d="M-2.2 0Q-1.8-2.1 0-2.2Q1.8-2.1 2.2 0Z" fill="#f6b42c"/>
    <path d="M0-2.2Q1.8-2.1 2.2 0H1Q.9-1.6 0-2.2" fill="#dc8a1a"/>
    <path d="M-.9 0Q-.7-1.3-.25-1.4Q.2-1.3.4 0Z" fill="#5a3410"/>
  </g>
}

const flag_count = 11

// A string of prayer flags, from the top of a tent to a pole.
view Flags(from: Point, to: Point) {
  live line = List.filled_by(flag_count + 2, i => {
    share = F64(i) / F64(flag_count + 1)
    from.mix(to, share) + Point(0.0, 2.0 * share * (1.0 - share))
  })

  <path class="cord" d="M{svg.points(@line)}v2.2"/>
  for i in 1..=flag_count {
    <path class="flag-{i % 5}" transform={svg.moved(@line[i])} d="M-.28 0h.56l.1.66h-.56Z"/>
  }
}
