// The porters and the keeper. Each is drawn standing at the origin.
import ../ice/glacier { Glacier }
import ../ice/point { Point }
import ../ladders/bridge { Bridge, Porter }
import ../ladders/sag { Pack }
import ../porters/walker { Walker }
import ../season/keeper { Keeper }
import ./deck { Deck, share_crossed }
import ./ladders { SpareLadder }
import ./svg

data Figure { porter: Porter, at: Point, is_waiting: Bool }

pub view Porters(
  walkers: [Walker],
  bridges: [Bridge],
  glacier: Glacier,
  tick: Int,
  darkness: F64 = 0.0,
) {
  on_foot = walkers.map(walker => Figure {
    porter: walker.porter,
    at: walker.ground.pose(glacier, tick).to_map(walker.local),
    is_waiting: walker.plan == :wait,
  })

  on_ladders = bridges.filter_map(bridge => {
    crossing = try bridge.crossing
    at = Deck(bridge, glacier, tick).point_at(share_crossed(crossing, tick))
    some(Figure { porter: crossing.porter, at, is_waiting: false })
  })

  if darkness > 0.0 {
    for figure in on_foot + on_ladders key figure.porter.id {
      <circle
        transform={svg.moved(figure.at)}
        cy="-1.4"
        r="3"
        fill="url(#lamplight)"
        fill-opacity={darkness}
      />
    }
  }

  // Those who are further down the hill are in front.
  for figure in (on_foot + on_ladders).sorted_by(it => it.at.y) key figure.porter.id {
    <g class="porter" class.waiting={figure.is_waiting} transform={svg.moved(figure.at)}>
      <Legs at={figure.at}/>
      <Burdened pack={figure.porter.pack}/>
    </g>
  }
}

// The legs swing with the distance that's been covered, so they stop when their owner does.
view Legs(at: Point) {
  lift = ((at.x * 0.6 + at.y) * 4.0).sin() * 0.14

  <ellipse class="shadow" cx="0.2" cy="0.05" rx="0.65" ry="0.2"/>
  <path class="legs" d="M-.18-.7V{lift.to_fixed(2)}M.18-.7V{(-lift).to_fixed(2)}"/>
}

// A porter from behind, with a bundle for each load.
view Burdened(pack: Pack) {
  <rect class="coat" x="-0.52" y="-1.4" width="1.04" height="0.85" rx="0.3"/>
  <circle class="hood" cy="-1.65" r="0.32"/>
  for load in 0..pack.loads {
    <rect
      class="bundle pack-{pack.name}"
      x="-0.45"
      y={-1.35 - 0.52 * F64(load)}
      width="0.9"
      height="0.55"
      rx="0.14"
    />
  }
}

pub view PorterIcon(pack: Pack) {
  <svg class="portrait" viewBox="-0.9 -2.6 1.8 2.9" aria-hidden="true">
    <Legs at={Point {}}/>
    <Burdened pack={pack}/>
  </svg>
}

pub view TheKeeper(keeper: Keeper, ladders: Int, aside: Point) {
  <g
    class="keeper"
    class.climbing={keeper.is_in_crevasse}
    transform={svg.moved(keeper.position)}
    style.translate="{aside.x.round_to(2)}px {aside.y.round_to(2)}px"
  >
    <g class="body">
      for place in 0..ladders {
        <g transform="translate(-1.35 {-0.7 - 0.32 * F64(place)}) rotate(74)"><SpareLadder/></g>
      }
      <Legs at={keeper.position}/>
      <rect class="parka" x="-0.48" y="-1.5" width="0.96" height="1" rx="0.32"/>
      <circle class="face" cy="-1.75" r="0.32"/>
      <path class="helmet" d="M-.4-1.8a.4.42 0 0 1 .8 0Z"/>
    </g>
    if keeper.ticks_worked() > 0 {
      <circle
        class="effort"
        cy="-1.2"
        r="2.1"
        pathLength={keeper.ticks_needed()}
        stroke-dasharray="{keeper.ticks_worked()} {keeper.ticks_needed()}"
      />
    }
  </g>
}
