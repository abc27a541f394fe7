// The map of the season that's being played.
import ../controls/pointing
import ../game
import ./elbow_room { step_aside }
import ./ladders { Ladder, Store, Way }
import ./night { Night, darkness }
import ./people { Porters, TheKeeper }
import ./storm { Storms }
import ./valley_map { ValleyMap }

pub view LiveMap() {
  live bridges = game.season.icefall.bridges.values()

  <ValleyMap label="The icefall" glacier={game.glacier} tick={game.tick}>
    <Night tick={game.tick}/>
    <Storms weather={game.weather} tick={game.tick}/>
    <Way points={game.report.way}/>
    for bridge in @bridges key bridge.seat.gap {
      <Ladder bridge={bridge} glacier={game.glacier} tick={game.tick}/>
    }
    for bridge in pointing.planned key bridge.seat.gap {
      <Ladder bridge={bridge} glacier={game.glacier} tick={game.tick} is_planned={true}/>
    }
    <Store ladders={game.season.icefall.stored}/>
    <TheKeeper
      keeper={game.season.keeper}
      ladders={game.season.icefall.carried}
      aside={step_aside(game.season.keeper, game.season.caravan.walkers, game.season.icefall)}
    />
    <Porters
      walkers={game.season.caravan.walkers}
      bridges={@bridges}
      darkness={darkness(game.tick)}
      glacier={game.glacier}
      tick={game.tick}
    />
  </ValleyMap>
}
