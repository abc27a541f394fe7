import ../season/players { Script }

// A porter is 1.04 meters wide and up to 2.4 tall, and the keeper 1.25 wide and 2.9 tall.
fn covers(keeper: Point, porter: Point) -> Bool {
  (keeper.x - porter.x).abs() < 1.15 and -2.4 < keeper.y - porter.y < 2.8
}

test "an idle keeper is drawn on solid ground, and clear of every waiting porter" {
  set_time_limit(5m)
  var steps_taken = 0
  for glacier in 1..=8 {
    // After three days, the route is left to decay.
    script = Script { glacier, climate: :wild, player: :follower, hours_on: 72, hours: 140 }
    script.watch(season => {
      (keeper, icefall) = (season.keeper, season.icefall)
      if icefall.tick % 10 != 0 or keeper.is_in_crevasse { return }
      step = step_aside(keeper, season.caravan.walkers, icefall)
      if keeper.activity is not :resting | :waiting_out_gale {
        expect step == Point {}
        return
      }

      for walker in season.caravan.walkers.filter(it => it.plan == :wait) {
        expect not covers(keeper.position + step, walker.position(icefall))
      }

      if step != Point {} {
        expect Ground.at(keeper.position + step, icefall.glacier, icefall.tick) is not none
        steps_taken += 1
      }
    })
  }

  expect steps_taken > 100
}
