// The page's state: the season that's being played, and the clock that drives it.
import router
import ./ice/calendar { ticks_per_hour }
import ./ice/flow
import ./season/report { Report }
import ./season/season { Season }

const ticks_per_second = 30.0

// A link such as "?glacier=12" always gives the same ice.
pub var seed = router.query("glacier")?.to_int() else random_seed()
pub live glacier = flow.generate(@seed)
pub var season = Season(@glacier)
pub var report = Report(@season.icefall)
pub var is_running = false

pub live tick = @season.icefall.tick

fn random_seed() -> Int { 1 + Random.below(9999) }

pub fn toggle_clock() { @is_running = not @is_running }

fn advance() {
  orders_before = @season.keeper.orders.size
  mishaps = @season.advance()
  is_eventful = @season.keeper.orders.size != orders_before or not mishaps.is_empty()
  if is_eventful or @tick % (ticks_per_hour / 2) == 0 { @report = Report(@season.icefall) }
}

task run_clock {
  run while @is_running and not @season.is_over()

  var last_frame = await Window.next_frame()
  var ticks_due = 0.0
  loop {
    now = await Window.next_frame()

    // A hidden tab gets no frames, so a long gap counts as a short one.
    ticks_due += min(now - last_frame, 250.0) / 1000.0 * ticks_per_second
    last_frame = now
    while ticks_due >= 1.0 {
      advance()
      ticks_due -= 1.0
    }
  }
}
