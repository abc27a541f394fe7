// The page's state: the season that's being played, and the clock that drives it.
import router
import widgets/toasts
import ./ice/calendar { ticks_per_hour }
import ./ice/weather { Climate, Weather }
import ./ladders/site { Gap }
import ./records
import ./season/base_camp { OffMoraine }
import ./season/opening
import ./season/order { Order }
import ./season/report { Report }
import ./season/season { Season }
import ./season/what_if { objection_to }
import ./words

// The clock stands still while the player reads one of these.
pub type Overlay = menu(Gap) | help | question

// A link such as "?glacier=12" always gives the same ice, and with "&weather=wild", the same
// storms.
pub var seed = seed_in_address() else random_seed()
pub var climate = climate_in_address()
pub live glacier = opening.glacier(@seed)
pub live weather = Weather.of(@climate, @seed)
pub var season = Season(@glacier, weather: @weather)
pub var report = Report.of(@season)
pub var is_running = false
pub var is_fast = false
pub var overlay: Overlay? = none

pub live tick = @season.icefall.tick
pub live is_over = @season.is_over()
pub live is_under_way = @tick > 0 and not @is_over
live ticks_per_second = if @is_fast { 120.0 } else { 30.0 }

fn random_seed() -> Int { 1 + Random.below(9999) }

fn seed_in_address() -> Int? { router.query("glacier")?.to_int() }

fn climate_in_address() -> Climate {
  if seed_in_address() is none or router.query("weather") == "wild" { :wild } else { :fair }
}

task show_choice_in_address {
  restart on @seed, @climate

  match @climate {
    :fair => router.replace("?glacier={@seed}")
    :wild => router.replace("?glacier={@seed}&weather=wild")
  }
}

task ask_before_leaving {
  run while @is_under_way

  await router.ask_before_leaving("Abandon this season?")
}

pub fn change_glacier() {
  @seed = random_seed()
  start_over()
}

// It's only offered before the season starts.
pub fn choose(wanted: Climate) {
  if wanted == @climate { return }
  @climate = wanted
  start_over()
}

pub fn start_over() {
  @season = Season(@glacier, weather: @weather)
  @report = Report.of(@season)
  @is_running = false
  @is_fast = false
}

pub fn toggle_clock() { @is_running = not @is_running }
pub fn toggle_speed() { @is_fast = not @is_fast }
pub fn open(wanted: Overlay) { @overlay = wanted }
pub fn close_overlay() { @overlay = none }
pub fn cancel(gap: Gap) { @season.cancel(gap) }

// The first order starts the season.
pub fn give(order: Order) {
  if objection_to(order, @season) is some(reason) {
    toasts.show(words.objection(reason), kind: :warning)
    return
  }

  @season.give(order)
  if @tick == 0 { @is_running = true }
}

pub fn have_collected(gap: Gap) {
  @season.have_collected(gap) catch OffMoraine(_) { toasts.show(words.off_moraine, kind: :warning) }
}

fn advance() {
  orders_before = @season.orders_pending()
  mishaps = @season.advance()
  for mishap in mishaps { toasts.show(words.mishap(mishap), kind: :warning) }
  is_eventful = @season.orders_pending() != orders_before or not mishaps.is_empty()
  if is_eventful or @tick % (ticks_per_hour / 2) == 0 { @report = Report.of(@season) }
  if @is_over { records.add(@seed, @climate, @season.caravan.loads) }
}

task run_clock {
  run while @is_running and @overlay is none and not @is_over

  var last_frame = await Window.next_frame()
  var ticks_due = 0.0
  loop {
    now = await Window.next_frame()

    // A hidden tab gets no frames, so a long gap counts as a short one.
    ticks_due += min(now - last_frame, 250.0) / 1000.0 * @ticks_per_second
    last_frame = now
    while ticks_due >= 1.0 and not @is_over {
      advance()
      ticks_due -= 1.0
    }
  }
}
