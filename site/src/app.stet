import widgets/toasts
import ./controls/markers { Markers }
import ./game
import ./map/live_map { LiveMap }

view Page() {
  <main class="dark">
    <div class="stage">
      <div class="board">
        <LiveMap/>
        <Markers/>
      </div>
    </div>
    <aside>
      <h1>"Keeper of the Icefall"</h1>
      <button on.click={game.toggle_clock()}>
        if game.is_running { "Pause" } else { "Play" }
      </button>
    </aside>
    <toasts.ToastList/>
  </main>
}
