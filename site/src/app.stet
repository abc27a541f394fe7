import widgets/shortcuts
import widgets/toasts
import ./controls/markers { Markers }
import ./ending/projector
import ./ending/summary { Summary }
import ./ending/time_lapse { TimeLapse }
import ./game
import ./map/live_map { LiveMap }
import ./panel/dashboard { Dashboard }
import ./panel/footer { Footer }
import ./panel/help { Help, commands }

var keys = shortcuts.Listener()

fn press(key: KeyEvent) {
  match @keys.press(key, commands) else return {
    :pause => if game.is_over { projector.toggle() } else { game.toggle_clock() }
    :hurry => game.toggle_speed()
    :help => game.open(:help)
  }
}

view Page() {
  <main class="dark" on.keydown={press(event)}>
    <header>
      <h1>"Keeper of the Icefall"</h1>
      <p class="muted wide-only">"Keep a way open on ice that never stops."</p>
    </header>
    <div class="stage">
      <div class="board">
        if game.is_over {
          <TimeLapse/>
        } else {
          <LiveMap/>
          <Markers/>
        }
      </div>
      if game.tick > 0 and not game.is_running { <p class="paused">"Paused"</p> }
    </div>
    <aside>
      if game.is_over { <Summary/> } else { <Dashboard/> }
      <Footer/>
    </aside>
    if game.overlay == :help { <Help on.close={game.close_overlay()}/> }
    <toasts.ToastList/>
  </main>
}
