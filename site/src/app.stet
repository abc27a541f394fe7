import icons { Icon }
import widgets/shortcuts
import widgets/toasts
import ./controls/markers { Markers }
import ./game
import ./map/live_map { LiveMap }
import ./panel/dashboard { Dashboard }
import ./panel/help { Help, commands }

var keys = shortcuts.Listener()

fn press(key: KeyEvent) {
  match @keys.press(key, commands) else return {
    :pause => game.toggle_clock()
    :hurry => game.toggle_speed()
    :help => game.open(:help)
  }
}

view Page() {
  <main class="dark" on.keydown={press(event)}>
    <header><h1>"Keeper of the Icefall"</h1></header>
    <div class="stage">
      <div class="board">
        <LiveMap/>
        <Markers/>
      </div>
      if game.tick > 0 and not game.is_running { <p class="paused">"Paused"</p> }
    </div>
    <aside>
      <Dashboard/>
      <footer>
        <button class="ghost small" on.click={game.open(:help)}>
          <Icon name={icons.book_open}/>"How to play"
        </button>
      </footer>
    </aside>
    if game.overlay == :help { <Help on.close={game.close_overlay()}/> }
    <toasts.ToastList/>
  </main>
}
