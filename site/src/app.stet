import ./game
import ./map/valley_map { ValleyMap }

view Page() {
  <main class="dark">
    <div class="stage">
      <div class="board">
        <ValleyMap label="The icefall" glacier={game.glacier} tick={game.tick}></ValleyMap>
      </div>
    </div>
    <aside>
      <h1>"Keeper of the Icefall"</h1>
      <button on.click={game.toggle_clock()}>
        if game.is_running { "Pause" } else { "Play" }
      </button>
    </aside>
  </main>
}
