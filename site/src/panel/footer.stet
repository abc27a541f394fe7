// Names the glacier, and offers another go.
import icons { Icon }
import widgets/dialog
import ../game
import ../records

action leave_glacier() {
  skip if running

  if game.is_under_way {
    game.open(:question)
    is_sure = await dialog.confirm(
      "Abandon this season?",
      accept: "Abandon",
      decline: "Keep going",
      is_destructive: true,
    )
    game.close_overlay()
    if not is_sure { return }
  }

  game.change_glacier()
}

pub view Footer() {
  <footer>
    <small class="glacier">
      "Glacier no. {game.seed}"
      if game.climate == :wild { " in wild weather" }
      if records.best_on(game.seed, game.climate) is some(best) { " · your best here is {best}" }
    </small>
    if game.is_over {
      <button on.click={game.start_over()}><Icon name={icons.rotate_ccw}/>"Try it again"</button>
    } else {
      <button on.click={game.open(:help)}><Icon name={icons.book_open}/>"How to play"</button>
    }
    <button class.primary={game.is_over} on.click={leave_glacier()}>
      <Icon name={icons.mountain_snow}/>"New glacier"
    </button>
  </footer>
  <dialog.ConfirmDialog/>
}
