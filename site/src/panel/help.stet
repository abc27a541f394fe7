// The instructions, and the keyboard's shortcuts.
import widgets/dialog
import widgets/shortcuts
import ../ice/calendar { season_days }
import ../ice/weather { hours_of_forecast, hours_per_storm, snow_per_hour }
import ../ladders/bridge { hours_to_fall }
import ../ladders/icefall { ladder_count, most_carried }
import ../ladders/sag
import ../season/base_camp { hours_to_collect }

pub type Shortcut = pause | hurry | help

pub const commands = [
  shortcuts.Command { id: Shortcut.pause, label: "Pause or play", keys: "p" },
  shortcuts.Command { id: Shortcut.hurry, label: "Fast or normal speed", keys: "f" },
  shortcuts.Command { id: Shortcut.help, label: "Show this help", keys: "?" },
]

pub view Help(on.close) {
  <dialog.Dialog aria-label="Instructions" on.close={on.close()}>
    // Otherwise the focus would go to the button, and a phone would start at the bottom.
    <h2 tabindex="-1" autofocus>"How to play"</h2>
    <p>
      "You have {ladder_count} ladders and {season_days} days to get as many loads as you can to the high camp. Porters take the shortest way that will hold them, or else they wait. When too many are held up, newcomers turn back."
    </p>
    <ul>
      <li>
        <b>"Lay. "</b>
        "Click a dot in a crevasse, and the keeper goes to bridge it. The keeper carries {most_carried} ladders, and fetches more from the store."
      </li>
      <li>
        <b>"Reseat. "</b>
        "As a gap opens, its ladder is dragged off the ice. Long spans also sag further with each load. Reseating centers a ladder and takes up the slack."
      </li>
      <li><b>"Lash. "</b>"Two ladders reach further than one, but are slower to cross."</li>
      <li>
        <b>"Salvage. "</b>
        "Your whole route creeps downhill, so take ladders from the bottom and use them at the top. One that slips or sinks into the rubble is lost {hours_to_fall} hours later."
      </li>
      <li>
        <b>"Have it collected. "</b>
        "Base camp will fetch a ladder that has an end on the moraine, the rubble at the bottom, while the keeper works elsewhere. It takes them {hours_to_collect} hours, and the ladder isn't spare until it's in the store. They wait for a porter to step off, or a gale to end."
      </li>
    </ul>
    <p>"The clock stops while a menu is open, and you can give orders while it's paused."</p>
    <h3>"Wild weather"</h3>
    <p>
      "Choose fair weather or wild before the season starts. Each has its own best scores. A wild season has three snowfalls and three gales, of {hours_per_storm} hours each, and the forecast shows them {hours_of_forecast} hours ahead."
    </p>
    <ul>
      <li>
        <b>"Snow. "</b>
        "Each hour of it leaves {snow_per_hour} kg on every ladder, which then sags further. It stays until you sweep or lift the ladder. A sweep is quick, and needn't wait for a porter."
      </li>
      <li>
        <b>"Gales. "</b>
        "A single ladder may only sag {sag.limit(:single, true) / 10} cm, where a lashed pair keeps {sag.limit(:lashed, true) / 10} cm. The keeper can only sweep, and other orders wait, even for a ladder that's about to be lost."
      </li>
      <li>
        <b>"Prepare. "</b>
        "The glowing gaps and the flags ask for nothing because of a gale. Once one is forecast, click a ladder to see what it would bear, and reseat or lash it in time."
      </li>
    </ul>
    <shortcuts.Sheet commands={commands} class="wide-only"/>
    <footer><button class="primary" on.click={on.close()}>"Back to the ice"</button></footer>
  </dialog.Dialog>
}
