// The buttons that lie over the map, one for each gap that has a ladder or could take one.
import widgets/floating
import ../game
import ../ice/valley
import ../ladders/site { Gap }
import ../season/cut_off { CutOff }
import ../season/flag { Flag }
import ../season/order { Order }
import ../season/report { Break, Marker, Work }
import ../words
import ./gap_card { GapMenu, HoverCard }
import ./pointing

const below = floating.Placement { align: :center, gap: 12 }

pub view Markers() {
  <div class="markers" role="group" aria-label="Crevasses" tabindex="-1">
    for marker in game.report.markers { <MarkerButton marker={marker}/> }
    if game.report.coming_break is some(coming) { <BreakWarning coming={coming}/> }
    for place in game.report.cut_off { <CutOffFlag place={place}/> }
  </div>
  if game.overlay is some(:menu(gap)) {
    <GapMenu gap={gap} anchor={anchor_of(gap)}/>
  } else if pointing.hovered is some(gap) {
    <floating.Panel key={gap} id="gap-facts" anchor={anchor_of(gap)} placement={below}>
      <HoverCard gap={gap}/>
    </floating.Panel>
  }
}

fn anchor_of(gap: Gap) -> floating.Anchor { :element("#gap-{gap.first}-{gap.second}") }
fn percent(meters: F64, whole: F64) -> F64 { (meters / whole * 100.0).round_to(2) }

// The share of the map's width that a flag may need, with these words at its end.
table room_for(work: Work?) -> F64 {
  some(:being_collected) => 0.5
  _                      => 0.4
}

// A finger can't hover to read about a gap, so it always gets the menu.
fn press(marker: Marker, is_touch: Bool) {
  pointing.leave()
  is_free = marker.standing is :open(_) and game.season.keeper.order_at(marker.gap) is none
  if is_free and not is_touch {
    game.give(Order { gap: marker.gap, job: :lay })
  } else {
    game.open(:menu(marker.gap))
  }
}

view MarkerButton(marker: Marker) {
  live turn = game.season.keeper.orders.find_where(order => order.gap == marker.gap)
  live flag = Flag.of(marker, game.report, game.season.base_camp)

  <button
    id="gap-{marker.gap.first}-{marker.gap.second}"
    class="plain marker"
    class.free={marker.standing is :open(_) and @turn is none}
    class.suggested={marker.standing == :open(true) and @turn is none}
    class.far-right={marker.at.x > valley.width * (1.0 - room_for(@flag?.work))}
    class.bridged={marker.standing is :bridged(_, _)}
    style.left="{percent(marker.at.x, valley.width)}%"
    style.top="{percent(marker.at.y, valley.height)}%"
    aria-label={words.marker(marker)}
    aria-describedby={if pointing.hovered == marker.gap { "gap-facts" } else { none }}
    on.click={press(marker, event.touch)}
    on.pointerenter={if not event.touch { pointing.enter(marker.gap) }}
    on.pointerleave={pointing.leave()}
    on.keyup={if event.key == "Tab" { pointing.enter(marker.gap) }}
    on.blur={pointing.leave()}
  >
    if @turn is some(place) { <span class="turn">"{place + 1}"</span> }
    if @flag is some(flag) {
      <span
        class="flag"
        class.soon={flag.is_counting_down()}
        class.dire={flag.warning is some(:lost_in(_))}
      >
        {words.flag(flag)}
      </span>
    }
  </button>
}

// It stands back on the shelf, where there are no dots, and has a stem that points at the place.
view BreakWarning(coming: Break) {
  <span
    class="flag soon break"
    style.--across="{percent(coming.at.x, valley.width)}%"
    style.top="{percent(valley.shelf_edge - 2.0, valley.height)}%"
  >
    {words.break_away(coming.hours)}
  </span>
}

// It hangs at the porters' feet.
view CutOffFlag(place: CutOff) {
  <span
    class="flag soon cut-off"
    style.--across="{percent(place.at.x, valley.width)}%"
    style.top="{percent(place.at.y + 1.8, valley.height)}%"
  >
    {words.cut_off(place.porters)}
  </span>
}
