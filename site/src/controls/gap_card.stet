// What's known about one gap, and the orders that can be given there.
import viewport
import widgets/floating
import widgets/menus
import ../game
import ../ladders/bridge { Bridge }
import ../ladders/sag { Pack }
import ../ladders/seat { Span }
import ../ladders/site { Gap }
import ../season/order { Job, Order }
import ../season/outlook { Outlook }
import ../season/prospect { Prospect }
import ../season/what_if { objection_to }
import ../words
import ./pointing

const beside = floating.Placement { side: :right, align: :center, gap: 10 }

// The pixels that a window needs, to have room for a menu on one side of any ladder.
const narrowest_beside = 660

// The card that follows the pointer.
pub view HoverCard(gap: Gap) {
  bridge = bridge_at(gap) else return
  outlook = Outlook.of(bridge, game.season.icefall)

  <div class="facts brief">
    <Condition bridge={bridge} outlook={outlook}/>
    if can_have_snow(gap) {
      <p class="snow">
        {words.snow(bridge.snow)}
        if outlook is :resting(span, _, _) {
          " · {words.worst_sag(sag_of(bridge, span, :heavy), limit_of(bridge))}"
        }
      </p>
    }
    if in_gale(bridge) is some(bearing) { <p class="in-gale">{bearing}</p> }
  </div>
}

// The card at the top of a menu.
view MenuCard(gap: Gap) {
  bridge = bridge_at(gap) else return
  outlook = Outlook.of(bridge, game.season.icefall)

  <div class="facts">
    <Condition bridge={bridge} outlook={outlook}/>
    if can_have_snow(gap) { <p class="snow">{words.snow(bridge.snow)}</p> }
    if in_gale(bridge) is some(bearing) { <p class="in-gale">{bearing}</p> }
    if outlook is :resting(span, _, _) { <Sags span={span} bridge={bridge}/> }
    if game.season.icefall.is_in_gale() {
      <p>{words.held_up_by_gale}</p>
    } else if bridge.is_occupied() {
      <p>{words.held_up_by_porter(bridge)}</p>
    }
  </div>
}

view Condition(bridge: Bridge, outlook: Outlook) {
  <strong>{words.title(bridge.seat.rig, outlook, is_laid(bridge.seat.gap))}</strong>
  <p>{words.outlook(outlook)}</p>
}

// The ladder that's there, or else the one that would be laid.
fn bridge_at(gap: Gap) -> Bridge? {
  game.season.icefall.bridges.get(gap) else pointing.if_laid(gap)
}

fn is_laid(gap: Gap) -> Bool { game.season.icefall.bridges.has(gap) }
fn can_have_snow(gap: Gap) -> Bool { game.climate == :wild and is_laid(gap) }

// What a bridge would bear in a gale, once one is forecast.
fn in_gale(bridge: Bridge) -> Text? {
  if not game.season.icefall.is_gale_forecast() or bridge.loose_since is not none { return none }
  span = try bridge.seat.span(game.glacier, game.tick)
  words.bearing_in_gale(bridge.heaviest_in_gale(span))
}

fn sag_of(bridge: Bridge, span: Span, pack: Pack) -> Int {
  bridge.slack + sag.sag(span, pack, snow: bridge.snow)
}

fn limit_of(bridge: Bridge) -> Int { sag.limit(bridge.seat.rig, game.season.icefall.is_in_gale()) }

view Sags(span: Span, bridge: Bridge) {
  limit = limit_of(bridge)

  <div class="sags">
    for pack in Pack.all {
      millimeters = sag_of(bridge, span, pack)
      <span>{pack.name}</span>
      <span class="gauge">
        <span
          class.over={millimeters > limit}
          style.width="{min(100 * millimeters / limit, 100)}%"
        ></span>
      </span>
      <span class="sag">{words.sag(millimeters)}</span>
    }
  </div>
  <small>{words.sag_limit(limit)}</small>
}

fn jobs_at(gap: Gap) -> List<Job> {
  bridge = game.season.icefall.bridges.get(gap) else return [:lay]
  lifts: List<Job> = match bridge.seat.rig {
    :single => [:reseat, :lash, :salvage]
    :lashed => [:reseat, :salvage]
  }

  if bridge.snow > 0 { [Job.sweep] + lifts } else { lifts }
}

pub view GapMenu(gap: Gap, anchor: floating.Anchor) {
  live ordered = game.season.keeper.order_at(gap)?.job
  live is_collecting = game.season.base_camp.is_collecting(gap)
  live prospect = Prospect.of_asking(gap, game.season)

  // On an upright phone, a menu goes above or below its ladder. The moraine is halfway down the
  // screen, which would cut off the last choices. So that menu rises from the bottom corner.
  live is_cramped = viewport.width < narrowest_beside and game.season.icefall.is_on_moraine(gap)

  <menus.ContextMenu
    anchor={if @is_cramped { :point(0.0, F64(viewport.height)) } else { anchor }}
    placement={beside}
    popup_label="Orders"
    on.close={game.close_overlay()}
  >
    <MenuCard gap={gap}/>
    <hr/>
    for job in jobs_at(gap) {
      if job != @ordered { <JobItem order={Order { gap, job }}/> }
    }
    if @prospect is some(prospect) {
      <CollectItem gap={gap} prospect={prospect} is_again={@is_collecting}/>
    }
    if @ordered is not none or @is_collecting {
      <menus.MenuItem on.click={game.cancel(gap)}>{words.cancel}</menus.MenuItem>
    }
  </menus.ContextMenu>
}

view JobItem(order: Order) {
  live objection = objection_to(order, game.season)

  <menus.MenuItem
    class="job-{order.job.name}"
    disabled={@objection is not none}
    on.click={game.give(order)}
  >
    <span class="job">
      <b>{words.job(order.job)}</b>
      <small>
        if @objection is some(reason) {
          {words.objection(reason)}
        } else {
          {words.outcome(Outlook.after(order, game.season.icefall))}
        }
      </small>
      if @objection is none and order.preview(game.season.icefall) is some(bridge) {
        if in_gale(bridge) is some(bearing) { <small class="in-gale">{bearing}</small> }
      }
    </span>
  </menus.MenuItem>
}

view CollectItem(gap: Gap, prospect: Prospect, is_again: Bool) {
  <menus.MenuItem class="job-collect" on.click={game.have_collected(gap)}>
    <span class="job">
      <b>{words.collect}</b>
      <small>{words.collection(prospect, is_again)}</small>
    </span>
  </menus.MenuItem>
}
