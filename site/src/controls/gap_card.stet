// What's known about one gap, and the orders that can be given there.
import viewport
import widgets/floating
import widgets/menus
import ../game
import ../ladders/bridge { Bridge }
import ../ladders/sag { Pack }
import ../ladders/seat { Span }
import ../ladders/site { Gap }
import ../season/order { Job, Order }
import ../season/outlook { Outlook }
import ../season/prospect { Prospect }
import ../season/what_if { objection_to }
import ../words
import ./pointing

const beside = floating.Placement { side: :right, align: :center, gap: 10 }

// The pixels that a window needs, to have room for a menu on one side of any ladder.
const narrowest_beside = 660

pub view GapFacts(gap: Gap, is_brief: Bool = false) {
  is_laid = game.season.icefall.bridges.has(gap)
  bridge = game.season.icefall.bridges.get(gap) else pointing.if_laid(gap) else return

  <div class="facts" class.brief={is_brief}>
    match Outlook.of(bridge, game.season.icefall) {
      :loose(hours) => {
        <strong>"{words.rig(bridge.seat.rig)}, loose"</strong>
        <p>"Lost in {words.hours(hours)}"</p>
        if game.climate == :wild { <p class="snow">{words.snow(bridge.snow)}</p> }
      }
      :resting(span, heaviest, fate) => {
        <strong>
          "{words.rig(bridge.seat.rig)} {if is_laid { "over" } else { "would span" }} {words.meters(span)}"
        </strong>
        <p>"{words.fate(fate)} · {words.bearing(heaviest)}"</p>
        if game.climate == :wild and is_laid {
          <p class="snow">
            {words.snow(bridge.snow)}
            if is_brief {
              " · sags up to {centimeters(sag_of(bridge, span, :heavy))} of {limit_of(bridge) / 10} cm"
            }
          </p>
        }
        if in_gale(bridge) is some(bearing) { <p class="in-gale">{bearing}</p> }
        if not is_brief { <Sags span={span} bridge={bridge}/> }
      }
    }
    if game.season.icefall.is_in_gale() and not is_brief {
      <p>"Only a sweep is done before the gale ends."</p>
    } else if bridge.is_occupied() and not is_brief {
      <p>
        "A porter is on it. The keeper will wait until it's clear{if bridge.snow > 0 { ", except to sweep" } else { "" }}."
      </p>
    }
  </div>
}

// What a bridge would bear in a gale, once one is forecast.
fn in_gale(bridge: Bridge) -> Text? {
  if not game.season.icefall.is_gale_forecast() or bridge.loose_since is not none { return none }
  span = try bridge.seat.span(game.glacier, game.tick)
  "In a gale: {words.bearing(bridge.heaviest_in_gale(span))}"
}

fn sag_of(bridge: Bridge, span: Span, pack: Pack) -> Int {
  bridge.slack + sag.sag(span, pack, snow: bridge.snow)
}

fn limit_of(bridge: Bridge) -> Int { sag.limit(bridge.seat.rig, game.season.icefall.is_in_gale()) }

// Rounding up keeps a sag that's past the limit from seeming to be within it.
fn centimeters(millimeters: Int) -> Int { millimeters.ceil_div(10) }

view Sags(span: Span, bridge: Bridge) {
  limit = limit_of(bridge)

  <div class="sags">
    for pack in Pack.all {
      millimeters = sag_of(bridge, span, pack)
      <span>{pack.name}</span>
      <span class="gauge">
        <span
          class.over={millimeters > limit}
          style.width="{min(100 * millimeters / limit, 100)}%"
        ></span>
      </span>
      <span class="sag">"{centimeters(millimeters)} cm"</span>
    }
  </div>
  <small>"Sag under each pack. The limit is {limit / 10} cm."</small>
}

fn jobs_at(gap: Gap) -> List<Job> {
  bridge = game.season.icefall.bridges.get(gap) else return [:lay]
  lifts: List<Job> = match bridge.seat.rig {
    :single => [:reseat, :lash, :salvage]
    :lashed => [:reseat, :salvage]
  }

  if bridge.snow > 0 { [Job.sweep] + lifts } else { lifts }
}

pub view GapMenu(gap: Gap, anchor: floating.Anchor) {
  live ordered = game.season.keeper.order_at(gap)?.job
  live is_collecting = game.season.base_camp.is_collecting(gap)
  live prospect = Prospect.of_asking(gap, game.season)

  // On an upright phone, a menu goes above or below its ladder. The moraine is halfway down the
  // screen, which would cut off the last choices. So that menu rises from the bottom corner.
  live is_cramped = viewport.width < narrowest_beside and game.season.icefall.is_on_moraine(gap)

  <menus.ContextMenu
    anchor={if @is_cramped { :point(0.0, F64(viewport.height)) } else { anchor }}
    placement={beside}
    popup_label="Orders"
    on.close={game.close_overlay()}
  >
    <GapFacts gap={gap}/>
    <hr/>
    for job in jobs_at(gap) {
      if job != @ordered { <JobItem order={Order { gap, job }}/> }
    }
    if @prospect is some(prospect) {
      <CollectItem gap={gap} prospect={prospect} is_again={@is_collecting}/>
    }
    if @ordered is not none or @is_collecting {
      <menus.MenuItem on.click={game.cancel(gap)}>"Cancel the order"</menus.MenuItem>
    }
  </menus.ContextMenu>
}

view JobItem(order: Order) {
  live objection = objection_to(order, game.season)

  <menus.MenuItem
    class="job-{order.job.name}"
    disabled={@objection is not none}
    on.click={game.give(order)}
  >
    <span class="job">
      <b>{words.job(order.job)}</b>
      <small>
        if @objection is some(reason) {
          {words.objection(reason)}
        } else if Outlook.after(order, game.season.icefall) is some(:resting(_, heaviest, fate)) {
          "{words.fate(fate)} · {words.bearing(heaviest)}"
        } else if order.job == :sweep {
          "It would still be loose"
        } else {
          "Take it up, to use somewhere else"
        }
      </small>
      if @objection is none and order.preview(game.season.icefall) is some(bridge) {
        if in_gale(bridge) is some(bearing) { <small class="in-gale">{bearing}</small> }
      }
    </span>
  </menus.MenuItem>
}

view CollectItem(gap: Gap, prospect: Prospect, is_again: Bool) {
  <menus.MenuItem class="job-collect" on.click={game.have_collected(gap)}>
    <span class="job">
      <b>"Have it collected"</b>
      <small>{words.collection(prospect, is_again)}</small>
    </span>
  </menus.MenuItem>
}
