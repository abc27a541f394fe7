// What's known about one gap, and the orders that can be given there.
import widgets/floating
import widgets/menus
import ../game
import ../ladders/bridge { Bridge }
import ../ladders/sag { Pack }
import ../ladders/seat { Span }
import ../ladders/site { Gap }
import ../season/order { Job, Order }
import ../season/outlook { Outlook }
import ../words
import ./pointing

const beside = floating.Placement { side: :right, align: :center, gap: 10 }

pub view GapFacts(gap: Gap, is_brief: Bool = false) {
  is_laid = game.season.icefall.bridges.has(gap)
  bridge = game.season.icefall.bridges.get(gap) else pointing.if_laid(gap) else return

  <div class="facts" class.brief={is_brief}>
    match Outlook.of(bridge, game.season.icefall) {
      :loose(hours) => {
        <strong>"{words.rig(bridge.seat.rig)}, loose"</strong>
        <p>"Lost in {words.hours(hours)}"</p>
      }
      :resting(span, heaviest, fate) => {
        <strong>
          "{words.rig(bridge.seat.rig)} {if is_laid { "over" } else { "would span" }} {words.meters(span)}"
        </strong>
        <p>"{words.fate(fate)} · {words.bearing(heaviest)}"</p>
        if not is_brief { <Sags span={span} bridge={bridge}/> }
      }
    }
    if bridge.is_occupied() and not is_brief {
      <p>"A porter is on it. The keeper will wait until it's clear."</p>
    }
  </div>
}

view Sags(span: Span, bridge: Bridge) {
  limit = sag.limit(bridge.seat.rig, game.season.icefall.is_in_gale())

  <div class="sags">
    for pack in Pack.all {
      millimeters = bridge.slack + sag.sag(span, pack, snow: bridge.snow)
      <span>{pack.name}</span>
      <span class="gauge">
        <span
          class.over={millimeters > limit}
          style.width="{min(100 * millimeters / limit, 100)}%"
        ></span>
      </span>
      <span class="sag">"{millimeters.ceil_div(10)} cm"</span>
    }
  </div>
  <small>"Sag under each pack. The limit is {limit / 10} cm."</small>
}

fn jobs_at(gap: Gap) -> List<Job> {
  match game.season.icefall.bridges.get(gap)?.seat.rig {
    none => [:lay]
    some(:single) => [:reseat, :lash, :salvage]
    some(:lashed) => [:reseat, :salvage]
  }
}

pub view GapMenu(gap: Gap, anchor: floating.Anchor) {
  live ordered = game.season.keeper.order_at(gap)?.job

  <menus.ContextMenu
    anchor={anchor}
    placement={beside}
    popup_label="Orders"
    on.close={game.close_overlay()}
  >
    <GapFacts gap={gap}/>
    <hr/>
    for job in jobs_at(gap) {
      if job != @ordered { <JobItem order={Order { gap, job }}/> }
    }
    if @ordered is not none {
      <menus.MenuItem on.click={game.cancel(gap)}>"Cancel the order"</menus.MenuItem>
    }
  </menus.ContextMenu>
}

view JobItem(order: Order) {
  live refusal = game.season.refusal(order)

  <menus.MenuItem
    class="job-{order.job.name}"
    disabled={@refusal is not none}
    on.click={game.give(order)}
  >
    <span class="job">
      <b>{words.job(order.job)}</b>
      <small>
        if @refusal is some(reason) {
          {words.refusal(reason)}
        } else if Outlook.after(order, game.season.icefall) is some(:resting(_, heaviest, fate)) {
          "{words.fate(fate)} · {words.bearing(heaviest)}"
        } else {
          "Take it up, to use somewhere else"
        }
      </small>
    </span>
  </menus.MenuItem>
}
