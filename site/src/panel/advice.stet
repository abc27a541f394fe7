// The one thing that the player most needs to know.
import ../ladders/sag { Pack }
import ../season/base_camp { BaseCamp }
import ../season/order { Order }
import ../season/report { Report }
import ../season/season { Season }
import ../season/what_if { must_wait_for_base_camp }

pub table Advice | is_urgent: Bool | headline: Str                    | detail: Str {
  begin          | false           | "Lay a line of ladders"          | "Click the glowing gaps, or any others, to join base camp to the high camp. Your first order starts the season."
  loose          | true            | "A ladder is loose"              | "Click it to reseat it, lash on a second or salvage it, before the glacier takes it."
  gale           | true            | "The gale shuts the way"         | "A single ladder may only sag 15 cm in a gale, so some porters have to wait for it to end. Sweeping off any snow may help."
  in_hand        | false           | "The keeper is on it"            | "The porters will set off as soon as there's a way to the top."
  nearly_in_hand | false           | "The keeper is on it"            | "Base camp is bringing ladders that the line still needs."
  closed         | true            | "There's no way up"              | "The porters are waiting. Bridge the glowing gaps, or find a line of your own."
  salvage        | true            | "There's no way up"              | "Salvage first, since the line needs more ladders than are spare. The flags say which."
  short          | true            | "There's no way up"              | "Base camp is bringing ladders that the line needs. Order what you can now, and the rest once they're in the store."
  recalled       | true            | "There's no way up"              | "Base camp is bringing in a ladder that the line uses. Cancel that order, or wait for another line."
  mend           | true            | "There's no way up"              | "The line only needs mending. Reseat or lash each ladder whose flag says to."
  snowed_in      | true            | "There's no way up"              | "The line is under snow. Sweep, reseat or lash each ladder whose flag says to."
  too_few        | true            | "There's no way up"              | "Too few ladders are left for any line just now. The ice keeps moving, so that may change."
  no_line        | true            | "There's no way up"              | "The ice leaves no line just now. It keeps moving, so that may change."
  breaking       | true            | "The top block is breaking away" | "Bridge the crack that opens above it, or cross to a block that's still part of the shelf."
  slipping       | true            | "A ladder will soon come loose"  | "Click it to see what would save it. One that's nearing the rubble is best salvaged."
  sagging        | true            | "A span sags too far"            | "Heavier porters have to wait. Reseat or lash it if its flag says to, or find a narrower gap."
  snow_laden     | true            | "Snow weighs a ladder down"      | "Heavier porters have to wait. Sweep, reseat or lash each ladder whose flag says to."
  weak_recalled  | true            | "A span sags too far"            | "Heavier porters have to wait. Base camp is bringing in a ladder that the line uses. Cancel that order, or find another gap."
  cut_off        | true            | "Porters are cut off"            | "The route has left them behind, with no way up. Bridge their block to the route to free them."
  spare          | false           | "The way is open"                | "A ladder lies off the route. Salvage it if it won't be needed there."
  open           | false           | "The way is open"                | "Point at a ladder to see how long it will last. A gap that glows is worth bridging ahead of time."
}

// The report may be older than the season, whose orders count at once.
pub fn Advice.of(season: Season, report: Report) -> Advice {
  // It never sends the player to a flag that isn't there.
  spec flagged = report.flagged(season.base_camp)
  claim if result == :salvage {
    flagged.any(order => order.job == :salvage and not season.keeper.orders.has(order))
  }

  claim if result is :snowed_in | :snow_laden { flagged.any(order => order.job == :sweep) }
  claim if result == :mend { flagged.any(order => order.job is :reseat | :lash) }

  advise(
    report,
    season.pending_orders(),
    season.icefall.tick > 0,
    base_camp: season.base_camp,
    is_short: must_wait_for_base_camp(report.suggestion.orders(), season),
  )
}

// `is_short` says whether the scout's line has to wait for ladders that are being collected.
pub fn advise(
  report: Report,
  orders: [Order],
  has_begun: Bool,
  base_camp: BaseCamp = BaseCamp(),
  is_short: Bool = false,
) -> Advice {
  claim if result.headline == "The way is open" { report.cut_off.is_empty() }
  claim if result == :cut_off { not report.cut_off.is_empty() }

  standings = report.markers.map(marker => marker.standing)
  if not has_begun { return :begin }
  if standings.any(it => it is :bridged(:loose(_), _)) { return :loose }
  if report.is_shut_by_gale { return :gale }
  if report.open_to.is_empty() { return how_to_open(report, orders, base_camp, is_short) }
  if report.coming_break is not none { return :breaking }
  if standings.any(it => it is :bridged(outlook, _) and outlook.countdown() is not none) {
    return :slipping
  }

  if report.open_to.size < Pack.all.size { return how_to_strengthen(report, base_camp) }
  if not report.cut_off.is_empty() { return :cut_off }
  if standings.any(it => it is :bridged(_, false)) { :spare } else { :open }
}

fn how_to_open(report: Report, orders: [Order], base_camp: BaseCamp, is_short: Bool) -> Advice {
  match report.suggestion {
    :too_few_ladders => :too_few
    :no_line => :no_line
    :line(_, wanted) => {
      to_give = wanted.filter(order => not orders.has(order))
      if to_give.is_empty() {
        return if is_short { :nearly_in_hand } else { :in_hand }
      }

      flagged = report.flagged(base_camp).filter(order => not orders.has(order))
      if flagged.any(order => order.job == :salvage) { return :salvage }
      if is_short { return :short }
      if to_give.any(order => order.job == :lay) { return :closed }
      if has_sweep(flagged) { return :snowed_in }

      // If no flag asks for what's left, then it's on ladders that are being collected.
      if has_mend(flagged) { :mend } else { :recalled }
    }
  }
}

fn how_to_strengthen(report: Report, base_camp: BaseCamp) -> Advice {
  (wanted, flagged) = (report.suggestion.orders(), report.flagged(base_camp))
  if has_sweep(flagged) { return :snow_laden }
  is_replaced = (has_sweep(wanted) or has_mend(wanted)) and not has_mend(flagged)
  if is_replaced { :weak_recalled } else { :sagging }
}

fn has_sweep(orders: [Order]) -> Bool { orders.any(order => order.job == :sweep) }
fn has_mend(orders: [Order]) -> Bool { orders.any(order => order.job is :reseat | :lash) }
