// The one thing that the player most needs to know.
import ../ladders/sag { Pack }
import ./order { Order }
import ./report { Report }
import ./season { Season }
import ./what_if { must_wait_for_base_camp }

// Base camp "brings" ladders that the scout's line is short of, and "takes" one that the line uses.
pub table Advice        | is_urgent: Bool | headline: Str                    | detail: Str {
  begin                 | false           | "Lay a line of ladders"          | "Click the glowing gaps, or any others, to join base camp to the high camp. Your first order starts the season."
  loose                 | true            | "A ladder is loose"              | "Click it to reseat it, lash on a second or salvage it, before the glacier takes it."
  gale                  | true            | "The gale shuts the way"         | "A single ladder may only sag 15 cm in a gale, so some porters have to wait for it to end. Sweeping off any snow may help."
  in_hand               | false           | "The keeper is on it"            | "The porters will set off as soon as there's a way to the top."
  base_camp_brings_last | false           | "The keeper is on it"            | "Base camp is bringing ladders that the line still needs."
  closed                | true            | "There's no way up"              | "The porters are waiting. Bridge the glowing gaps, or find a line of your own."
  salvage               | true            | "There's no way up"              | "Salvage first, since the line needs more ladders than are spare. The flags say which."
  base_camp_brings_some | true            | "There's no way up"              | "Base camp is bringing ladders that the line needs. Order what you can now, and the rest once they're in the store."
  base_camp_takes_line  | true            | "There's no way up"              | "Base camp is bringing in a ladder that the line uses. Cancel that order, or wait for another line."
  mend                  | true            | "There's no way up"              | "The line only needs mending. Reseat or lash each ladder whose flag says to."
  snowed_in             | true            | "There's no way up"              | "The line is under snow. Sweep, reseat or lash each ladder whose flag says to."
  too_few               | true            | "There's no way up"              | "Too few ladders are left for any line just now. The ice keeps moving, so that may change."
  no_line               | true            | "There's no way up"              | "The ice leaves no line just now. It keeps moving, so that may change."
  breaking              | true            | "The top block is breaking away" | "Bridge the crack that opens above it, or cross to a block that's still part of the shelf."
  slipping              | true            | "A ladder will soon come loose"  | "Click it to see what would save it. One that's nearing the rubble is best salvaged."
  sagging               | true            | "A span sags too far"            | "Heavier porters have to wait. Reseat or lash it if its flag says to, or find a narrower gap."
  snow_laden            | true            | "Snow weighs a ladder down"      | "Heavier porters have to wait. Sweep, reseat or lash each ladder whose flag says to."
  base_camp_takes_span  | true            | "A span sags too far"            | "Heavier porters have to wait. Base camp is bringing in a ladder that the line uses. Cancel that order, or find another gap."
  cut_off               | true            | "Porters are cut off"            | "The route has left them behind, with no way up. Bridge their block to the route to free them."
  spare                 | false           | "The way is open"                | "A ladder lies off the route. Salvage it if it won't be needed there."
  open                  | false           | "The way is open"                | "Point at a ladder to see how long it will last. A gap that glows is worth bridging ahead of time."
}

// The report may be older than the season, whose orders count at once.
pub fn Advice.of(season: Season, report: Report) -> Advice {
  // It never sends the player to a flag that isn't there.
  spec flagged = report.flagged(season.base_camp)
  claim if result == :salvage {
    flagged.any(order => order.job == :salvage and not season.keeper.orders.has(order))
  }

  claim if result is :snowed_in | :snow_laden { flagged.any(order => order.job == :sweep) }
  claim if result == :mend { flagged.any(order => order.job is :reseat | :lash) }

  // It never overlooks a porter who is cut off, or makes one up.
  claim if result.headline == "The way is open" { report.cut_off.is_empty() }
  claim if result == :cut_off { not report.cut_off.is_empty() }

  standings = report.markers.map(marker => marker.standing)
  if season.icefall.tick == 0 { return :begin }
  if standings.any(it => it is :bridged(:loose(_), _)) { return :loose }
  if report.is_shut_by_gale { return :gale }
  if report.open_to.is_empty() { return how_to_open(season, report) }
  if report.coming_break is not none { return :breaking }
  if standings.any(it => it is :bridged(outlook, _) and outlook.countdown() is not none) {
    return :slipping
  }

  if report.open_to.size < Pack.all.size { return how_to_strengthen(season, report) }
  if not report.cut_off.is_empty() { return :cut_off }
  if standings.any(it => it is :bridged(_, false)) { :spare } else { :open }
}

fn how_to_open(season: Season, report: Report) -> Advice {
  match report.suggestion {
    :too_few_ladders => :too_few
    :no_line => :no_line
    :line(_, wanted) => {
      to_give = wanted.filter(order => not is_in_hand(order, season))
      flagged = report.flagged(season.base_camp).filter(order => not is_in_hand(order, season))
      if flagged.any(order => order.job == :salvage) { return :salvage }
      if must_wait_for_base_camp(wanted, season) {
        return if to_give.is_empty() { :base_camp_brings_last } else { :base_camp_brings_some }
      }

      if to_give.is_empty() { return :in_hand }
      if to_give.any(order => order.job == :lay) { return :closed }
      if has_sweep(flagged) { return :snowed_in }

      // If no flag asks for what's left, then it's on ladders that are being collected.
      if has_mend(flagged) { :mend } else { :base_camp_takes_line }
    }
  }
}

fn how_to_strengthen(season: Season, report: Report) -> Advice {
  (wanted, flagged) = (report.suggestion.orders(), report.flagged(season.base_camp))
  if has_sweep(flagged) { return :snow_laden }
  is_replaced = (has_sweep(wanted) or has_mend(wanted)) and not has_mend(flagged)
  if is_replaced { :base_camp_takes_span } else { :sagging }
}

// A ladder that's being collected needs no salvage.
fn is_in_hand(order: Order, season: Season) -> Bool {
  season.keeper.orders.has(order)
    or (order.job == :salvage and season.base_camp.is_collecting(order.gap))
}

fn has_sweep(orders: [Order]) -> Bool { orders.any(order => order.job == :sweep) }
fn has_mend(orders: [Order]) -> Bool { orders.any(order => order.job is :reseat | :lash) }
