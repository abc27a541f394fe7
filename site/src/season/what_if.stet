// Whether there would be ladders enough for orders that the player hasn't given yet.
import ../ladders/icefall { Icefall, Refusal }
import ./order { Order }
import ./prospect { Prospect }
import ./season { Season }

// Either the order would be refused, or it only has to wait for ladders that base camp is bringing.
pub type Objection = refused(Refusal) | not_yet_collected

// Why an order isn't worth giving, as the ice is now and counting the orders that are ahead of it.
pub fn objection_to(order: Order, season: Season) -> Objection? {
  needed = order.ladders_needed(season.icefall) catch reason { return :refused(reason) }
  spare = spare_for([order], season)
  if needed <= max(spare, 0) { return none }

  // The order would replace any collection at its own gap, and the glacier may take others first.
  coming = season.base_camp.asked_at.keys()
    .filter(gap => gap != order.gap and Prospect.of(gap, season).is_stored())
    .sum(gap => season.icefall.bridges[gap].ladders())
  if needed <= spare + coming { :not_yet_collected } else { :refused(:none_in_hand) }
}

// Whether some ladder is being collected, and too few are spare for these orders and the keeper's.
pub fn must_wait_for_base_camp(wanted: [Order], season: Season) -> Bool {
  if season.base_camp.asked_at.is_empty() { return false }
  for_keeper = wanted.filter(order => not season.base_camp.is_collecting(order.gap))
  ladders_taken_by(for_keeper, season.icefall) > spare_for(wanted, season)
}

// The ladders that the keeper's orders leave for these, which would replace any at their gaps. It's
// negative if those orders take more than are spare.
fn spare_for(wanted: [Order], season: Season) -> Int {
  remaining = season.keeper.orders.filter(order => wanted.all(it => it.gap != order.gap))
  season.icefall.carried + season.icefall.stored - ladders_taken_by(remaining, season.icefall)
}

// An order that the ice has since ruled out will be dropped, and take no ladders.
fn ladders_taken_by(orders: [Order], icefall: Icefall) -> Int {
  kept = orders.filter(order => not order.is_wasteful(icefall))
  kept.sum(order => order.ladders_needed(icefall) catch _ { 0 })
}
