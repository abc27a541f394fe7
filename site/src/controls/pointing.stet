// Which gap the player is looking at.
import ../game
import ../ladders/bridge { Bridge }
import ../ladders/site { Gap }
import ../season/order { Order }

var last_entered: Gap? = none

// A marker can vanish from under the pointer, which then never leaves it.
pub live hovered = game.report.markers.first_where(marker => marker.gap == @last_entered)?.gap

// The ladders that have been ordered, and the one that a click would order.
pub live planned = game.report.markers
  .filter(marker => marker.gap == @hovered or game.season.keeper.order_at(marker.gap)?.job == :lay)
  .filter_map(marker => if_laid(marker.gap))

pub fn enter(gap: Gap) { @last_entered = gap }
pub fn leave() { @last_entered = none }

pub fn if_laid(gap: Gap) -> Bridge? { Order { gap, job: :lay }.preview(game.season.icefall) }
