import ../ice/point { Point }
import ../ladders/sag { Pack }
import ../words
import ./season_fixtures { on_the_route, pair }

// What the flag of this ladder would say, in a season whose way is open and needs no work.
fn said(outlook: Outlook, is_used: Bool = true, is_collected: Bool = false) -> Text? {
  var season = on_the_route()
  if is_collected { season.have_collected(pair) }
  marker = Marker { gap: pair, at: Point {}, standing: :bridged(outlook, is_used) }
  words.flag(try Flag.of(marker, Report.of(season), season.base_camp))
}

const sound = Outlook.resting(200, Pack.heavy, :lasts)
const sagging = Outlook.resting(500, Pack.medium, :lasts)

test "a flag gives only its most urgent warning" {
  expect said(sound) is none
  expect said(sound, is_used: false) == "off route"
  expect said(sagging, is_used: false) == "sagging"
  expect said(:resting(500, Pack.medium, :slips(11)), is_used: false) == "loose in 11 h"
  expect said(:loose(0), is_used: false) == "lost in <1 h"
}

test "a collection is flagged beside any warning" {
  expect said(sound, is_collected: true) == "being collected"
  expect said(sound, is_used: false, is_collected: true) == "off route · being collected"
  expect said(sagging, is_collected: true) == "sagging · being collected"
}
