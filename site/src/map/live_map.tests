// These tests measure the drawing, and compare it with what the page says.
import test_tabs { BrowserTab, css, wait }
import ../ice/outline { Outline }
import ../ice/point { Point, Pose }
import ../page_steps { first_marker, lay_suggested, open_game, wait_for_keeper, wait_until }

with test_tabs

fn attribute(tab: BrowserTab, selector: Str, name: Str) -> Text {
  tab.attribute(css(selector), name) else panic("the element lacks that attribute")
}

fn number(text: Str) -> F64 { text.to_float() else panic("that isn't a number") }

fn points_in(text: Str) -> List<Point> {
  text.split(' ').list().map(pair => {
    parts = pair.split(',').list()
    Point(number(parts[0]), number(parts[1]))
  })
}

// Reads a transform such as "translate(1,2) rotate(30)", in which the rotation is optional.
fn pose_of(tab: BrowserTab, selector: Str) -> Pose {
  bare = attribute(tab, selector, "transform").replace("translate(", "").replace(")", "")
  (center, degrees) = bare.cut_text(" rotate(")
  Pose { center: points_in(center)[0], angle: number(degrees else "0").to_radians() }
}

// A selector for each element of a class, all of which are side by side.
fn each_of(tab: BrowserTab, kind: Str) -> List<Text> {
  List.filled_by(
    tab.count(css(".{kind}")),
    index => ":not(.{kind})" + " + .{kind}".repeat(index + 1),
  )
}

fn drawn_blocks(tab: BrowserTab) -> List<Outline> {
  each_of(tab, "block").map(block => {
    Outline { corners: points_in(attribute(tab, "{block} > .snow", "points")) }.placed(
      pose_of(tab, block)
    )
  })
}

// A thousand points along the middle of a ladder, whose path begins with its two rails.
fn drawn_ladder(tab: BrowserTab, selector: Str) -> List<Point> {
  path = attribute(tab, "{selector} > .metal", "d")
  rails = path.split('M').list()[1..3].map(rail => points_in(rail))
  last = rails[0].size - 1
  (foot, head) = (rails[0][0].mix(rails[1][0], 0.5), rails[0][last].mix(rails[1][last], 0.5))
  List.filled_by(1000, index => foot.mix(head, F64(index) / 999.0))
}

fn is_on(blocks: [Outline], point: Point) -> Bool { blocks.any(block => block.contains(point)) }

test "a ladder's card gives the span that's drawn, and the sag that follows from it" {
  set_time_limit(2m)
  tab = open_game()
  tab.click(first_marker(tab, "suggested"))
  wait_for_keeper(tab)
  wait(10s)
  tab.click(css(".bridged"))

  (blocks, ladder) = (drawn_blocks(tab), drawn_ladder(tab, ".ladder"))
  expect ladder[0].distance_to(ladder[999]).is_near(4.0, 0.02)
  expect is_on(blocks, ladder[0]) and is_on(blocks, ladder[999])
  meters = 4.0 * F64(ladder.count(point => not is_on(blocks, point))) / 1000.0
  expect tab.texts(css(".facts strong")) == ["One ladder over {meters.to_fixed(1)} m"]
  millimeters = [70.0, 95.0, 120.0].map(kilograms => (kilograms * meters * meters / 8.0).floor())
  expect tab.texts(css(".sag")) == millimeters.map(sag => "{(sag / 10.0).ceil()} cm")
}

test "the porters and their trail are drawn on ice or on ladders, and never over a crevasse" {
  set_time_limit(2m)
  tab = open_game()
  lay_suggested(tab)
  wait(14s)
  tab.click("Pause")

  blocks = drawn_blocks(tab)
  rungs = each_of(tab, "ladder").flat_map(ladder => drawn_ladder(tab, ladder))
  porters = each_of(tab, "porter").map(porter => pose_of(tab, porter).center)
  way = points_in(attribute(tab, ".way", "points"))
  trail =
    List.filled_by((way.size - 1) * 10, i => way[i / 10].mix(way[i / 10 + 1], F64(i % 10) / 10.0))
  expect porters.count(porter => porter.y < 50.0) >= 5
  for point in (porters + trail).filter(point => 8.0 < point.y < 50.0) {
    expect is_on(blocks, point) or rungs.any(rung => rung.distance_to(point) < 0.5)
  }
}

test "the idle keeper stands beside the porters who are stranded on the same block" {
  set_time_limit(5m)
  tab = open_game()
  lay_suggested(tab)
  tab.click("Fast")
  wait_until(50, tab)
  tab.click("Pause")
  wait(1s)
  resting_place = pose_of(tab, ".keeper").center
  porters = each_of(tab, "porter").map(porter => pose_of(tab, porter).center)
  expect porters.any(porter => porter.distance_to(resting_place) < 1.4)
  keeper = tab.bounding_box(css(".keeper .parka"))
  expect not tab.bounding_boxes(css(".porter.waiting")).any(porter => porter.overlaps(keeper))
}
