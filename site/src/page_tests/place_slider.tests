// The Place slider, whose arrow keys take a piece past its neighbors.
import test_tabs { BrowserTab }
import ../design { Design, Kind, Nozzle }
import ../portfolio
import ../wheel { Tile }
import ./helpers { add_basins, open_page, open_saved, put_at, readings, select }

with test_tabs

// The selected piece's place after each press.
fn places_after(tab: BrowserTab, key: Str, presses: Size) -> List<Text> {
  var places = List<Text>()
  for _ in 0..presses {
    tab.press_in("Place", key)
    places.push(readings(tab)[0])
  }

  places
}

test "the arrow keys take a nozzle past its neighbor, which stays where it is" {
  (against_spin, with_spin) = each(("right", "left"), ("up", "down"))
  tab = open_page()
  tab.press("s")
  expect places_after(tab, against_spin, 5) == ["33°", "30°", "27°", "15°", "12°"]
  expect places_after(tab, with_spin, 2) == ["15°", "27°"] and tab.value("Place") == "-9"
  select(tab, "Nozzle 7")
  expect readings(tab)[0] == "21°"
}

test "the arrow keys cross 180° in both directions" {
  tab = open_page()
  tab.type("Commission", "3. Two homes")
  put_at(tab, 174)
  expect places_after(tab, "left", 4) == ["177°", "180°", "183°", "186°"]
  expect places_after(tab, "right", 4) == ["183°", "180°", "177°", "174°"]
}

test "one press takes a basin past two others, and one brings it back" {
  tab = open_page()
  tab.type("Commission", "5. Tired thrusters")
  add_basins(tab, [0, 21, 42])
  select(tab, "Basin 1")
  expect readings(tab)[0] == "0°"
  expect places_after(tab, "left", 1) == ["63°"]
  expect places_after(tab, "right", 1) == ["0°"]
}

test "a press that passes a basin at 180° can be undone, and that is saved" {
  tab = open_page()
  tab.type("Commission", "3. Two homes")
  add_basins(tab, [159, 180])
  select(tab, "Basin 1")
  expect places_after(tab, "left", 1) == ["201°"]
  tab.click("Undo")
  expect readings(tab)[0] == "159°"
  tab.reload()
  select(tab, "Basin 1")
  expect readings(tab)[0] == "159°"
  tab.press("s")
  expect readings(tab)[0] == "180°"
}

test "a pointer on the slider still leaves a piece where it is, if there's no room" {
  set_time_limit(2m)
  tab = open_page()
  tab.press("s")
  slider = tab.bounding_box("Place")
  for (setting, place) in [(-7.0, "36°"), (0.0, "0°")] {
    tab.point_at("Place", slider.width * (0.5 + setting / 127.0), slider.height / 2.0)
    tab.pointer_down()
    tab.pointer_up()
    expect readings(tab)[0] == place
  }
}

// ## From anywhere

type Arrow = left | right | up | down

// The neighbors are this many tiles round from the piece, so that they often crowd it.
type Offset = Int where -60 <= it < 60
type Offsets = List<Offset> where it.size <= 5

fn design_with(kind: Kind, tiles: List<Tile>) -> Design {
  match kind {
    :nozzle => Design { nozzles: tiles.map(tile => Nozzle { tile }) }
    :basin => Design { basins: tiles }
  }
}

fn saved_house(tab: BrowserTab) -> Design? {
  saved = try portfolio.from_text(try tab.stored(:local, "portfolio"))
  saved.designs.get("Open house")
}

// Presses the arrow until the piece has been `reach` tiles round, and then undoes the last three.
// Room is worked out afresh here, so that this shares no mistake with the page.
fn expect_to_visit_all_room(kind: Kind, start: Tile, others: List<Tile>, arrow: Arrow, reach: Int) {
  tab = open_saved("Open house", design_with(kind, [start] + others))
  tab.press("s")

  (way, gap) = (if arrow is :left | :down { 1 } else { -1 }, if kind == :basin { 7 } else { 2 })
  var visited: List<Tile> = [start]
  for step in 1..=120 {
    tile = wheel.wrap(start + way * step)
    if others.any(other => not gap <= (tile - other).floor_mod(120) <= 120 - gap) { continue }
    expect places_after(tab, arrow.name, 1) == ["{tile * 3}°"]
    expect saved_house(tab) == design_with(kind, [tile] + others)
    visited.push(tile)
    if step >= reach and visited.size > 3 { break }
  }

  for tile in reverse visited[visited.size - 4..visited.size - 1] {
    tab.click("Undo")
    expect saved_house(tab) == design_with(kind, [tile] + others)
  }
}

test "from anywhere, an arrow key goes by every place that has room and no other" (
  kind: Kind,
  start: Tile,
  offsets: Offsets,
  arrow: Arrow,
) {
  set_time_limit(5m)
  others = offsets.map(offset => wheel.wrap(start + offset))
  expect_to_visit_all_room(kind, start, others, arrow, 8)
}

test "each arrow key goes once round the wheel, however crowded it is" {
  set_time_limit(5m)
  kind = each(Kind.nozzle, Kind.basin)
  others: List<Tile> = match kind {
    :nozzle => [0, 2, 5, 9, 32, 57, 59, 61, 90, 94, 118]
    :basin => [0, 14, 53, 60, 73]
  }

  expect_to_visit_all_room(kind, 30, others, each(Arrow.left, :right, :up, :down), 120)
}
