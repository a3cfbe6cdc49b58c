// Fingers on the wheel: what they take, and what they only zoom.
import test_tabs { BrowserTab, becomes_true, css, wait }
import ./helpers {
  Pixel, drag, earn_first_seal, has_piece_at, land, one_seal, open_page, open_phone, pixel_above,
  readings, select, slide, work_of,
}

with test_tabs

fn drag_finger(tab: BrowserTab, from: Pixel, to: Pixel) {
  land(tab, from)
  slide(tab, to)
  tab.finger_up()
}

// Where the first puzzle's nozzle and basin are.
fn both_places(tab: BrowserTab) -> List<Text> {
  var places = List<Text>()
  for piece in ["Nozzle 1", "Basin 1"] {
    select(tab, piece)
    places.push(readings(tab)[0])
  }

  places
}

test "on a phone, the first puzzle's basin is dragged by its dot, and its nozzle by its joint" {
  set_time_limit(2m)
  tab = open_phone()
  tab.type("Commission", "2. Wide of the mark")
  drag_finger(tab, (278.0, 339.0), (119.0, 343.0))
  expect both_places(tab) == ["330°", "27°"]
  expect becomes_true(15s, () => tab.is_visible("This design has passed."))

  tab.click("Undo")
  drag_finger(tab, (272.0, 328.0), (195.0, 349.0))
  expect both_places(tab) == ["0°", "330°"]
}

test "the dot takes that basin on a smaller screen and a larger one, and in a low window" {
  set_time_limit(2m)
  (width, height, is_finger) = each((320, 640, true), (820, 1180, true), (1280, 560, false))
  tab = if is_finger { open_phone() } else { open_page() }
  tab.resize(width, height)
  tab.type("Commission", "2. Wide of the mark")
  if is_finger {
    drag_finger(tab, pixel_above(tab, 110.0, -0.25), pixel_above(tab, 9.0, -0.25))
  } else {
    drag(tab, (110.0, -0.25), (9.0, -0.25))
  }

  expect both_places(tab) == ["330°", "27°"]
}

test "on a phone, a slow nozzle is moved by its joint, and aimed by its handle" {
  set_time_limit(2m)
  tab = open_phone()
  tab.type("Commission", "3. Two homes")
  tab.type("Speed", "20")
  drag_finger(tab, pixel_above(tab, 110.0, 0.55), pixel_above(tab, 0.0, 0.55))
  expect readings(tab) == ["0°", "straight up", "2.0 m/s", "50% full"]
  drag_finger(tab, pixel_above(tab, 0.0, 1.65), pixel_above(tab, 0.0, 3.65))
  expect readings(tab) == ["0°", "straight up", "10.0 m/s", "50% full"]
}

// ## Drags and pinches

// These three of the house fountain's basins are only all in their places if the whole wheel is.
fn has_zoomed(tab: BrowserTab) -> Bool {
  not [20.0, 60.0, 100.0].all(tile => has_piece_at(tab, tile, -0.25))
}

test "a pinch with a finger on a basin zooms, and keeps the design and its seal" {
  set_time_limit(2m)
  (is_basin_first, slip) = each((true, 0.0), (false, 0.0), (true, 6.0))
  tab = open_phone()
  earn_first_seal(tab)
  if not is_basin_first { land(tab, (235.0, 315.0), finger: 2) }
  land(tab, (195.0, 355.0))
  if slip > 0.0 { slide(tab, (195.0 - slip, 355.0)) }
  if is_basin_first { land(tab, (235.0, 315.0), finger: 2) }
  slide(tab, (155.0, 355.0))
  slide(tab, (275.0, 275.0), finger: 2)
  for finger in 1..=2 { tab.finger_up(finger: finger) }
  expect has_zoomed(tab) and tab.is_disabled("Undo") and tab.is_visible(one_seal)
  select(tab, "Basin 1")
  expect readings(tab)[0] == "0°"
}

test "once a finger has begun to drag, a second one is ignored" {
  set_time_limit(2m)
  tab = open_phone()
  earn_first_seal(tab)
  land(tab, (195.0, 355.0))
  slide(tab, pixel_above(tab, 5.0, 0.15))
  expect readings(tab)[0] == "15°"
  land(tab, (235.0, 315.0), finger: 2)
  slide(tab, (275.0, 275.0), finger: 2)
  slide(tab, pixel_above(tab, 7.0, 0.15))
  for finger in 1..=2 { tab.finger_up(finger: finger) }
  expect readings(tab)[0] == "21°" and not has_zoomed(tab)
  tab.click("Undo")
  expect readings(tab)[0] == "0°" and tab.is_disabled("Undo")
}

test "a finger that strays 7 pixels only selects a piece, and one that strays 8 drags it" {
  set_time_limit(2m)
  (stray, place) = each((7.0, "0°"), (8.0, "3°"))
  tab = open_phone()
  drag_finger(tab, (195.0, 355.0), (195.0 - stray, 355.0))
  expect tab.is_visible("Basin 1") and readings(tab)[0] == place
  expect tab.is_disabled("Undo") == (place == "0°")
}

test "from outside, the wheel waits under a resting finger, and turns on if that pinches" {
  set_time_limit(2m)
  tab = open_phone()
  tab.type("Commission", "2. Wide of the mark")
  tab.press_in(css("canvas"), "o")
  land(tab, (278.0, 339.0))
  wait(2s)
  if each(true, false) {
    slide(tab, (119.0, 343.0))
    expect tab.is_visible("Basin 1") and readings(tab)[0] == "27°"
    expect tab.attribute("Floor", "aria-pressed") == "true"
  } else {
    land(tab, (235.0, 315.0), finger: 2)
    for finger in 1..=2 { tab.finger_up(finger: finger) }
    expect tab.attribute("Outside", "aria-pressed") == "true" and has_piece_at(tab, 110.0, -0.25)
    wait(2s)
    expect not has_piece_at(tab, 110.0, -0.25)
  }
}

test "a finger that rests on a piece which is then removed takes nothing" {
  set_time_limit(2m)
  tab = open_phone()
  select(tab, "Basin 6")
  land(tab, pixel_above(tab, 100.0, -0.25))
  tab.press("backspace")
  before = work_of(tab)
  slide(tab, (195.0, 355.0))
  tab.finger_up()
  expect work_of(tab) == before and tab.texts(css(".spare")) == ["3", "1"]
}

// Where a finger can land in Open house, on a phone, while Nozzle 1 is selected.
table Spot | x: F64 | y: F64 {
  dot      | 195.0  | 362.0
  joint    | 105.0  | 319.0
  handle   | 160.0  | 317.0
  air      | 150.0  | 250.0
  panel    | 200.0  | 440.0
}

type Ending = first_lifts | second_lifts | interrupted

// Each is just under 8 pixels.
const wobbles: List<Pixel> = [(-7.9, 0.0), (5.5, 5.5), (0.0, -7.9), (7.9, 0.0)]

fn pinch(tab: BrowserTab, first: Spot, second: Spot, wobble: Pixel, ending: Ending) {
  tab.finger_down(css(".embassy"), first.x, first.y)
  slide(tab, (first.x + wobble.0, first.y + wobble.1))
  tab.finger_down(css(".embassy"), second.x + 1.0, second.y, finger: 2)
  slide(tab, (20.0, first.y))
  slide(tab, (370.0, second.y), finger: 2)
  if ending == :interrupted { return tab.cancel_touch() }
  (lifted, left) = if ending == :first_lifts { (1, 2) } else { (2, 1) }
  tab.finger_up(finger: lifted)
  slide(tab, (100.0, 300.0), finger: left)
  tab.finger_up(finger: left)
}

test "wherever two fingers land and however they leave, their pinch changes only the view" {
  set_time_limit(3m)
  first = Spot.all[each(0..Spot.all.size)]
  tab = open_phone()
  for key in ["p", "s", "o"] { tab.press(key) }
  before = work_of(tab)
  for second in Spot.all {
    turn = Int(first) + Int(second)
    always(
      () => work_of(tab) == before,
      () => pinch(tab, first, second, wobbles[turn % wobbles.size], Ending.all[turn % 3]),
    )

    if first != :panel and second != :panel { expect has_zoomed(tab) }
    tab.press_in(css("canvas"), "0")
  }
}
