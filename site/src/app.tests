import test_tabs { BrowserTab, becomes_true, css, open_blank_tab, open_tab, wait }
import ./page_tests/helpers {
  Pixel, add_basins, drag, earn_first_seal, has_piece_at, land, ledger, load_page, one_seal,
  open_page, open_phone, outlooks, pixel_above, put_at, readings, rehearsing, select, set_nozzle,
  slide, start_lapping, verdict, wet_warning, work_of,
}

with test_tabs

test "a browser with no GPU is told so" {
  expect open_tab("/").is_visible("This page needs WebGPU.")
}

// These are on each side of every size at which the layout changes.
const windows: List<(Int, Int)> = [
  (320, 640), (600, 900), (601, 900), (1000, 700), (1001, 700), (1249, 720), (1250, 720),
  (1280, 720), (1280, 801), (2560, 1080),
]

test "no panel covers that notice, in a window of any size" {
  set_time_limit(2m)
  tab = open_page()
  for (width, height) in windows {
    tab.resize(width, height)
    notice = tab.bounding_box(css(".alert"))
    expect 0.0 <= notice.x and notice.x + notice.width <= F64(width)
    for panel in tab.bounding_boxes(css(".panel")) {
      expect panel.x + panel.width <= notice.x
        or notice.x + notice.width <= panel.x
        or notice.y + notice.height <= panel.y
    }
  }
}

// ## Editing

test "the page fits a phone" {
  set_time_limit(2m)
  tab = open_page()
  tab.resize(360, 740)
  tab.type("Commission", "7. State banquet")
  expect not tab.overflows_horizontally(css("html"))
  expect tab.bounding_box(css("canvas")).height == 360.0
}

test "random clicking never breaks the page" {
  set_time_limit(2m)
  tab = open_page()
  tab.run_random_steps(80)
  expect ledger(tab)[5] == 6000
}

// ## Fingers on the wheel

fn drag_finger(tab: BrowserTab, from: Pixel, to: Pixel) {
  land(tab, from)
  slide(tab, to)
  tab.finger_up()
}

// Where the first puzzle's nozzle and basin are.
fn both_places(tab: BrowserTab) -> List<Text> {
  var places = List<Text>()
  for piece in ["Nozzle 1", "Basin 1"] {
    select(tab, piece)
    places.push(readings(tab)[0])
  }

  places
}

test "on a phone, the first puzzle's basin is dragged by its dot, and its nozzle by its joint" {
  set_time_limit(2m)
  tab = open_phone()
  tab.type("Commission", "2. Wide of the mark")
  drag_finger(tab, (278.0, 339.0), (119.0, 343.0))
  expect both_places(tab) == ["330°", "27°"]
  expect becomes_true(15s, () => tab.is_visible("This design has passed."))

  tab.click("Undo")
  drag_finger(tab, (272.0, 328.0), (195.0, 349.0))
  expect both_places(tab) == ["0°", "330°"]
}

test "the dot takes that basin on a smaller screen and a larger one, and in a low window" {
  set_time_limit(2m)
  (width, height, is_finger) = each((320, 640, true), (820, 1180, true), (1280, 560, false))
  tab = if is_finger { open_phone() } else { open_page() }
  tab.resize(width, height)
  tab.type("Commission", "2. Wide of the mark")
  if is_finger {
    drag_finger(tab, pixel_above(tab, 110.0, -0.25), pixel_above(tab, 9.0, -0.25))
  } else {
    drag(tab, (110.0, -0.25), (9.0, -0.25))
  }

  expect both_places(tab) == ["330°", "27°"]
}

test "on a phone, a slow nozzle is moved by its joint, and aimed by its handle" {
  set_time_limit(2m)
  tab = open_phone()
  tab.type("Commission", "3. Two homes")
  tab.type("Speed", "20")
  drag_finger(tab, pixel_above(tab, 110.0, 0.55), pixel_above(tab, 0.0, 0.55))
  expect readings(tab) == ["0°", "straight up", "2.0 m/s", "50% full"]
  drag_finger(tab, pixel_above(tab, 0.0, 1.65), pixel_above(tab, 0.0, 3.65))
  expect readings(tab) == ["0°", "straight up", "10.0 m/s", "50% full"]
}

// These three of the house fountain's basins are only all in their places if the whole wheel is.
fn has_zoomed(tab: BrowserTab) -> Bool {
  not [20.0, 60.0, 100.0].all(tile => has_piece_at(tab, tile, -0.25))
}

test "a pinch with a finger on a basin zooms, and keeps the design and its seal" {
  set_time_limit(2m)
  (is_basin_first, slip) = each((true, 0.0), (false, 0.0), (true, 6.0))
  tab = open_phone()
  earn_first_seal(tab)
  if not is_basin_first { land(tab, (235.0, 315.0), finger: 2) }
  land(tab, (195.0, 355.0))
  if slip > 0.0 { slide(tab, (195.0 - slip, 355.0)) }
  if is_basin_first { land(tab, (235.0, 315.0), finger: 2) }
  slide(tab, (155.0, 355.0))
  slide(tab, (275.0, 275.0), finger: 2)
  for finger in 1..=2 { tab.finger_up(finger: finger) }
  expect has_zoomed(tab) and tab.is_disabled("Undo") and tab.is_visible(one_seal)
  select(tab, "Basin 1")
  expect readings(tab)[0] == "0°"
}

test "once a finger has begun to drag, a second one is ignored" {
  set_time_limit(2m)
  tab = open_phone()
  earn_first_seal(tab)
  land(tab, (195.0, 355.0))
  slide(tab, pixel_above(tab, 5.0, 0.15))
  expect readings(tab)[0] == "15°"
  land(tab, (235.0, 315.0), finger: 2)
  slide(tab, (275.0, 275.0), finger: 2)
  slide(tab, pixel_above(tab, 7.0, 0.15))
  for finger in 1..=2 { tab.finger_up(finger: finger) }
  expect readings(tab)[0] == "21°" and not has_zoomed(tab)
  tab.click("Undo")
  expect readings(tab)[0] == "0°" and tab.is_disabled("Undo")
}

test "a finger that strays 7 pixels only selects a piece, and one that strays 8 drags it" {
  set_time_limit(2m)
  (stray, place) = each((7.0, "0°"), (8.0, "3°"))
  tab = open_phone()
  drag_finger(tab, (195.0, 355.0), (195.0 - stray, 355.0))
  expect tab.is_visible("Basin 1") and readings(tab)[0] == place
  expect tab.is_disabled("Undo") == (place == "0°")
}

test "from outside, the wheel waits under a resting finger, and turns on if that pinches" {
  set_time_limit(2m)
  tab = open_phone()
  tab.type("Commission", "2. Wide of the mark")
  tab.press_in(css("canvas"), "o")
  land(tab, (278.0, 339.0))
  wait(2s)
  if each(true, false) {
    slide(tab, (119.0, 343.0))
    expect tab.is_visible("Basin 1") and readings(tab)[0] == "27°"
    expect tab.attribute("Floor", "aria-pressed") == "true"
  } else {
    land(tab, (235.0, 315.0), finger: 2)
    for finger in 1..=2 { tab.finger_up(finger: finger) }
    expect tab.attribute("Outside", "aria-pressed") == "true" and has_piece_at(tab, 110.0, -0.25)
    wait(2s)
    expect not has_piece_at(tab, 110.0, -0.25)
  }
}

test "a finger that rests on a piece which is then removed takes nothing" {
  set_time_limit(2m)
  tab = open_phone()
  select(tab, "Basin 6")
  land(tab, pixel_above(tab, 100.0, -0.25))
  tab.press("backspace")
  before = work_of(tab)
  slide(tab, (195.0, 355.0))
  tab.finger_up()
  expect work_of(tab) == before and tab.texts(css(".spare")) == ["3", "1"]
}

// Where a finger can land in Open house, on a phone, while Nozzle 1 is selected.
table Spot | x: F64 | y: F64 {
  dot      | 195.0  | 362.0
  joint    | 105.0  | 319.0
  handle   | 160.0  | 317.0
  air      | 150.0  | 250.0
  panel    | 200.0  | 440.0
}

type Ending = first_lifts | second_lifts | interrupted

// Each is just under 8 pixels.
const wobbles: List<Pixel> = [(-7.9, 0.0), (5.5, 5.5), (0.0, -7.9), (7.9, 0.0)]

fn pinch(tab: BrowserTab, first: Spot, second: Spot, wobble: Pixel, ending: Ending) {
  tab.finger_down(css(".embassy"), first.x, first.y)
  slide(tab, (first.x + wobble.0, first.y + wobble.1))
  tab.finger_down(css(".embassy"), second.x + 1.0, second.y, finger: 2)
  slide(tab, (20.0, first.y))
  slide(tab, (370.0, second.y), finger: 2)
  if ending == :interrupted { return tab.cancel_touch() }
  (lifted, left) = if ending == :first_lifts { (1, 2) } else { (2, 1) }
  tab.finger_up(finger: lifted)
  slide(tab, (100.0, 300.0), finger: left)
  tab.finger_up(finger: left)
}

test "wherever two fingers land and however they leave, their pinch changes only the view" {
  set_time_limit(3m)
  first = Spot.all[each(0..Spot.all.size)]
  tab = open_phone()
  for key in ["p", "s", "o"] { tab.press(key) }
  before = work_of(tab)
  for second in Spot.all {
    turn = Int(first) + Int(second)
    always(
      () => work_of(tab) == before,
      () => pinch(tab, first, second, wobbles[turn % wobbles.size], Ending.all[turn % 3]),
    )

    if first != :panel and second != :panel { expect has_zoomed(tab) }
    tab.press_in(css("canvas"), "0")
  }
}

// ## Fingers on the sliders

const pump = "Pump to the hub"

// Scrolls to a slider, and puts a finger a share of the way along it. Returns where that is.
fn land_on(tab: BrowserTab, slider: Str, share: F64) -> Pixel {
  for control in ["Commission", slider] { tab.focus(control) }
  box = tab.bounding_box(slider)
  tab.finger_down(slider, box.width * share, box.height / 2.0)
  (box.x + box.width * share, box.y + box.height / 2.0)
}

test "a swipe from the pump's track only scrolls, and its knob can still be dragged" {
  set_time_limit(2m)
  tab = open_phone()
  earn_first_seal(tab)
  (x, y) = land_on(tab, pump, 0.85)
  slide(tab, (x, y + 120.0))
  tab.finger_up()
  expect tab.bounding_box(pump).y > y + 60.0
  expect readings(tab) == ["50% full"] and tab.is_disabled("Undo") and tab.is_visible(one_seal)

  knob = land_on(tab, pump, 0.5)
  slide(tab, (knob.0 - 80.0, knob.1))
  expect readings(tab) == ["25% full"]
  tab.finger_up()
  expect tab.is_visible("Seals: 0 of 5. Any change to the design loses them.")
  tab.click("Undo")
  expect readings(tab) == ["50% full"] and tab.is_disabled("Undo")
}

test "a tap on a slider's track sets it, and is one step to undo" {
  set_time_limit(2m)
  tab = open_phone()
  for (share, reading) in [(0.85, "87% full"), (0.5, "50% full")] {
    (x, y) = land_on(tab, pump, share)
    slide(tab, (x, y + 5.0))
    tab.finger_up()
    expect readings(tab) == [reading]
  }

  tab.click("Undo")
  expect readings(tab) == ["87% full"]
}

test "a second finger that touches a slider leaves a drag as one step to undo" {
  set_time_limit(2m)
  tab = open_phone()
  select(tab, "Basin 1")
  tab.focus(pump)
  land(tab, (195.0, 355.0))
  slide(tab, pixel_above(tab, 5.0, 0.15))
  tab.finger_down(pump, 300.0, 12.0, finger: 2)
  tab.finger_up(finger: 2)
  slide(tab, pixel_above(tab, 7.0, 0.15))
  tab.finger_up()
  expect readings(tab) == ["21°", "50% full"]
  tab.click("Undo")
  expect readings(tab) == ["0°", "50% full"] and tab.is_disabled("Undo")
}

// Each path's corners are measured from where the finger lands, toward the page's middle and down.
// Some go aslant, stop short of scrolling, wobble first, or veer off once they're scrolling.
const swipes: List<List<Pixel>> = [
  [(0.0, -80.0)], [(0.0, 80.0)], [(60.0, -70.0)], [(69.0, 70.0)], [(0.0, 10.0)],
  [(10.0, 0.0), (10.0, 80.0)], [(0.0, 40.0), (120.0, 40.0)],
]

// This finds the sliders on the page, so it will try any that's added later.
test "no swipe up or down, and no pinch, changes anything from any place on any slider" {
  set_time_limit(5m)
  (share, inward) = each((0.1, 1.0), (0.52, 1.0), (0.85, -1.0))
  tab = open_phone()
  for key in ["p", "s"] { tab.press(key) }
  sliders = tab.texts(css("label:has([type=range]) > :first-child"))
  expect sliders.size == 4 and tab.count(css("[type=range]")) == 4
  before = work_of(tab)
  for slider in sliders {
    knob = tab.value(slider)
    for path in swipes {
      (x, y) = land_on(tab, slider, share)
      for (across, down) in path { slide(tab, (x + across * inward, y + down)) }
      tab.finger_up()
      expect work_of(tab) == before and tab.value(slider) == knob
    }

    (x, y) = land_on(tab, slider, share)
    tab.finger_down(css("label.slider", showing: slider), 200.0, 4.0, finger: 2)
    slide(tab, (x - 30.0, y))
    slide(tab, (330.0, y - 20.0), finger: 2)
    for finger in 1..=2 { tab.finger_up(finger: finger) }
    expect work_of(tab) == before and tab.value(slider) == knob
  }

  // The keys and the mouse work as ever afterward.
  tab.press_in(pump, "right")
  expect readings(tab)[3] == "51% full"
  tab.point_at(pump, 2.0, 12.0)
  tab.pointer_down()
  expect readings(tab)[3] == "0% full"
}

// ## The mop

test "the row of buttons fits its panel, in a window of any size" {
  set_time_limit(3m)
  tab = open_blank_tab()
  if each(true, false) { tab.add_touch_screen() }
  load_page(tab)
  tab.type("Commission", "2. Wide of the mark")
  buttons = ["Undo", "Redo", "Start again", "Mop", "Pause", "Fast forward"]
  for (width, height) in windows + [(380, 740)] {
    tab.resize(width, height)
    expect not tab.overflows_horizontally(css("html, .workshop, .workshop .toolbar"))
    boxes = buttons.map(button => tab.bounding_box(button))
    expect boxes.all(box => box.y == boxes[0].y and box.width >= 24.0)
    for k in 1..boxes.size { expect boxes[k - 1].x + boxes[k - 1].width <= boxes[k].x }
  }

  put_at(tab, 27)
  for button in buttons { tab.click(button) }
  expect readings(tab) == ["50% full"] and tab.attribute("Fast forward", "aria-pressed") == "true"
}

// ## The picture

fn open_with_gpu() -> BrowserTab {
  tab = open_blank_tab()
  tab.add_gpu()
  tab.resize(480, 900)
  load_page(tab)
  wait(200ms)
  tab
}

type Shade = dark | blue | gold | white | green | red | violet | dull

fn shade_above(tab: BrowserTab, tile: F64, height: F64) -> Shade {
  (x, y) = pixel_above(tab, tile, height)
  color = tab.color_at(css("canvas"), x, y)
  (r, g, b) = (color.r, color.g, color.b)
  if max(r, max(g, b)) < 90 { return :dark }
  if min(r, min(g, b)) > 160 and (r - b).abs() < 40 { return :white }
  if b > r + 40 and g > r { return :blue }
  if g > r + 30 and g > b + 30 { return :green }
  if b > g + 30 and r > g { return :violet }
  if r > g + 60 { return :red }
  if r > b + 40 { :gold } else { :dull }
}

test "the wheel has a floor, water in its rim tank, and jets that curve across it" {
  set_time_limit(5m)
  tab = open_with_gpu()
  expect shade_above(tab, 10.0, -0.06) == :white
  expect shade_above(tab, 12.0, -1.1) == :blue
  expect shade_above(tab, 12.0, -0.75) == :dark

  // The jet from tile 12 passes these two places at Trappist's spin, and not the third.
  expect shade_above(tab, 7.0, 2.4) is :blue | :white
  expect shade_above(tab, 1.4, 4.2) is :blue | :white
  expect shade_above(tab, 7.0, 4.2) == :dark
}

// Lets time pass quickly, by drawing only the last few frames.
fn skip_ahead(tab: BrowserTab, time: Duration) {
  tab.set_gpu_drawing(false)
  wait(time - 200ms)
  tab.set_gpu_drawing(true)
  wait(200ms)
}

// Whether the shade is found at this height, above any tile in the range.
fn is_found(tab: BrowserTab, shade: Shade, from: Int, to: Int, height: F64) -> Bool {
  for tile in from..=to {
    if shade_above(tab, F64(tile), height) == shade { return true }
  }

  false
}

test "from the floor the planet goes round, and from outside the wheel does" {
  set_time_limit(5m)
  tab = open_with_gpu()
  expect is_found(tab, :violet, 76, 80, -3.2)
  skip_ahead(tab, 4s)
  expect not is_found(tab, :violet, 76, 80, -3.2)
  expect is_found(tab, :violet, 46, 50, -3.2)
  expect shade_above(tab, 7.0, 2.4) is :blue | :white
  expect not is_found(tab, :gold, 0, 40, 5.0)

  tab.click("Outside")
  skip_ahead(tab, 4s)
  expect is_found(tab, :violet, 44, 48, -3.2)
  expect shade_above(tab, 7.0, 2.4) is not :blue | :white

  // The gilded drops' trails have left the jets.
  expect is_found(tab, :gold, 0, 119, 5.0)
}

test "the hub is half full, and jets go from brass nozzles to basins" {
  set_time_limit(5m)
  tab = open_with_gpu()
  expect shade_above(tab, 5.0, 9.0) == :blue
  expect shade_above(tab, 5.0, 9.5) == :dark
  expect shade_above(tab, 32.0, 0.1) == :gold
  expect shade_above(tab, 31.0, 0.1) != :gold

  // That nozzle's barrel leans against the spin.
  expect shade_above(tab, 31.6, 0.7) == :gold
  expect shade_above(tab, 32.4, 0.7) != :gold
  expect shade_above(tab, 22.0, -0.3) == :blue
  expect shade_above(tab, 24.5, -0.3) != :blue
}

test "guests stand on their rugs by a lit lantern, and then make way for the next delegation" {
  set_time_limit(5m)
  tab = open_with_gpu()
  expect shade_above(tab, 15.0, 1.95) == :violet
  expect shade_above(tab, 16.0, 0.02) == :violet
  expect shade_above(tab, 107.0, 7.0) == :white
  expect shade_above(tab, 47.0, 6.3) != :white

  skip_ahead(tab, 18s)
  expect shade_above(tab, 15.0, 1.95) != :violet
  expect shade_above(tab, 15.0, 0.85) == :gold
  expect shade_above(tab, 15.3, 1.6) == :dark
  expect shade_above(tab, 107.0, 7.0) != :white
  expect shade_above(tab, 47.0, 6.3) == :white
}

test "guests who are invited during a pause are drawn, by a lantern that no water has lit yet" {
  set_time_limit(5m)
  tab = open_with_gpu()
  tab.click("Pause")
  tab.click("Invite Kepler")
  skip_ahead(tab, 2s)
  expect shade_above(tab, 15.0, 1.95) != :violet
  expect shade_above(tab, 15.0, 0.85) == :gold
  expect shade_above(tab, 47.0, 6.3) != :white
}

test "a puddle shows where a jet misses, and a selected nozzle shows its handle and forecasts" {
  set_time_limit(5m)
  tab = open_with_gpu()
  tab.type("Commission", "2. Wide of the mark")
  skip_ahead(tab, 1s)
  expect shade_above(tab, 12.0, 0.1) == :blue
  expect shade_above(tab, 15.3, 2.9) == :red
  expect shade_above(tab, 103.3, 2.9) != :red

  // This nozzle's water would come down on tile 22.6 at the spin of Mars, whose guests are away.
  tab.type("Commission", "3. Two homes")
  put_at(tab, 30)
  tab.type("Speed", "63")
  skip_ahead(tab, 1s)
  expect shade_above(tab, 10.0, 2.72) == :white
  expect shade_above(tab, 22.6, 0.12) == :red
  expect shade_above(tab, 50.0, -0.36) == :red

  tab.click("Remove")
  skip_ahead(tab, 1s)
  expect shade_above(tab, 10.0, 2.72) != :white
  expect shade_above(tab, 22.6, 0.12) != :red
}

// Each lap of this puddle covers the rug for less than a third of a second.
test "a guest is drawn wet between the laps of a puddle, until the warning ends" {
  set_time_limit(5m)
  tab = open_with_gpu()
  start_lapping(tab, "107")
  tab.set_gpu_drawing(false)
  wait(25s)
  expect becomes_true(3s, () => verdict(tab) != wet_warning)
  expect becomes_true(3s, () => verdict(tab) == wet_warning)
  skip_ahead(tab, 500ms)
  expect shade_above(tab, 15.3, 2.9) == :red and shade_above(tab, 103.3, 2.9) != :red

  skip_ahead(tab, 1.8s)
  expect shade_above(tab, 15.3, 2.9) != :red and verdict(tab) != wet_warning
}

// Whether anything bright is in the air just spinward of where a jet comes down.
fn has_spray_beside(tab: BrowserTab, tile: F64) -> Bool {
  for step in 0..40 {
    (aside, height) = (0.6 + F64(step % 10) * 0.1, 0.15 + F64(step / 10) * 0.06)
    (x, y) = pixel_above(tab, tile + aside, height)
    if tab.color_at(css("canvas"), x, y).g > 130 { return true }
  }

  false
}

test "a caught jet throws up spray, and fireworks fill the wheel when the design passes" {
  set_time_limit(5m)
  tab = open_with_gpu()
  tab.type("Commission", "2. Wide of the mark")
  drag(tab, (112.0, -0.2), (11.0, -0.2))
  skip_ahead(tab, 1s)
  expect not is_found(tab, :green, 30, 90, 5.5)
  expect has_spray_beside(tab, 8.9)

  tab.set_gpu_drawing(false)
  expect becomes_true(15s, () => tab.is_visible("This design has passed."))
  skip_ahead(tab, 1.5s)
  expect is_found(tab, :green, 30, 90, 5.5)
}

test "the picture comes back after the GPU is lost, and the design is as it was" {
  set_time_limit(5m)
  tab = open_with_gpu()
  tab.type("Commission", "2. Wide of the mark")
  tab.lose_gpu(missing_for: 1s)
  skip_ahead(tab, 6s)
  expect shade_above(tab, 112.0, -0.35) == :blue
  expect shade_above(tab, 0.0, 4.6) == :white
}

test "while the spin changes the thrusters burn, the hub fills, and the umbrellas are up" {
  set_time_limit(5m)
  tab = open_with_gpu()
  expect shade_above(tab, 13.0, -1.75) == :dark
  tab.click("Invite Kepler")
  skip_ahead(tab, 1s)

  // To speed the wheel up, the flame has to point against the spin.
  expect shade_above(tab, 13.0, -1.75) is :gold | :red | :white
  expect shade_above(tab, 17.0, -1.75) == :dark

  tab.type("Pump to the hub", "100")
  skip_ahead(tab, 2s)
  expect shade_above(tab, 5.0, 9.5) == :blue
  expect shade_above(tab, 15.3, 1.6) is :gold | :white
}

// ## Bands and crosses

fn lane(row: Int) -> F64 { 0.95 + 0.45 * F64(row) }

// This looks at the tips of its arms, which are clear of the band.
fn has_cross(tab: BrowserTab, shade: Shade, rug: F64, row: Int) -> Bool {
  tips = [(-0.46, -0.17), (-0.46, 0.17), (0.46, -0.17), (0.46, 0.17)]
  tips.all(((aside, up)) => shade_above(tab, rug + aside, lane(row) + up) == shade)
}

fn has_band(tab: BrowserTab, shade: Shade, from: F64, to: F64, row: Int) -> Bool {
  [from, (from + to) / 2.0, to].all(tile => shade_above(tab, tile, lane(row)) == shade)
    and [from - 1.0, to + 1.0].all(tile => shade_above(tab, tile, lane(row)) != shade)
}

test "a band shows while a piece is selected, and goes as soon as the design changes" {
  set_time_limit(5m)
  tab = open_with_gpu()
  tab.click("Pause")
  tab.type("Commission", "2. Wide of the mark")
  skip_ahead(tab, 1s)
  expect has_band(tab, :green, 0.0, 19.0, 0)
  tab.press_in(css("canvas"), "escape")
  wait(100ms)
  expect not is_found(tab, :green, 0, 12, lane(0))

  select(tab, "Basin 1")
  wait(100ms)
  expect has_band(tab, :green, 0.0, 19.0, 0)
  put_at(tab, 27)
  wait(100ms)
  expect outlooks(tab) == [rehearsing] and not is_found(tab, :green, 0, 12, lane(0))
}

test "guests who are away have a band in their own lane, and a cross over each wet rug" {
  set_time_limit(5m)
  tab = open_with_gpu()
  tab.click("Pause")
  tab.set_gpu_drawing(false)

  // Opening it with the nozzle elsewhere keeps the paused jet from covering the end of a band.
  tab.type("Commission", "3. Two homes")
  put_at(tab, 180)
  for commission in ["4. Turning back", "3. Two homes"] { tab.type("Commission", commission) }
  set_nozzle(tab, 330, -14, 92)
  add_basins(tab, [0])
  skip_ahead(tab, 1s)
  expect has_band(tab, :red, 5.0, 24.0, 1) and not is_found(tab, :green, 110, 119, lane(0))
  expect [7.0, 20.0, 50.0, 98.0].map(rug => has_cross(tab, :red, rug, 1))
    == [true, true, false, false]

  put_at(tab, 42)
  skip_ahead(tab, 1s)
  expect has_band(tab, :green, -9.65, 9.0, 0) and not is_found(tab, :red, 5, 24, lane(1))
}

test "a band gives way to its delegation's seal" {
  set_time_limit(5m)
  tab = open_with_gpu()
  tab.type("Commission", "7. State banquet")
  skip_ahead(tab, 1s)
  expect has_band(tab, :violet, 10.0, 29.0, 2)
  tab.click("Invite Trappist")
  tab.set_gpu_drawing(false)
  expect becomes_true(40s, () => tab.count(css(".sealed")) == 1)
  skip_ahead(tab, 300ms)
  expect not is_found(tab, :violet, 10, 29, lane(2))
}

// The wall behind a puddle is blue too, but it's less than half as bright.
fn has_puddle(tab: BrowserTab, tile: F64) -> Bool {
  (x, y) = pixel_above(tab, tile, 0.08)
  tab.color_at(css("canvas"), x, y).b > 150
}

test "a mopped puddle leaves a paused picture, and its band and cross stay" {
  set_time_limit(5m)
  tab = open_with_gpu()
  tab.click("Pause")
  tab.type("Commission", "2. Wide of the mark")
  skip_ahead(tab, 1s)
  tiles = [2.0, 4.0, 6.0, 12.0, 13.0, 17.0]
  expect tiles.all(tile => has_puddle(tab, tile))
  tab.click("Mop")
  wait(100ms)
  expect not tiles.any(tile => has_puddle(tab, tile))
  expect has_band(tab, :green, 0.0, 19.0, 0) and has_cross(tab, :green, 15.0, 0)
}
