// The steps that the page's tests share. Places are in degrees, as the page shows them, but a point
// of the picture is a tile and a height in meters.
import json
import math { tau }
import test_tabs { BrowserTab, becomes_true, css, open_blank_tab }
import ../design { Design }
import ../portfolio { Portfolio }

// ## Opening the page

// Pass a blank tab whose device has been set up. Few frames a second make long waits quicker.
pub fn load_page(tab: BrowserTab) {
  tab.set_frame_rate(10)
  tab.visit("/")
}

pub fn open_page() -> BrowserTab {
  tab = open_blank_tab()
  load_page(tab)
  tab
}

// Opens it as if it had been left on this commission, with this design.
pub fn open_saved(title: Str, design: Design) -> BrowserTab {
  var saved = Portfolio.new()
  saved.open = title
  saved.designs[title] = design
  tab = open_blank_tab()
  tab.store(:local, "portfolio", json.encode(saved))
  load_page(tab)
  tab
}

pub fn open_paused(commission: Str) -> BrowserTab {
  tab = open_page()
  tab.click("Pause")
  tab.type("Commission", commission)
  tab
}

// Its screen is 390 by 844.
pub fn open_phone() -> BrowserTab {
  tab = open_blank_tab()
  tab.add_touch_screen()
  tab.resize(390, 844)
  load_page(tab)
  tab
}

// In Open house, this keeps Trappist until it has given its seal.
pub fn earn_first_seal(tab: BrowserTab) {
  tab.click("Receive them in turn")
  expect becomes_true(30s, () => tab.is_visible(one_seal))
}

// ## Reading the panels

pub const wet_warning = "A guest is getting wet!"
pub const one_seal = "Seals: 1 of 5. Any change to the design loses them."
pub const rehearsing = "Rehearsing…"
pub const should_seal = "Should seal"

pub fn verdict(tab: BrowserTab) -> Text { tab.texts(css(".verdict")).join("") }

// The rim tank, the hub tank, the basins, the air, the puddles and the total.
pub fn ledger(tab: BrowserTab) -> List<Int> {
  tab.texts(css(".ledger dd"))
    .map(text => text.replace(",", "").to_int() else panic("not a number"))
}

// What each slider says, from the top.
pub fn readings(tab: BrowserTab) -> List<Text> { tab.texts(css(".reading")) }

// The commissions that have a check mark.
pub fn honors(tab: BrowserTab) -> List<Text> {
  tab.texts(css("option")).filter(title => title.ends_with("✓"))
}

// What each delegation's row says, from the top.
pub fn outlooks(tab: BrowserTab) -> List<Text> {
  List.filled_by(
    tab.count(css(".invitation")),
    row => tab.texts(css(".delegations li:nth-child({row + 1}) .outlook > *")).join(" + "),
  )
}

pub fn final_outlooks(tab: BrowserTab) -> List<Text> {
  expect becomes_true(5s, () => not tab.is_visible(rehearsing))
  outlooks(tab)
}

// All that zooming and scrolling have to leave alone, with the selection and the viewpoint.
pub fn work_of(tab: BrowserTab) -> (Text?, List<Text>, Int) {
  shown = css(".workshop h2, .reading, .outcome, .segmented [aria-pressed=true]")
  (tab.stored(:local, "portfolio"), tab.texts(shown), tab.count(css(".actions :disabled")))
}

// ## Changing the design

pub fn select(tab: BrowserTab, piece: Str) {
  while not tab.is_visible(piece) { tab.press_in(css("canvas"), "s") }
}

// The slider counts tiles, and runs backward.
pub fn put_at(tab: BrowserTab, degrees: Int) {
  tab.type("Place", "{(if degrees > 180 { 360 - degrees } else { -degrees }) / 3}")
}

pub fn set_nozzle(tab: BrowserTab, degrees: Int, lean: Int, speed: Int) {
  put_at(tab, degrees)
  tab.type("Lean", "{-lean}")
  tab.type("Speed", "{speed}")
}

pub fn add_basins(tab: BrowserTab, places: [Int]) {
  for degrees in places {
    tab.click("Add a basin")
    put_at(tab, degrees)
  }
}

pub fn remove_basins(tab: BrowserTab, count: Size) {
  for _ in 0..count {
    select(tab, "Basin 1")
    tab.click("Remove")
  }
}

pub fn solve_banquet(tab: BrowserTab) {
  tab.type("Commission", "7. State banquet")
  set_nozzle(tab, 300, 35, 90)
  for (degrees, lean, speed) in [(90, -44, 52), (216, -52, 113)] {
    tab.click("Add a nozzle")
    set_nozzle(tab, degrees, lean, speed)
  }

  add_basins(tab, [0, 69, 180, 327])
}

// From 10.7 to 10.9 m/s, this jet's puddle laps at a rug.
pub fn start_lapping(tab: BrowserTab, speed: Str) {
  tab.type("Commission", "2. Wide of the mark")
  select(tab, "Nozzle 1")
  tab.type("Speed", speed)
}

// ## Pointing at the wheel

pub type Pixel = (F64, F64)

// The canvas's pixel that is `height` meters above a tile. This is worked out afresh, so that it
// shares no mistake with the page.
pub fn pixel_above(tab: BrowserTab, tile: F64, height: F64) -> Pixel {
  canvas = tab.bounding_box(css("canvas"))
  (angle, radius) = (tile / 120.0 * tau, (10.0 - height) * min(canvas.width, canvas.height) / 24.0)
  (canvas.width / 2.0 - radius * angle.sin(), canvas.height / 2.0 + radius * angle.cos())
}

pub fn point_above(tab: BrowserTab, tile: F64, height: F64) {
  (x, y) = pixel_above(tab, tile, height)
  tab.point_at(css("canvas"), x, y)
}

// Whether the pointer finds a piece where this place is drawn when the whole wheel is in view.
pub fn has_piece_at(tab: BrowserTab, tile: F64, height: F64) -> Bool {
  point_above(tab, tile, height)
  tab.count(css(".can-grab")) == 1
}

// Each place is a tile and a height.
pub fn drag(tab: BrowserTab, from: (F64, F64), to: (F64, F64)) {
  point_above(tab, from.0, from.1)
  tab.pointer_down()
  point_above(tab, to.0 - 2.0, to.1)
  point_above(tab, to.0, to.1)
  tab.pointer_up()
}

pub fn land(tab: BrowserTab, at: Pixel, finger: Int = 1) {
  tab.finger_down(css("canvas"), at.0, at.1, finger: finger)
}

pub fn slide(tab: BrowserTab, to: Pixel, finger: Int = 1) {
  tab.finger_move(css("canvas"), to.0, to.1, finger: finger)
}
