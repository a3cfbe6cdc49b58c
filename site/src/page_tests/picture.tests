// What is drawn, read back from the pixels of a GPU that runs in software.
import test_tabs { BrowserTab, becomes_true, css, open_blank_tab, wait }
import ./helpers {
  add_basins, drag, load_page, outlooks, pixel_above, put_at, rehearsing, select, set_nozzle,
  start_lapping, verdict, wet_warning,
}

with test_tabs

fn open_with_gpu() -> BrowserTab {
  tab = open_blank_tab()
  tab.add_gpu()
  tab.resize(480, 900)
  load_page(tab)
  wait(200ms)
  tab
}

type Shade = dark | blue | gold | white | green | red | violet | dull

fn shade_above(tab: BrowserTab, tile: F64, height: F64) -> Shade {
  (x, y) = pixel_above(tab, tile, height)
  color = tab.color_at(css("canvas"), x, y)
  (r, g, b) = (color.r, color.g, color.b)
  if max(r, max(g, b)) < 90 { return :dark }
  if min(r, min(g, b)) > 160 and (r - b).abs() < 40 { return :white }
  if b > r + 40 and g > r { return :blue }
  if g > r + 30 and g > b + 30 { return :green }
  if b > g + 30 and r > g { return :violet }
  if r > g + 60 { return :red }
  if r > b + 40 { :gold } else { :dull }
}

// Lets time pass quickly, by drawing only the last few frames.
fn skip_ahead(tab: BrowserTab, time: Duration) {
  tab.set_gpu_drawing(false)
  wait(time - 200ms)
  tab.set_gpu_drawing(true)
  wait(200ms)
}

// Whether the shade is found at this height, above any tile in the range.
fn is_found(tab: BrowserTab, shade: Shade, from: Int, to: Int, height: F64) -> Bool {
  for tile in from..=to {
    if shade_above(tab, F64(tile), height) == shade { return true }
  }

  false
}

// ## The wheel, the water and the guests

test "the wheel has a floor, water in its rim tank, and jets that curve across it" {
  set_time_limit(5m)
  tab = open_with_gpu()
  expect shade_above(tab, 10.0, -0.06) == :white
  expect shade_above(tab, 12.0, -1.1) == :blue
  expect shade_above(tab, 12.0, -0.75) == :dark

  // The jet from tile 12 passes these two places at Trappist's spin, and not the third.
  expect shade_above(tab, 7.0, 2.4) is :blue | :white
  expect shade_above(tab, 1.4, 4.2) is :blue | :white
  expect shade_above(tab, 7.0, 4.2) == :dark
}

test "from the floor the planet goes round, and from outside the wheel does" {
  set_time_limit(5m)
  tab = open_with_gpu()
  expect is_found(tab, :violet, 76, 80, -3.2)
  skip_ahead(tab, 4s)
  expect not is_found(tab, :violet, 76, 80, -3.2)
  expect is_found(tab, :violet, 46, 50, -3.2)
  expect shade_above(tab, 7.0, 2.4) is :blue | :white
  expect not is_found(tab, :gold, 0, 40, 5.0)

  tab.click("Outside")
  skip_ahead(tab, 4s)
  expect is_found(tab, :violet, 44, 48, -3.2)
  expect shade_above(tab, 7.0, 2.4) is not :blue | :white

  // The gilded drops' trails have left the jets.
  expect is_found(tab, :gold, 0, 119, 5.0)
}

test "the hub is half full, and jets go from brass nozzles to basins" {
  set_time_limit(5m)
  tab = open_with_gpu()
  expect shade_above(tab, 5.0, 9.0) == :blue
  expect shade_above(tab, 5.0, 9.5) == :dark
  expect shade_above(tab, 32.0, 0.1) == :gold
  expect shade_above(tab, 31.0, 0.1) != :gold

  // That nozzle's barrel leans against the spin.
  expect shade_above(tab, 31.6, 0.7) == :gold
  expect shade_above(tab, 32.4, 0.7) != :gold
  expect shade_above(tab, 22.0, -0.3) == :blue
  expect shade_above(tab, 24.5, -0.3) != :blue
}

test "guests stand on their rugs by a lit lantern, and then make way for the next delegation" {
  set_time_limit(5m)
  tab = open_with_gpu()
  expect shade_above(tab, 15.0, 1.95) == :violet
  expect shade_above(tab, 16.0, 0.02) == :violet
  expect shade_above(tab, 107.0, 7.0) == :white
  expect shade_above(tab, 47.0, 6.3) != :white

  skip_ahead(tab, 18s)
  expect shade_above(tab, 15.0, 1.95) != :violet
  expect shade_above(tab, 15.0, 0.85) == :gold
  expect shade_above(tab, 15.3, 1.6) == :dark
  expect shade_above(tab, 107.0, 7.0) != :white
  expect shade_above(tab, 47.0, 6.3) == :white
}

test "guests who are invited during a pause are drawn, by a lantern that no water has lit yet" {
  set_time_limit(5m)
  tab = open_with_gpu()
  tab.click("Pause")
  tab.click("Invite Kepler")
  skip_ahead(tab, 2s)
  expect shade_above(tab, 15.0, 1.95) != :violet
  expect shade_above(tab, 15.0, 0.85) == :gold
  expect shade_above(tab, 47.0, 6.3) != :white
}

test "a puddle shows where a jet misses, and a selected nozzle shows its handle and forecasts" {
  set_time_limit(5m)
  tab = open_with_gpu()
  tab.type("Commission", "2. Wide of the mark")
  skip_ahead(tab, 1s)
  expect shade_above(tab, 12.0, 0.1) == :blue
  expect shade_above(tab, 15.3, 2.9) == :red
  expect shade_above(tab, 103.3, 2.9) != :red

  // This nozzle's water would come down on tile 22.6 at the spin of Mars, whose guests are away.
  tab.type("Commission", "3. Two homes")
  put_at(tab, 30)
  tab.type("Speed", "63")
  skip_ahead(tab, 1s)
  expect shade_above(tab, 10.0, 2.72) == :white
  expect shade_above(tab, 22.6, 0.12) == :red
  expect shade_above(tab, 50.0, -0.36) == :red

  tab.click("Remove")
  skip_ahead(tab, 1s)
  expect shade_above(tab, 10.0, 2.72) != :white
  expect shade_above(tab, 22.6, 0.12) != :red
}

// Each lap of this puddle covers the rug for less than a third of a second.
test "a guest is drawn wet between the laps of a puddle, until the warning ends" {
  set_time_limit(5m)
  tab = open_with_gpu()
  start_lapping(tab, "107")
  tab.set_gpu_drawing(false)
  wait(25s)
  expect becomes_true(3s, () => verdict(tab) != wet_warning)
  expect becomes_true(3s, () => verdict(tab) == wet_warning)
  skip_ahead(tab, 500ms)
  expect shade_above(tab, 15.3, 2.9) == :red and shade_above(tab, 103.3, 2.9) != :red

  skip_ahead(tab, 1.8s)
  expect shade_above(tab, 15.3, 2.9) != :red and verdict(tab) != wet_warning
}

// Whether anything bright is in the air just spinward of where a jet comes down.
fn has_spray_beside(tab: BrowserTab, tile: F64) -> Bool {
  for step in 0..40 {
    (aside, height) = (0.6 + F64(step % 10) * 0.1, 0.15 + F64(step / 10) * 0.06)
    (x, y) = pixel_above(tab, tile + aside, height)
    if tab.color_at(css("canvas"), x, y).g > 130 { return true }
  }

  false
}

test "a caught jet throws up spray, and fireworks fill the wheel when the design passes" {
  set_time_limit(5m)
  tab = open_with_gpu()
  tab.type("Commission", "2. Wide of the mark")
  drag(tab, (112.0, -0.2), (11.0, -0.2))
  skip_ahead(tab, 1s)
  expect not is_found(tab, :green, 30, 90, 5.5)
  expect has_spray_beside(tab, 8.9)

  tab.set_gpu_drawing(false)
  expect becomes_true(15s, () => tab.is_visible("This design has passed."))
  skip_ahead(tab, 1.5s)
  expect is_found(tab, :green, 30, 90, 5.5)
}

test "the picture comes back after the GPU is lost, and the design is as it was" {
  set_time_limit(5m)
  tab = open_with_gpu()
  tab.type("Commission", "2. Wide of the mark")
  tab.lose_gpu(missing_for: 1s)
  skip_ahead(tab, 6s)
  expect shade_above(tab, 112.0, -0.35) == :blue
  expect shade_above(tab, 0.0, 4.6) == :white
}

test "while the spin changes the thrusters burn, the hub fills, and the umbrellas are up" {
  set_time_limit(5m)
  tab = open_with_gpu()
  expect shade_above(tab, 13.0, -1.75) == :dark
  tab.click("Invite Kepler")
  skip_ahead(tab, 1s)

  // To speed the wheel up, the flame has to point against the spin.
  expect shade_above(tab, 13.0, -1.75) is :gold | :red | :white
  expect shade_above(tab, 17.0, -1.75) == :dark

  tab.type("Pump to the hub", "100")
  skip_ahead(tab, 2s)
  expect shade_above(tab, 5.0, 9.5) == :blue
  expect shade_above(tab, 15.3, 1.6) is :gold | :white
}

// ## Bands and crosses

fn lane(row: Int) -> F64 { 0.95 + 0.45 * F64(row) }

// This looks at the tips of its arms, which are clear of the band.
fn has_cross(tab: BrowserTab, shade: Shade, rug: F64, row: Int) -> Bool {
  tips = [(-0.46, -0.17), (-0.46, 0.17), (0.46, -0.17), (0.46, 0.17)]
  tips.all(((aside, up)) => shade_above(tab, rug + aside, lane(row) + up) == shade)
}

fn has_band(tab: BrowserTab, shade: Shade, from: F64, to: F64, row: Int) -> Bool {
  [from, (from + to) / 2.0, to].all(tile => shade_above(tab, tile, lane(row)) == shade)
    and [from - 1.0, to + 1.0].all(tile => shade_above(tab, tile, lane(row)) != shade)
}

test "a band shows while a piece is selected, and goes as soon as the design changes" {
  set_time_limit(5m)
  tab = open_with_gpu()
  tab.click("Pause")
  tab.type("Commission", "2. Wide of the mark")
  skip_ahead(tab, 1s)
  expect has_band(tab, :green, 0.0, 19.0, 0)
  tab.press_in(css("canvas"), "escape")
  wait(100ms)
  expect not is_found(tab, :green, 0, 12, lane(0))

  select(tab, "Basin 1")
  wait(100ms)
  expect has_band(tab, :green, 0.0, 19.0, 0)
  put_at(tab, 27)
  wait(100ms)
  expect outlooks(tab) == [rehearsing] and not is_found(tab, :green, 0, 12, lane(0))
}

test "guests who are away have a band in their own lane, and a cross over each wet rug" {
  set_time_limit(5m)
  tab = open_with_gpu()
  tab.click("Pause")
  tab.set_gpu_drawing(false)

  // Opening it with the nozzle elsewhere keeps the paused jet from covering the end of a band.
  tab.type("Commission", "3. Two homes")
  put_at(tab, 180)
  for commission in ["4. Turning back", "3. Two homes"] { tab.type("Commission", commission) }
  set_nozzle(tab, 330, -14, 92)
  add_basins(tab, [0])
  skip_ahead(tab, 1s)
  expect has_band(tab, :red, 5.0, 24.0, 1) and not is_found(tab, :green, 110, 119, lane(0))
  expect [7.0, 20.0, 50.0, 98.0].map(rug => has_cross(tab, :red, rug, 1))
    == [true, true, false, false]

  put_at(tab, 42)
  skip_ahead(tab, 1s)
  expect has_band(tab, :green, -9.65, 9.0, 0) and not is_found(tab, :red, 5, 24, lane(1))
}

test "a band gives way to its delegation's seal" {
  set_time_limit(5m)
  tab = open_with_gpu()
  tab.type("Commission", "7. State banquet")
  skip_ahead(tab, 1s)
  expect has_band(tab, :violet, 10.0, 29.0, 2)
  tab.click("Invite Trappist")
  tab.set_gpu_drawing(false)
  expect becomes_true(40s, () => tab.count(css(".sealed")) == 1)
  skip_ahead(tab, 300ms)
  expect not is_found(tab, :violet, 10, 29, lane(2))
}

// The wall behind a puddle is blue too, but it's less than half as bright.
fn has_puddle(tab: BrowserTab, tile: F64) -> Bool {
  (x, y) = pixel_above(tab, tile, 0.08)
  tab.color_at(css("canvas"), x, y).b > 150
}

test "a mopped puddle leaves a paused picture, and its band and cross stay" {
  set_time_limit(5m)
  tab = open_with_gpu()
  tab.click("Pause")
  tab.type("Commission", "2. Wide of the mark")
  skip_ahead(tab, 1s)
  tiles = [2.0, 4.0, 6.0, 12.0, 13.0, 17.0]
  expect tiles.all(tile => has_puddle(tab, tile))
  tab.click("Mop")
  wait(100ms)
  expect not tiles.any(tile => has_puddle(tab, tile))
  expect has_band(tab, :green, 0.0, 19.0, 0) and has_cross(tab, :green, 15.0, 0)
}
