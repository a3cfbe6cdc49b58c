// Changing the design with the buttons, the sliders and the mouse.
import test_tabs { becomes_true, css }
import ./helpers {
  drag, earn_first_seal, has_piece_at, ledger, one_seal, open_page, point_above, readings, select,
  set_nozzle, work_of,
}

with test_tabs

test "the first puzzle opens with its basin selected, if it has one" {
  tab = open_page()
  tab.type("Commission", "2. Wide of the mark")
  expect tab.is_visible("Basin 1") and readings(tab) == ["330°", "50% full"]
  tab.reload()
  expect tab.is_visible("Basin 1")

  tab.click("Remove")
  tab.reload()
  expect readings(tab) == ["50% full"]
  for commission in ["1. Open house", "2. Wide of the mark"] {
    tab.type("Commission", commission)
    expect tab.is_visible("Nozzle 1")
  }
}

test "pieces are added up to the commission's limit, set by sliders, and removed" {
  tab = open_page()
  tab.type("Commission", "4. Turning back")
  tab.click("Remove")
  expect tab.texts(css(".spare")) == ["1", "1"]
  tab.click("Add a nozzle")
  expect tab.is_disabled("Add a nozzle") and tab.texts(css(".spare")) == ["0", "1"]
  set_nozzle(tab, 15, -48, 68)
  expect readings(tab) == ["15°", "48° against the spin", "6.8 m/s", "50% full"]
  tab.click("Add a basin")
  tab.click("Remove")
  expect tab.texts(css(".spare")) == ["0", "1"]
  tab.click("Start again")
  tab.click("Add a basin")
  expect tab.texts(css(".spare")) == ["0", "0"]
}

test "Start again brings back the sketch and selects nothing, and is one step to undo" {
  tab = open_page()
  tab.type("Commission", "3. Two homes")
  for place in ["0°", "36°"] {
    tab.click("Add a basin")
    expect readings(tab)[0] == place
  }

  tab.type("Pump to the hub", "60")
  tab.click("Start again")
  expect tab.texts(css(".spare")) == ["0", "2"] and readings(tab) == ["50% full"]
  expect tab.count(css(".workshop h2")) == 0

  tab.click("Undo")
  for (basin, place) in [("Basin 1", "0°"), ("Basin 2", "36°")] {
    select(tab, basin)
    expect readings(tab) == [place, "60% full"] and tab.count(css(".workshop h2")) == 1
  }
}

test "undo can't bring one commission's design into another" {
  tab = open_page()
  tab.press("n")
  expect not tab.is_disabled("Undo")
  tab.type("Commission", "2. Wide of the mark")
  tab.press("ctrl+z")
  expect tab.is_disabled("Undo") and tab.texts(css(".spare")) == ["0", "0"]
}

// A slider that's gone never says that it was let go.
test "a change is kept, and can be undone, if its slider goes in the middle of the drag" {
  set_time_limit(2m)
  key = each("escape", "s")
  tab = open_page()
  tab.type("Commission", "2. Wide of the mark")
  select(tab, "Nozzle 1")
  slider = tab.bounding_box("Speed")
  tab.point_at("Speed", slider.width / 2.0, slider.height / 2.0)
  tab.pointer_down()
  expect readings(tab)[2] == "8.0 m/s"
  tab.press(key)
  tab.pointer_up()
  expect not tab.is_disabled("Undo")
  tab.reload()
  tab.press("s")
  expect readings(tab)[2] == "8.0 m/s"
}

// ## The mouse on the wheel

test "dragging the basin under the jet passes the first puzzle, and undoing that loses the seal" {
  set_time_limit(2m)
  tab = open_page()
  tab.type("Commission", "2. Wide of the mark")
  drag(tab, (112.0, -0.2), (11.0, -0.2))
  expect readings(tab) == ["27°", "50% full"]
  expect becomes_true(15s, () => tab.is_visible("This design has passed."))
  expect ledger(tab)[4] == 0

  tab.click("Undo")
  expect readings(tab) == ["330°", "50% full"] and tab.is_disabled("Undo")
  expect tab.is_visible("Seals: 0 of 1. Any change to the design loses them.")
  tab.click("Redo")
  expect readings(tab) == ["27°", "50% full"] and tab.count(css(".sealed")) == 0
}

test "a nozzle is moved by its foot and aimed by its handle, and a tap elsewhere puts it down" {
  set_time_limit(2m)
  tab = open_page()
  tab.type("Commission", "3. Two homes")
  expect readings(tab) == ["330°", "straight up", "6.0 m/s", "50% full"]
  drag(tab, (110.0, 0.4), (0.0, 0.4))
  drag(tab, (0.0, 2.65), (0.0, 3.65))
  expect readings(tab) == ["0°", "straight up", "10.0 m/s", "50% full"]

  // This is 2.07 m spinward of the joint, and 1.72 m above it.
  drag(tab, (0.0, 3.65), (5.0, 2.0))
  expect readings(tab) == ["0°", "50° with the spin", "8.4 m/s", "50% full"]
  point_above(tab, 60.0, 5.0)
  tab.pointer_down()
  tab.pointer_up()
  expect readings(tab) == ["50% full"]
}

// A test's right button can only click. A page that let it take hold would also select the piece.
test "the right button takes hold of nothing, and puts nothing down" {
  set_time_limit(2m)
  tab = open_page()
  tab.type("Commission", "2. Wide of the mark")
  for tile in [110.0, 9.0] {
    point_above(tab, tile, -0.25)
    tab.right_click(css("canvas"))
    expect tab.is_visible("Basin 1") and readings(tab)[0] == "330°" and tab.is_disabled("Undo")
  }

  select(tab, "Nozzle 1")
  expect has_piece_at(tab, 110.0, -0.25)
  tab.right_click(css("canvas"))
  expect tab.is_visible("Nozzle 1")
}

// A test can only turn the mouse's wheel over the canvas's middle, where the axle is at first.
test "scrolling zooms in on what is under the pointer, and changes nothing else" {
  set_time_limit(2m)
  tab = open_page()
  earn_first_seal(tab)
  before = work_of(tab)
  expect has_piece_at(tab, 60.0, -0.25)
  tab.scroll_by(css("canvas"), 0.0, -300.0)
  expect not has_piece_at(tab, 60.0, -0.25)

  // These keys bring the bottom basin to the middle. Zooming in then widens its bowl around that.
  for key in ["0", "=", "="] { tab.press_in(css("canvas"), key) }
  for _ in 0..17 { tab.press("down") }
  expect has_piece_at(tab, 0.0, 10.0) and not has_piece_at(tab, 30.0, 2.7)
  tab.scroll_by(css("canvas"), 0.0, -300.0)
  expect has_piece_at(tab, 0.0, 10.0) and has_piece_at(tab, 30.0, 2.7)
  expect tab.is_disabled("Undo") and tab.is_visible(one_seal) and work_of(tab) == before
}
