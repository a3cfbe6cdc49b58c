// The page as a whole. Each of its subjects has a file in page_tests/.
import test_tabs { becomes_true, css, open_blank_tab, open_tab, wait }
import ./page_tests/helpers {
  drag, final_outlooks, honors, ledger, load_page, open_page, put_at, readings, verdict,
}

with test_tabs

test "a browser with no GPU is told so" {
  expect open_tab("/").is_visible("This page needs WebGPU.")
}

test "the first puzzle goes as README.md says" {
  set_time_limit(2m)
  tab = open_page()
  tab.type("Commission", "2. Wide of the mark")
  expect verdict(tab) == "A guest is getting wet!" and final_outlooks(tab) == ["Wet at 45°"]
  drag(tab, (110.0, -0.25), (9.0, -0.25))
  expect readings(tab)[0] == "27°" and final_outlooks(tab) == ["Should seal"]
  wait(8s)
  expect not tab.is_visible("This design has passed.")
  expect becomes_true(5s, () => tab.is_visible("This design has passed."))
  expect honors(tab) == ["2. Wide of the mark ✓"]
}

test "random clicking never breaks the page" {
  set_time_limit(2m)
  tab = open_page()
  tab.run_random_steps(80)
  expect ledger(tab)[5] == 6000
}

// ## The layout

// These are on each side of every size at which the layout changes.
const windows: List<(Int, Int)> = [
  (320, 640), (600, 900), (601, 900), (1000, 700), (1001, 700), (1249, 720), (1250, 720),
  (1280, 720), (1280, 801), (2560, 1080),
]

test "no panel covers the notice about WebGPU, in a window of any size" {
  set_time_limit(2m)
  tab = open_page()
  for (width, height) in windows {
    tab.resize(width, height)
    notice = tab.bounding_box(css(".alert"))
    expect 0.0 <= notice.x and notice.x + notice.width <= F64(width)
    for panel in tab.bounding_boxes(css(".panel")) {
      expect panel.x + panel.width <= notice.x
        or notice.x + notice.width <= panel.x
        or notice.y + notice.height <= panel.y
    }
  }
}

test "the page fits a phone" {
  set_time_limit(2m)
  tab = open_page()
  tab.resize(360, 740)
  tab.type("Commission", "7. State banquet")
  expect not tab.overflows_horizontally(css("html"))
  expect tab.bounding_box(css("canvas")).height == 360.0
}

test "the row of buttons fits its panel, in a window of any size" {
  set_time_limit(3m)
  tab = open_blank_tab()
  if each(true, false) { tab.add_touch_screen() }
  load_page(tab)
  tab.type("Commission", "2. Wide of the mark")
  buttons = ["Undo", "Redo", "Start again", "Mop", "Pause", "Fast forward"]
  for (width, height) in windows + [(380, 740)] {
    tab.resize(width, height)
    expect not tab.overflows_horizontally(css("html, .workshop, .workshop .toolbar"))
    boxes = buttons.map(button => tab.bounding_box(button))
    expect boxes.all(box => box.y == boxes[0].y and box.width >= 24.0)
    for k in 1..boxes.size { expect boxes[k - 1].x + boxes[k - 1].width <= boxes[k].x }
  }

  put_at(tab, 27)
  for button in buttons { tab.click(button) }
  expect readings(tab) == ["50% full"] and tab.attribute("Fast forward", "aria-pressed") == "true"
}
