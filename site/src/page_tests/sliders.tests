// Fingers on the sliders: what they set, and what they only scroll.
import test_tabs { BrowserTab, css }
import ./helpers {
  Pixel, earn_first_seal, land, one_seal, open_phone, pixel_above, readings, select, slide, work_of,
}

with test_tabs

const pump = "Pump to the hub"

// Scrolls to a slider, and puts a finger a share of the way along it. Returns where that is.
fn land_on(tab: BrowserTab, slider: Str, share: F64) -> Pixel {
  for control in ["Commission", slider] { tab.focus(control) }
  box = tab.bounding_box(slider)
  tab.finger_down(slider, box.width * share, box.height / 2.0)
  (box.x + box.width * share, box.y + box.height / 2.0)
}

test "a swipe from the pump's track only scrolls, and its knob can still be dragged" {
  set_time_limit(2m)
  tab = open_phone()
  earn_first_seal(tab)
  (x, y) = land_on(tab, pump, 0.85)
  slide(tab, (x, y + 120.0))
  tab.finger_up()
  expect tab.bounding_box(pump).y > y + 60.0
  expect readings(tab) == ["50% full"] and tab.is_disabled("Undo") and tab.is_visible(one_seal)

  knob = land_on(tab, pump, 0.5)
  slide(tab, (knob.0 - 80.0, knob.1))
  expect readings(tab) == ["25% full"]
  tab.finger_up()
  expect tab.is_visible("Seals: 0 of 5. Any change to the design loses them.")
  tab.click("Undo")
  expect readings(tab) == ["50% full"] and tab.is_disabled("Undo")
}

test "a tap on a slider's track sets it, and is one step to undo" {
  set_time_limit(2m)
  tab = open_phone()
  for (share, reading) in [(0.85, "87% full"), (0.5, "50% full")] {
    (x, y) = land_on(tab, pump, share)
    slide(tab, (x, y + 5.0))
    tab.finger_up()
    expect readings(tab) == [reading]
  }

  tab.click("Undo")
  expect readings(tab) == ["87% full"]
}

test "a second finger that touches a slider leaves a drag as one step to undo" {
  set_time_limit(2m)
  tab = open_phone()
  select(tab, "Basin 1")
  tab.focus(pump)
  land(tab, (195.0, 355.0))
  slide(tab, pixel_above(tab, 5.0, 0.15))
  tab.finger_down(pump, 300.0, 12.0, finger: 2)
  tab.finger_up(finger: 2)
  slide(tab, pixel_above(tab, 7.0, 0.15))
  tab.finger_up()
  expect readings(tab) == ["21°", "50% full"]
  tab.click("Undo")
  expect readings(tab) == ["0°", "50% full"] and tab.is_disabled("Undo")
}

// Each path's corners are measured from where the finger lands, toward the page's middle and down.
// Some go aslant, stop short of scrolling, wobble first, or veer off once they're scrolling.
const swipes: List<List<Pixel>> = [
  [(0.0, -80.0)], [(0.0, 80.0)], [(60.0, -70.0)], [(69.0, 70.0)], [(0.0, 10.0)],
  [(10.0, 0.0), (10.0, 80.0)], [(0.0, 40.0), (120.0, 40.0)],
]

// This finds the sliders on the page, so it will try any that's added later.
test "no swipe up or down, and no pinch, changes anything from any place on any slider" {
  set_time_limit(5m)
  (share, inward) = each((0.1, 1.0), (0.52, 1.0), (0.85, -1.0))
  tab = open_phone()
  for key in ["p", "s"] { tab.press(key) }
  sliders = tab.texts(css("label:has([type=range]) > :first-child"))
  expect sliders.size == 4 and tab.count(css("[type=range]")) == 4
  before = work_of(tab)
  for slider in sliders {
    knob = tab.value(slider)
    for path in swipes {
      (x, y) = land_on(tab, slider, share)
      for (across, down) in path { slide(tab, (x + across * inward, y + down)) }
      tab.finger_up()
      expect work_of(tab) == before and tab.value(slider) == knob
    }

    (x, y) = land_on(tab, slider, share)
    tab.finger_down(css("label.slider", showing: slider), 200.0, 4.0, finger: 2)
    slide(tab, (x - 30.0, y))
    slide(tab, (330.0, y - 20.0), finger: 2)
    for finger in 1..=2 { tab.finger_up(finger: finger) }
    expect work_of(tab) == before and tab.value(slider) == knob
  }

  // The keys and the mouse work as ever afterward.
  tab.press_in(pump, "right")
  expect readings(tab)[3] == "51% full"
  tab.point_at(pump, 2.0, 12.0)
  tab.pointer_down()
  expect readings(tab)[3] == "0% full"
}
