// What each delegation's row says of its rehearsal. picture.tests has the bands and crosses.
import test_tabs { BrowserTab, becomes_true, css, wait }
import ../fixtures { dribbles }
import ./helpers {
  add_basins, final_outlooks, honors, ledger, open_page, open_paused, open_saved, outlooks, put_at,
  rehearsing, remove_basins, select, set_nozzle, should_seal, solve_banquet,
}

with test_tabs

test "an outlook follows each edit in a pause, and moves no water and gives no seal" {
  set_time_limit(2m)
  tab = open_paused("2. Wide of the mark")
  before = ledger(tab)
  expect outlooks(tab) == [rehearsing] and final_outlooks(tab) == ["Wet at 45°"]
  put_at(tab, 27)
  expect outlooks(tab) == [rehearsing] and final_outlooks(tab) == [should_seal]
  wait(30s)
  expect tab.count(css(".sealed")) == 0 and honors(tab).is_empty() and ledger(tab) == before

  for (button, outlook) in [
    ("Undo", "Wet at 45°"),
    ("Redo", should_seal),
    ("Start again", "Wet at 45°"),
  ] {
    tab.click(button)
    expect outlooks(tab) == [rehearsing] and final_outlooks(tab) == [outlook]
  }
}

test "an outlook names a rug that's in a basin, a rug that's lapped at, and a dark lantern" {
  set_time_limit(2m)
  tab = open_paused("2. Wide of the mark")
  put_at(tab, 33)
  expect final_outlooks(tab) == ["Wet at 45°"]
  put_at(tab, 330)
  select(tab, "Nozzle 1")
  tab.type("Speed", "107")
  expect final_outlooks(tab) == ["Wet at 45° + Lantern dark"]
  tab.click("Remove")
  expect final_outlooks(tab) == ["Lantern dark"]
}

test "each delegation has its own outlook, which a screen reader gets with its button" {
  set_time_limit(2m)
  tab = open_paused("3. Two homes")
  set_nozzle(tab, 330, -14, 92)
  add_basins(tab, [0])
  expect final_outlooks(tab) == [should_seal, "Wet at 21°, 60°"]
  description = tab.attribute("Invite Mars", "aria-describedby") else panic("it has one")
  expect tab.texts(css("#{description}")) == ["Wet at 21°, 60°"]
  for region in ["[aria-live]", "[role=status]", "[role=alert]"] {
    expect tab.count(css("{region} .outlook, .outlook{region}, .outlook {region}")) == 0
  }

  put_at(tab, 42)
  expect final_outlooks(tab) == ["Wet at 18°", should_seal]
  add_basins(tab, [0])
  expect final_outlooks(tab) == [should_seal, should_seal]
}

test "the outlook says how much water tired thrusters need in the hub" {
  set_time_limit(2m)
  tab = open_paused("5. Tired thrusters")
  set_nozzle(tab, 300, 15, 80)
  select(tab, "Nozzle 2")
  set_nozzle(tab, 120, -30, 110)
  add_basins(tab, [9, 132, 273])
  tab.type("Pump to the hub", "74")
  expect final_outlooks(tab) == ["Too light", "Too light"]
  tab.type("Pump to the hub", "75")
  expect final_outlooks(tab) == [should_seal, should_seal]
}

test "the longest outlooks can be read in full on a phone" {
  set_time_limit(3m)
  tab = open_paused("1. Open house")
  tab.resize(380, 740)
  tab.type("Pump to the hub", "100")
  (heavy, all_wet) = ("Too heavy", "Wet at 45°, 105°, 165°, 225°, 285°, 345°")
  expect final_outlooks(tab) == ["{heavy} + {all_wet}", heavy, "{heavy} + {all_wet}", heavy, heavy]
  expect not tab.overflows_horizontally(css("html, .reception, .outlook"))
  for remark in tab.bounding_boxes(css(".outlook span")) {
    expect tab.bounding_boxes(css(".invitation, .verdict")).all(other => not other.overlaps(remark))
  }

  tab.type("Pump to the hub", "50")
  remove_basins(tab, 6)
  dry = "Tank runs dry"
  expect final_outlooks(tab) == [dry, dry, "Wet at 105°, 225°, 345°", all_wet, dry]
}

test "no way of watching restarts a rehearsal or changes what it finds, and none is saved" {
  set_time_limit(2m)
  tab = open_paused("7. State banquet")
  dark = "Lantern dark"
  expected: List<Text> = ["Wet at 36° + {dark}", "Wet at 48° + {dark}", should_seal, dark, dark]
  saved = tab.stored(:local, "portfolio")
  expect final_outlooks(tab) == expected and tab.stored(:local, "portfolio") == saved
  always(
    () => outlooks(tab) == expected,
    () => {
      for key in ["escape", "s"] { tab.press_in(css("canvas"), key) }
      for button in ["Invite Mars", "Outside", "Fast forward"] {
        tab.click(button)
        wait(1s)
      }
    },
  )

  tab.reload()
  expect outlooks(tab).all(it => it == rehearsing)
  for button in ["Guest", "Fast forward"] { tab.click(button) }
  expect final_outlooks(tab) == expected
}

test "the banquet's answer should seal, then does, until another tab takes a basin away" {
  set_time_limit(3m)
  tab = open_page()
  solve_banquet(tab)
  expect final_outlooks(tab).count(it => it == should_seal) == 5
  expect tab.is_visible("Seals: 0 of 5. Any change to the design loses them.")
  for seals in 1..=5 {
    expect becomes_true(30s, () => tab.count(css(".sealed")) == seals)
    expect outlooks(tab)
      == List<Text>.filled_by(5, row => if row < seals { "" } else { should_seal })
  }

  second = open_page()
  select(second, "Basin 4")
  second.click("Remove")
  expect outlooks(tab).all(it => it == rehearsing)
  expect final_outlooks(tab) == [should_seal, "Wet at 342°", should_seal, should_seal, should_seal]
}

// ## While a rehearsal is under way

fn open_dribbles() -> BrowserTab {
  tab = open_saved("Open house", dribbles)
  tab.click("Pause")
  tab
}

test "a rehearsal whose water is never level holds up none of the others" {
  set_time_limit(3m)
  tab = open_dribbles()
  expect becomes_true(5s, () => outlooks(tab).count(it => it == rehearsing) == 1)
  expect outlooks(tab)[1] == rehearsing
  (found, wet) = (final_outlooks(tab), "Wet at 45°, 105°, 225°, 285°, 345° + Lantern dark")
  expect found[..3] == [wet, "{wet} + Never settles", wet]
  expect not found[3..].any(it => it.contains("Never settles"))
}

test "a rehearsal that's under way when the design changes is never heard from" {
  set_time_limit(3m)
  tab = open_dribbles()
  expect becomes_true(5s, () => outlooks(tab).any(it => it != rehearsing))
  expect outlooks(tab).has(rehearsing)
  tab.click("Start again")
  always(() => outlooks(tab).all(it => it == rehearsing or it == should_seal), () => wait(5s))
  expect outlooks(tab).all(it => it == should_seal)
}

test "another commission starts a rehearsal again, though the design and the guests are the same" {
  set_time_limit(2m)
  tab = open_paused("2. Wide of the mark")
  put_at(tab, 27)
  tab.type("Commission", "3. Two homes")
  set_nozzle(tab, 330, 0, 135)
  add_basins(tab, [27])

  // A rehearsal starts after 100 ms, and a test's worker takes 10 more.
  tab.type("Commission", "2. Wide of the mark")
  wait(105ms)
  expect outlooks(tab) == [rehearsing]
  tab.type("Commission", "3. Two homes")
  expect final_outlooks(tab) == ["Wet at 18°", "Wet at 21°, 60°"]
  tab.type("Commission", "2. Wide of the mark")
  expect final_outlooks(tab) == [should_seal]
}
