// The Mop button and the M key.
import test_tabs { becomes_true, css, wait }
import ../fixtures { creeping_puddle }
import ./helpers {
  final_outlooks, honors, ledger, one_seal, open_page, open_paused, open_saved, outlooks, put_at,
  readings, remove_basins, verdict, wet_warning,
}

with test_tabs

test "the mop clears a paused floor at once, and the puddle comes back when the pause ends" {
  set_time_limit(2m)
  tab = open_paused("2. Wide of the mark")
  expect ledger(tab) == [4566, 1200, 30, 119, 85, 6000] and final_outlooks(tab) == ["Wet at 45°"]
  saved = tab.stored(:local, "portfolio")
  tab.click("Mop")
  expect ledger(tab) == [4651, 1200, 30, 119, 0, 6000]
  expect tab.is_visible("Basin 1") and tab.is_disabled("Undo") and outlooks(tab) == ["Wet at 45°"]
  expect tab.stored(:local, "portfolio") == saved

  tab.click("Pause")
  always(() => outlooks(tab) == ["Wet at 45°"], () => wait(10s))
  expect ledger(tab)[4] > 50 and verdict(tab) == wet_warning
}

test "the M key mops from any viewpoint, and leaves another tab's floor alone" {
  (tab, other) = (open_paused("5. Tired thrusters"), open_paused("5. Tired thrusters"))
  expect ledger(tab) == [4436, 1200, 0, 186, 178, 6000]
  tab.click(each("Outside", "Guest", "Floor"))
  tab.press("m")
  expect ledger(tab) == [4614, 1200, 0, 186, 0, 6000]
  wait(1s)
  expect ledger(other) == [4436, 1200, 0, 186, 178, 6000]
}

test "mopping is no step to undo, and keeps Redo" {
  tab = open_paused("2. Wide of the mark")
  put_at(tab, 27)
  for button in ["Undo", "Mop", "Redo"] { tab.click(button) }
  expect readings(tab)[0] == "27°"
  tab.click("Undo")
  expect readings(tab)[0] == "330°" and tab.is_disabled("Undo") and ledger(tab)[4] == 0
}

test "the mop does nothing for a guest who stands in a basin" {
  tab = open_page()
  tab.type("Commission", "2. Wide of the mark")
  put_at(tab, 33)
  wait(10s)
  tab.click("Pause")
  before = ledger(tab)
  tab.click("Mop")
  expect before[4] == 0 and ledger(tab) == before and verdict(tab) == wet_warning
}

test "mopping a flood fills the empty rim tank" {
  set_time_limit(2m)
  tab = open_page()
  remove_basins(tab, 6)
  wait(30s)
  tab.click("Pause")
  [rim, hub, basins, flight, puddles, _] = ledger(tab) else panic("there are six rows")
  expect rim == 0 and puddles > 2500 and verdict(tab).starts_with("The rim tank is empty.")
  tab.click("Mop")
  expect ledger(tab) == [puddles, hub, basins, flight, 0, 6000]
  expect verdict(tab) == "Umbrellas up, until the spin and the water settle."
}

test "a seal stays when the puddle between its rugs is mopped" {
  set_time_limit(2m)
  tab = open_page()
  tab.type("Commission", "7. State banquet")
  for control in ["Receive them in turn", "Invite Trappist"] { tab.click(control) }
  expect becomes_true(40s, () => tab.is_visible(one_seal)) and ledger(tab)[4] > 0
  tab.click("Mop")
  expect ledger(tab)[4] == 0
  always(() => tab.is_visible(one_seal), () => wait(30s))
  expect ledger(tab)[4] > 0
}

test "a player who keeps mopping gets no seal and no check mark, at any pace" {
  set_time_limit(2m)
  tab = open_saved("Wide of the mark", creeping_puddle)

  if each(true, false) { tab.click("Fast forward") }
  for _ in 0..40 {
    tab.press("m")
    expect ledger(tab)[4] == 0
    wait(500ms)
    expect tab.count(css(".verdict.is-going_well")) == 1 and tab.count(css(".sealed")) == 0
  }

  expect verdict(tab) == "Dry so far, but the water has yet to find its level."
  expect becomes_true(15s, () => verdict(tab) == wet_warning)
  expect tab.count(css(".sealed")) == 0 and honors(tab).is_empty()
}

test "How to play lists the M key, and says what the mop does" {
  tab = open_page()
  tab.click("How to play")
  expect tab.screen().contains("The mop sends every puddle to the rim tank")
  row = tab.texts(css(".help dt")).find("Mop") else panic("it's listed")
  expect tab.texts(css(".help dd"))[row] == "M"
}
