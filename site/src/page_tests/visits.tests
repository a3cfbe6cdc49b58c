// Receiving the delegations: what the panels say of a visit, and when a seal comes.
import test_tabs { becomes_true, css, open_blank_tab, wait }
import ../commissions
import ../fixtures { creeping_puddle, solution_to }
import ./helpers { honors, ledger, open_page, open_saved, remove_basins, solve_banquet, verdict }

with test_tabs

test "inviting a delegation brings the wheel to its gravity, and the water still adds up" {
  tab = open_page()
  expect tab.texts(css(".invitation .number")) == ["0.62 g", "1.60 g", "1.00 g", "0.17 g", "0.38 g"]
  expect tab.texts(css("#gravity")) == ["0.62 g"]
  tab.click("Invite Earth")
  wait(3s)
  expect verdict(tab) == "Umbrellas up, until the spin and the water settle."
  wait(5s)
  expect verdict(tab) == "Dry feet, and a lit lantern."
  expect tab.texts(css(".spin *")) == ["1.00 g", "9.46 turns a minute"]

  // Six jets take 2.4 s and three take 3.3 s, at 60 drops a second. Three basins are idle, and hold
  // 39 each, and three take one jet, and hold from 40 to 79.
  [rim, hub, basins, flight, puddles, total] = ledger(tab) else panic("there are six rows")
  expect 1400 < flight < 1500 and 1200 <= hub < 1230 and 237 <= basins <= 354 and puddles == 0
  expect rim + hub + basins + flight == 6000 and total == 6000
}

test "the house fountain passes after its fifth seal, and not before" {
  set_time_limit(2m)
  tab = open_page()
  tab.click("Fast forward")
  expect becomes_true(30s, () => tab.count(css(".sealed")) == 4)
  expect tab.is_visible("Seals: 4 of 5. Any change to the design loses them.")
  expect not tab.is_visible("This design has passed.") and honors(tab).is_empty()
  expect becomes_true(10s, () => tab.count(css(".sealed")) == 5)
  expect tab.is_visible("This design has passed.") and honors(tab) == ["1. Open house ✓"]
  tab.click("Next commission")
  expect tab.texts(css(".invitation strong")) == ["Earth"]
  expect verdict(tab) == "A guest is getting wet!"
  expect ledger(tab)[4] > 50 and honors(tab) == ["1. Open house ✓"]
}

test "the last commission is passed like any other, but has no next one" {
  set_time_limit(3m)
  tab = open_page()
  solve_banquet(tab)
  tab.click("Fast forward")
  expect becomes_true(40s, () => tab.is_visible("This design has passed."))
  expect honors(tab) == ["7. State banquet ✓"] and not tab.is_visible("Next commission")
}

test "two tabs with different viewpoints count the same water in every place" {
  (still, roving) = (open_page(), open_page())
  for tab in [still, roving] { tab.click("Invite Kepler") }
  for viewpoint in ["Outside", "Guest", "Floor"] {
    roving.click(viewpoint)
    wait(1s)
    expect ledger(roving) == ledger(still)
  }
}

// ## The pace

test "a pause stops the water, and guests stay if they aren't received in turn" {
  tab = open_page()
  tab.click("Invite Kepler")
  tab.click("Pause")
  before = ledger(tab)
  wait(5s)
  expect ledger(tab) == before
  tab.click("Receive them in turn")
  tab.click("Fast forward")
  wait(8s)
  expect tab.count(css(".sealed")) == 1 and tab.texts(css("#gravity")) == ["1.60 g"]
}

test "guests who are invited during a pause don't take over the last ones' run" {
  tab = open_page()
  wait(3s)
  tab.click("Pause")
  expect tab.attribute(css(".from-trappist .run"), "style") != "width: 0%;"
  tab.click("Invite Kepler")
  expect tab.attribute(css(".from-kepler .run"), "style") == "width: 0%;"
}

test "the page starts paused for someone who has asked for less motion" {
  set_time_limit(2m)
  tab = open_blank_tab()
  tab.set_reduced_motion(true)
  tab.visit("/")
  expect tab.attribute("Pause", "aria-pressed") == "true"
}

// ## Spills

test "the guests wait for a spreading puddle, and give no seal when it reaches one of them" {
  tab = open_saved("Wide of the mark", creeping_puddle)

  wait(3s)
  expect verdict(tab) == "Dry so far, but the water has yet to find its level."
  expect tab.count(css(".sealed")) == 0
  expect becomes_true(5s, () => verdict(tab) == "A guest is getting wet!")
  wait(20s)
  expect tab.is_visible("Seals: 0 of 1. Any change to the design loses them.")
  expect honors(tab).is_empty()
}

// On the way to Kepler's spin, this jet leaves a spill that reaches one of their rugs.
test "the spill from a change of spin is only called wet until the design has passed" {
  set_time_limit(2m)
  tab = open_saved("Turning back", solution_to(commissions.turning_back()))
  tab.click("Fast forward")
  expect becomes_true(10s, () => verdict(tab) == "A guest is getting wet!")
  expect becomes_true(10s, () => tab.is_visible("This design has passed."))
  for _ in 0..150 {
    wait(100ms)
    expect tab.is_visible("This design has passed.") and verdict(tab) != "A guest is getting wet!"
  }
}

test "when a flood empties the rim tank, the page says that the water is on the floor" {
  set_time_limit(2m)
  tab = open_page()
  remove_basins(tab, 6)
  tab.click("Fast forward")
  wait(15s)
  [rim, _, _, flight, puddles, _] = ledger(tab) else panic("there are six rows")
  expect rim == 0 and puddles > flight
  expect verdict(tab) == "The rim tank is empty. Too much water is on the floor."
}
