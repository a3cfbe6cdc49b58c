// Pumping water to the hub.
import test_tabs { BrowserTab, becomes_true, css, wait }
import ../design { Design }
import ../fixtures { row_of_jets }
import ./helpers { ledger, one_seal, open_page, open_saved, verdict, wet_warning }

with test_tabs

test "pumping water to the hub makes everyone heavier" {
  tab = open_page()
  tab.type("Commission", "2. Wide of the mark")
  tab.type("Pump to the hub", "100")
  wait(8s)
  expect ledger(tab)[1] == 2400
  expect tab.texts(css(".spin *")) == ["1.09 g", "9.87 turns a minute"]
  expect verdict(tab) == "The guests feel too heavy. Let some water out of the hub."
}

test "a full hub makes up for tired thrusters, and then the sketch wets a guest" {
  tab = open_page()
  tab.type("Commission", "5. Tired thrusters")
  expect tab.texts(css("#gravity")) == ["1.47 g"]
  expect verdict(tab) == "The guests feel too light. Pump more water to the hub."
  tab.type("Pump to the hub", "100")
  wait(10s)
  expect tab.texts(css("#gravity")) == ["1.61 g"] and verdict(tab) == wet_warning
}

// The house's twelve nozzles, which all throw at the hub, with Trappist staying.
fn open_twelve_jets(lean: design.Lean) -> BrowserTab {
  tab = open_saved("Open house", Design { nozzles: row_of_jets(12, 10, lean, 130) })
  tab.click("Receive them in turn")
  tab
}

test "the pump lowers a hub that twelve jets land in, and the seal comes again" {
  set_time_limit(2m)
  tab = open_twelve_jets(-40)
  expect becomes_true(30s, () => tab.is_visible(one_seal))
  tab.type("Pump to the hub", "40")
  expect becomes_true(30s, () => tab.is_visible(one_seal))
  expect (ledger(tab)[1] - 960).abs() <= 60
}

test "twelve jets that sweep into the hub as the spin changes don't leave it too full" {
  set_time_limit(2m)
  tab = open_twelve_jets(-34)
  tab.click("Invite Mars")
  wait(10s)
  tab.click("Invite Trappist")
  expect becomes_true(40s, () => not verdict(tab).starts_with("Umbrellas up"))
  expect (ledger(tab)[1] - 1200).abs() <= 60
}
