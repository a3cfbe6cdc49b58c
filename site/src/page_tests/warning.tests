// How long the page says that a guest is getting wet.
import test_tabs { BrowserTab, css, wait }
import ./helpers { open_page, start_lapping, verdict, wet_warning }

with test_tabs

// The message after each of the next ticks.
fn watch_verdict(tab: BrowserTab, ticks: Size) -> List<Text> {
  tab.set_frame_rate(60)
  var seen = List<Text>()
  for _ in 0..ticks {
    wait(1s / 60)
    seen.push(verdict(tab))
  }

  seen
}

test "a puddle that laps at a rug keeps the warning up without a break" {
  set_time_limit(2m)
  tab = open_page()
  start_lapping(tab, each("109", "108"))
  wait(20s)
  expect watch_verdict(tab, 600).count(message => message != wet_warning) == 0
  expect tab.count(css(".verdict.is-wet")) == 1 and tab.count(css(".sealed")) == 0
}

test "a puddle that leaves the rug for two seconds in three is warned of once each time" {
  set_time_limit(2m)
  tab = open_page()
  start_lapping(tab, "107")
  wait(1m)
  seen = watch_verdict(tab, 541)
  expect Set.of(seen).size == 2
  expect seen.has("Everyone is dry, but no water reaches their lantern.")

  var warnings = 0
  for k in 1..seen.size {
    if seen[k] == wet_warning and seen[k - 1] != wet_warning { warnings += 1 }
  }

  expect warnings == 3
  expect 3 * 110 <= seen.count(message => message == wet_warning) <= 3 * 130
}

test "a change to the design ends the warning at once, even in a pause" {
  set_time_limit(2m)
  tab = open_page()
  start_lapping(tab, "109")
  wait(20s)
  tab.click("Pause")
  wait(5s)
  expect verdict(tab) == wet_warning
  tab.type("Speed", "135")
  expect verdict(tab) == "Umbrellas up, until the spin and the water settle."
}
