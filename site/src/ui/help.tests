import test_tabs { BrowserTab, css, open_tab }

with test_tabs

// What the page shows before and after a key, from a start that gives every key something to do.
fn effect_of(tab: BrowserTab, keys: Str, control: Str) -> (Text, Text) {
  if tab.is_visible("Close") { tab.click("Close") }
  if tab.attribute("Pause", "aria-pressed") == "false" { tab.click("Pause") }
  tab.click(if keys == "f" { "Guest" } else { "Floor" })
  tab.click("Start again")
  for title in ["6. Dry season", "7. State banquet"] { tab.type("Commission", title) }
  for button in ["Add a basin", "Add a basin", "Undo"] { tab.click(button) }
  tab.press_in(css("canvas"), "s")

  before = tab.screen()
  tab.press_in(control, keys.replace("mod", "ctrl"))
  (before, tab.screen())
}

test "every key in How to play does the same, whichever kind of control has the focus" {
  set_time_limit(5m)
  tab = open_tab("/")
  for command in commands {
    (before, after) = effect_of(tab, command.keys, css("canvas"))
    expect after != before

    // This button has no tooltip, which would take the first Escape to close itself.
    for control in ["Pump to the hub", "Receive them in turn", "Invite Earth", "Commission"] {
      expect effect_of(tab, command.keys, control) == (before, after)
    }
  }
}
