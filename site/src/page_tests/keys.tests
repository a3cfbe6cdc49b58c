// The shortcuts. ui/help.tests tries each of them from every kind of control.
import test_tabs { css }
import ./helpers { has_piece_at, ledger, open_page, open_paused }

with test_tabs

test "the keyboard can add, select, remove and undo, and opens the help" {
  tab = open_page()
  tab.press("n")
  expect tab.is_visible("Nozzle 10") and tab.texts(css(".spare")) == ["2", "0"]
  tab.press("s")
  expect tab.is_visible("Basin 1")
  tab.press("backspace")
  expect tab.texts(css(".spare")) == ["2", "1"]
  tab.press("ctrl+z")
  expect tab.texts(css(".spare")) == ["2", "0"]
  tab.press("o")
  expect tab.is_visible("You hang still among the stars, and the drops fly straight.")
  tab.press("?")
  expect tab.is_visible("Select the next piece")
  tab.click("Close")
  expect not tab.is_visible("Select the next piece")
}

test "the keyboard can zoom in, pan, and zoom out again" {
  set_time_limit(2m)
  tab = open_page()
  expect has_piece_at(tab, 0.0, -0.2)
  for _ in 0..2 { tab.press_in(css("canvas"), "=") }
  expect not has_piece_at(tab, 0.0, -0.2) and not has_piece_at(tab, 0.0, 10.0)

  // At four times the size, each step is 60 cm. So this brings the lowest basin to the middle.
  for _ in 0..17 { tab.press("down") }
  expect has_piece_at(tab, 0.0, 9.95)
  tab.press("0")
  expect has_piece_at(tab, 0.0, -0.2) and not has_piece_at(tab, 0.0, 10.0)
}

test "the keys work just after choosing a commission, and so do the list's own" {
  set_time_limit(2m)
  tab = open_paused("2. Wide of the mark")
  expect tab.is_focused("Commission") and ledger(tab) == [4566, 1200, 30, 119, 85, 6000]
  tab.press("m")
  expect ledger(tab) == [4651, 1200, 30, 119, 0, 6000]
  tab.press("p")
  expect tab.attribute("Pause", "aria-pressed") == "false" and tab.value("Commission") == "1"
  tab.press("down")
  expect tab.value("Commission") == "2"
    and tab.texts(css(".invitation strong")) == ["Earth", "Mars"]
}
