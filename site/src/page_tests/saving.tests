// What the browser keeps, and what two tabs share.
import test_tabs { BrowserTab, becomes_true, css }
import ./helpers { honors, open_page, readings, select }

with test_tabs

test "two tabs on one commission build on each other's work, and neither can undo the other's" {
  first = open_page()
  first.type("Commission", "7. State banquet")
  second = open_page()
  second.click("Add a basin")
  first.click("Add a nozzle")
  first.click("Add a nozzle")
  expect second.texts(css(".spare")) == ["0", "3"] and second.is_disabled("Undo")
  second.click("Add a basin")
  first.reload()
  expect first.texts(css(".spare")) == ["0", "2"]
}

test "another tab's work on another commission leaves this one's undo and selection alone" {
  (first, second) = (open_page(), open_page())
  first.click("Add a nozzle")
  second.type("Commission", "7. State banquet")
  second.click("Add a basin")
  expect first.is_visible("Nozzle 10") and not first.is_disabled("Undo")
}

test "a browser that can't save keeps the work on the screen, and saves it once it can" {
  tab = open_page()
  tab.set_storage_full(true)
  tab.press("n")
  tab.type("Commission", "7. State banquet")
  tab.click("Add a basin")
  tab.type("Commission", "1. Open house")
  expect tab.texts(css(".spare")) == ["2", "0"]
  tab.set_storage_full(false)
  tab.click("Add a nozzle")
  tab.reload()
  expect tab.texts(css(".spare")) == ["1", "0"]
  tab.type("Commission", "7. State banquet")
  expect tab.texts(css(".spare")) == ["2", "3"]
}

// ## The saved text

// These tests spell it out, to pin down its format and to break its rules.
fn reload_with(tab: BrowserTab, saved: Str) {
  tab.store(:local, "portfolio", saved)
  tab.reload()
}

fn first_puzzle_with(nozzles: Str) -> Text {
  `{"open":"Wide of the mark","designs":{"Wide of the mark":{"basins":[9],"nozzles":`
    + nozzles
    + `}}}`
}

test "a reload keeps the design and the check mark, but the seal has to be earned again" {
  tab = open_page()
  tab.type("Commission", "2. Wide of the mark")
  select(tab, "Nozzle 1")
  tab.click("Remove")
  tab.reload()
  expect tab.texts(css(".spare")) == ["1", "0"]

  reload_with(tab, first_puzzle_with(`[{"tile":110,"lean":0,"speed":135}]`))
  expect becomes_true(15s, () => tab.is_visible("This design has passed."))
  tab.reload()
  expect honors(tab) == ["2. Wide of the mark ✓"]
  expect tab.count(css(".sealed")) == 0
}

test "a saved design that breaks the rules is set aside" {
  nozzles = each(`[{"tile":1},{"tile":5}]`, `[{"tile":500}]`)
  tab = open_page()
  reload_with(tab, first_puzzle_with(nozzles))
  tab.press("s")
  expect tab.texts(css(".invitation strong")) == ["Earth"] and tab.texts(css(".spare"))[0] == "0"
  expect readings(tab) == ["330°", "straight up", "13.5 m/s", "50% full"]
}

test "one saved design that can't be read doesn't take the others or the check marks with it" {
  saved = `{"open":"Two homes","honors":["Open house"],"designs":`
    + `{"Two homes":{"basins":[1,20]},"Dry season":{"hub_percent":101}}}`
  tab = open_page()
  reload_with(tab, saved)
  expect honors(tab) == ["1. Open house ✓"] and tab.texts(css(".spare")) == ["1", "0"]
  tab.type("Commission", "6. Dry season")
  tab.reload()
  expect honors(tab) == ["1. Open house ✓"] and readings(tab) == ["50% full"]
  tab.type("Commission", "3. Two homes")
  expect tab.texts(css(".spare")) == ["1", "0"]
  expect tab.stored(:local, "portfolio.replaced") == saved
}
