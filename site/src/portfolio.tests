test "a portfolio is read back as it was saved" (saved: Portfolio) {
  expect from_text(json.encode(saved)) == saved
}

test "whichever design is spoiled, and however, only that one is set aside" (
  saved: Portfolio,
  title: Text,
) {
  spoiled = each(
    `{"hub_percent":101}`,
    `{"nozzles":[{"tile":3,"lean":71}]}`,
    `{"nozzles":[{"speed":60}]}`,
    `{"basins":[0,10,20,30,40,50,60]}`,
    `"a fountain"`,
    `null`,
  )

  var tree = json.parse(json.encode(saved)).tree()
  expect tree.put_at(["designs", title], json.parse(spoiled).tree())

  var rest = copy saved
  rest.designs.retain((other, _) => other != title)
  expect from_text(tree.json()) == rest
}

test "text that isn't a portfolio isn't read as one" {
  expect from_text(each("", "[]", `{"designs":`, `{"honors":7}`)) is none
}
