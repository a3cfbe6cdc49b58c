test "a finger that lifts where it landed is a tap, unless it's pinching or came to stop the page" {
  var touch = Touch.of(PointerEvent { touch: true })
  expect not touch.accept(87, false)
  expect touch.tapped(false) == 87 and touch.tapped(true) is none
  touch.brake()
  expect touch.tapped(false) is none
}
