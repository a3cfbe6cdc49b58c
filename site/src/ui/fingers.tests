test "a finger that lifts where it landed is a tap, unless it's pinching or came to stop the page" {
  var finger = SliderTouch(PointerEvent { touch: true })
  expect not finger.accept(87, false)
  expect finger.tapped(false) == 87 and finger.tapped(true) is none
  finger.brake()
  expect finger.tapped(false) is none
}
