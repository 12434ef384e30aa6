import ./driver { Driver, down }
import ./samples { example_room }

const clear_field = "\x15"

test "two options whose names differ only at the end can be told apart" {
  ivory = "Hand-knotted silk rug, 240 x 300 cm, ivory"
  slate = "Hand-knotted silk rug, 240 x 300 cm, slate"
  var screen = Driver(example_room(), 6500)
  screen.go_to("Jute")
  screen.press("\r{clear_field}{ivory}\r\r" + down + "\r{clear_field}{slate}\r\r")
  screen.go_to(ivory)
  expect screen.shows(ivory) and not screen.shows(slate)
  screen.press(down)
  expect screen.shows(slate) and not screen.shows(ivory)
}
