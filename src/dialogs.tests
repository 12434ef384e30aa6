import ./driver { Driver }
import ./outline { Node }
import ./samples { chosen, group, item, rejected, room }

// A book of swatches, of which the client has ruled out some and picked the last.
fn fabrics(ruled_out: Size, passed_over: Size) -> Node {
  swatches = List.filled_by(ruled_out + passed_over, number => {
    swatch = item("Swatch {number}", 10)
    if number < ruled_out { rejected(swatch) } else { swatch }
  })

  room([group("Fabric", swatches + [chosen(item("Velvet", 20))])])
}

test "a long warning still names the pick that would go, and says how to answer" {
  var screen = Driver(fabrics(25, 4))
  screen.go_to("Fabric")
  screen.press("t")
  expect screen.shows("“Velvet” would no longer be the client's choice.")
  expect screen.shows("enter go ahead") and screen.shows("escape leave it as it is")
}
