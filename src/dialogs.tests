import ./driver { Driver, down }
import ./outline { Node }
import ./samples { chosen, group, item, rejected, room }

// A book of swatches, of which the client has ruled out some and picked the last.
fn fabrics(ruled_out: Size, passed_over: Size) -> Node {
  swatches = List.filled_by(ruled_out + passed_over, number => {
    swatch = item("Swatch {number}", 10)
    if number < ruled_out { rejected(swatch) } else { swatch }
  })

  room([group("Fabric", swatches + [chosen(item("Velvet", 20))])])
}

test "a long warning still names the pick that would go, and says how to answer" {
  var screen = Driver(fabrics(25, 4))
  screen.press_on("Fabric", "t")
  expect screen.shows("“Velvet” would no longer be the client's choice.")
  expect screen.shows("enter go ahead") and screen.shows("escape leave it as it is")
}

type Count = Int where 0 <= it <= 40
type Columns = Int where 60 <= it <= 120
type Rows = Int where 10 <= it <= 40

test "a warning of any length opens on the pick, keeps its figures and keys in view, and can all be read" (
  ruled_out: Count,
  passed_over: Count,
  columns: Columns,
  rows: Rows,
) {
  var screen = Driver(fabrics(ruled_out, passed_over), none, (columns, rows))
  screen.press_on("Fabric", "t")
  expect screen.shows("“Velvet” would no longer be the client's choice.")

  var seen = ""
  for _ in 0..=ruled_out + passed_over {
    expect screen.shows("enter go ahead") and screen.shows("escape leave it as it is")
    if ruled_out + passed_over > 0 {
      expect screen.shows("Agreed would go from 20.00 to {20 + 10 * (ruled_out + passed_over)}.00.")
    }

    seen.add(screen.frame.text())
    screen.press(down + down)  // A row may take two lines.
  }

  for number in 0..ruled_out + passed_over { expect seen.contains("“Swatch {number}”") }
}
