import extra/tui { display_width }
import ./charges { Rates }
import ./costs { Percent, Quantity }
import ./driver { Driver, clear_field, down, end, escape }
import ./model { cost_of }
import ./money { Price }
import ./samples { SmallAmount, example_room, extra, group, item, nested, package, rejected, room }
import ./scheme { max_nesting }

test "two options whose names differ only at the end can be told apart" {
  ivory = "Hand-knotted silk rug, 240 x 300 cm, ivory"
  slate = "Hand-knotted silk rug, 240 x 300 cm, slate"
  var screen = Driver(example_room(), 6500)
  screen.press_on("Jute", "\r{clear_field}{ivory}\r\r" + down + "\r{clear_field}{slate}\r\r")
  screen.go_to(ivory)
  expect screen.shows(ivory) and not screen.shows(slate)
  screen.press(down)
  expect screen.shows(slate) and not screen.shows(ivory)
}

// Where the named row is, and what shares its line and the screen with it.
data Setting {
  depth: Depth,
  rows_above: SmallAmount,
  is_crowded: Bool,
  is_group: Bool,
  is_extra: Bool,
  price: Price,
  quantity: Quantity?,
  discount: Percent?,
  rates: Rates?,
}

type Depth = Int where 1 <= it <= max_nesting
type ScreenWidth = Int where 50 <= it <= 120
type WordSize = Int where 1 <= it <= 90

// A screen with the cursor on a row that has this name.
fn screen_on(name: Str, setting: Setting, size: (Int, Int) = (80, 24)) -> Driver {
  var named = if setting.is_group {
    group(name, [])
  } else {
    item(name, 7, setting.quantity else 1)
  }

  named.discount = setting.discount
  nest = nested(setting.depth, if setting.is_extra { extra(named) } else { named })
  above = List.filled(3 * setting.rows_above, item("Tile", 1))
  below = List.filled(if setting.is_crowded { 30 } else { 0 }, item("Tile", 1))
  root = room([item("Piano", setting.price)] + above + [nest] + below)
  var screen = Driver(root, 5, size, setting.rates else Rates {})

  // Only the last step is taken by a key, which is much quicker.
  rows = screen.app.visible_rows()
  position = rows.find_where(row => row.name == name) else panic("it's there")
  screen.app.cursor = rows[position - 1].id
  screen.press(down)
  screen
}

// A name of just this many columns, which ends in a mark that nothing else on the screen has.
fn name_of(columns: Int, word_size: WordSize, is_wide: Bool) -> Text {
  word = (if is_wide { "絹" } else { "w" }).repeat(word_size)
  var name = ""
  for char in "{word} ".repeat(columns).chars {
    if display_width("{name}{char}") >= columns { break }
    name.push_char(char)
  }

  name + "#".repeat(columns - display_width(name))
}

fn unspaced(text: Str) -> Text { text.words().list().join("") }

// How often the text is on the screen, however its lines are broken.
fn Driver.times_shown(self, text: Str) -> Int { unspaced(@frame.text()).count(unspaced(text)) }

fn Driver.cursor_line(self) -> Text { ui.highlighted_text(@frame) }

fn expect_the_rest_in_view(screen: Driver, setting: Setting) {
  expect ["Agreed", "At least", "At most", "Budget 5.00"].all(total => screen.shows(total))
  root = screen.app.scheme().root
  expect screen.cursor_line()
    .contains(" {shown(cost_of(root, root.at(screen.app.current().route)))} ")
  expect screen.shows("before fee and tax.") == (screen.app.scheme().rates != Rates {})
  if setting.discount is some(percent) {
    expect screen.shows(
      if setting.is_group { "{briefly(percent)}% off" } else { "7.00, less {briefly(percent)}%" }
    )
  }

  if setting.quantity is some(quantity) and quantity != 1 and not setting.is_group {
    expect screen.shows("{briefly(quantity)} × 7.00")
  }

  expect screen.shows("cheapest finish is") and screen.shows("q finish")
}

test "on 80 by 24, the cursor's row has its whole name on the screen, up to 150 columns" (
  setting: Setting,
  word_size: WordSize,
  is_wide: Bool,
) {
  for columns in [1, 24, 42, 78, 79, 149, 150] {
    name = name_of(columns, word_size, is_wide)
    var screen = screen_on(name, setting)
    expect screen.times_shown(name) == 1
    expect_the_rest_in_view(screen, setting)

    // It's still there beside a notice, and while a row is carried.
    for keys in ["c", "m", "m"] {
      screen.press(keys)
      expect screen.times_shown(name) >= 1 and not screen.cursor_line().is_empty()
    }
  }
}

test "a name of any length leaves the totals, its row and its cheapest finish in view" (
  setting: Setting,
  word_size: WordSize,
) {
  expect_the_rest_in_view(screen_on(name_of(2000, word_size, false), setting), setting)
}

test "a long name takes the cursor's row off no screen that shows it with a short name" (
  setting: Setting,
  width: ScreenWidth,
) {
  for rows in 6..20 {
    short = screen_on("Rug", setting, (width, rows))
    long = screen_on(name_of(150, 9, false), setting, (width, rows))
    expect long.cursor_line().is_empty() == short.cursor_line().is_empty()
  }
}

test "on a screen of any usual width, a name is given below the rows only if its own row cuts it" (
  setting: Setting,
  width: ScreenWidth,
  is_wide: Bool,
) {
  set_time_limit(120s)

  // No row has room for 75 columns.
  for columns in 1..75 {
    name = name_of(columns, 9, is_wide)
    expect screen_on(name, setting, (width, 24)).times_shown(name) == 1
  }
}

test "the working is given for the cursor's row, and Enter still shows the price of one" {
  var screen = Driver(example_room(), 6500)
  screen.go_to("Lined linen")
  expect not screen.shows("×")
  screen.press("\r\r61.35\r" + "x14.5\r")
  expect screen.shows("This is 14.5 × 61.35.")
  screen.press_on("Curtains", "%25\r")
  expect screen.shows("This has 25% off.") and screen.cursor_line().contains(" 787.18 ")
  screen.press(down)
  expect screen.shows("14.5 × 61.35, less 25%") and screen.cursor_line().contains(" 667.18 ")
  screen.press("\r")
  expect screen.says("Amount 61.35")
  screen.press(escape)
  screen.press(down + each("", "c", "m"))
  expect screen.shows("1 × 160.00, less 25%") and screen.cursor_line().contains(" 120.00 ")
}

test "on 80 columns, an empty package's row says so once, whatever its name and its note" {
  (price, budget): (Price, Price?) = each((1, none), (9000, none), (9000, 5))
  is_left_out = each(false, true)
  for columns in 1..60 {
    name = name_of(columns, 9, false)
    empty = extra(package(name, []))
    set = package("Set", [if is_left_out { rejected(empty) } else { empty }])
    var screen = Driver(room([item("Piano", price), set]), budget)
    screen.press(end)
    expect screen.cursor_line().count("nothing in it yet") == 1
    expect screen.times_shown("nothing") == 1 and screen.times_shown(name) == 1
  }
}

test "an empty room isn't said to have nothing in it yet" {
  expect Driver(room([])).line("Room") == "▾ Room 0.00 0.00"
}
