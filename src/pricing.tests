import ./model { completions }
import ./samples {
  Sketch, chosen, discounted, extra, group, item, package, rejected, room, sketched, small_room,
}
import ./scheme { Scheme }

fn range(node: Node) -> (Money, Money) { (price_of(node, :cheapest), price_of(node, :dearest)) }

test "every branch has a cheapest and a dearest outcome" {
  root = small_room()
  expect range(root) == (1600, 4450)
  expect root.children.map(part => range(part))
    == [(300, 300), (1000, 2400), (300, 900), (850, 850)]
}

test "answers narrow the range" {
  expect range(group("Rug", [item("Jute", 300), chosen(item("Wool", 900))])) == (900, 900)
  expect range(group("Rug", [rejected(item("Jute", 300)), item("Wool", 900)])) == (900, 900)
  expect range(room([chosen(extra(item("Lamp", 150)))])) == (150, 150)
}

test "a pick inside a rejected package doesn't count" {
  corner = package("Corner", [item("Lamp", 150), group("Chair", [chosen(item("Oak", 700))])])
  expect range(room([item("Paint", 300), rejected(extra(corner))])) == (300, 300)
}

test "an empty package or group costs nothing" {
  expect range(room([package("Desk", []), group("Chair", [])])) == (0, 0)
}

test "the range is that of all the completions" (sketch: Sketch) {
  root = sketched(sketch)
  totals = completions(root).map(way => way.total)
  expect totals.min() == price_of(root, :cheapest) and totals.max() == price_of(root, :dearest)
}

test "an option dims only once it costs a cent too much" {
  // The velvet set needs 2,000 for its sofa, 300 for paint and 300 for the cheaper rug.
  expect Scheme { root: small_room(), budget: 2600 }.excess_with([1, 1]) is none
  expect Scheme { root: small_room(), budget: 2599.99 }.excess_with([1, 1]) == 0.01
}

test "an extra inside an option needs that option too" {
  expect cheapest_with(small_room(), [1, 1, 1]) == 3000
}

test "an option that was passed over is priced in place of the pick" {
  root = room([
    chosen(extra(item("Lamp", 150))),
    group("Rug", [item("Jute", 300), chosen(item("Wool", 900))]),
  ])
  expect cheapest_with(root, [1, 0]) == 450 and cheapest_with(root, [1, 1]) == 1050
}

test "an item in a rejected package is priced with all of its package" {
  corner = package("Corner", [item("Lamp", 150), item("Chair", 700)])
  expect cheapest_with(room([item("Paint", 300), rejected(extra(corner))]), [1, 0]) == 1150
}

test "an item takes the nearest discount, even if that's 0, and discounts never combine" {
  set = package("Set", [
    item("Sofa", 2000),
    discounted(25, item("Stool", 400)),
    discounted(0, item("Legs", 100)),
  ])
  root = discounted(50, room([item("Paint", 300), discounted(10, set)]))
  expect price_at(root, [0], :cheapest) == 150
  expect [0, 1, 2].map(part => price_at(root, [1, part], :cheapest)) == [1800, 300, 100]
  expect range(root) == (2350, 2350)
}

test "a discount can change which option is the cheapest" {
  root =
    room([group("Rug", [item("Jute", 300), discounted(75, package("Wool", [item("Kilim", 900)]))])])
  expect range(root) == (225, 300) and cheapest_with(root, [0, 1, 0]) == 225
}
