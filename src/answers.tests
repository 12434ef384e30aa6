import ./pricing { cheapest_with, price_of }
import ./rows { rows_of }
import ./samples { Sketch, sketched }
import ./scheme { Scheme }

test "choosing a row buys it, at the price that was shown for it" (sketch: Sketch) {
  before = sketched(sketch)
  for position, row in rows_of(before) {
    after = choose(before, row) catch :nothing_to_choose { before }
    expect rows_of(after)[position].standing == :agreed
    expect price_of(after, :cheapest) == cheapest_with(before, row.route)
    expect Scheme { root: after }.flaw() is none
  }
}

test "rejecting a row leaves out all that's in it" (sketch: Sketch) {
  before = sketched(sketch)
  for row in rows_of(before) {
    after = reject(before, row) catch _ { continue }
    expect rows_of(after).all(inner => inner.standing == :left_out or not inner.is_within(row))
    expect Scheme { root: after }.flaw() is none
  }
}
