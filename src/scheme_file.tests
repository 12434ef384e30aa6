import ./samples {
  Sketch, chosen, example_file, group, item, nested, package, rejected, room, sketched,
}
import ./scheme { Flaw, max_nesting }

fn read_back(root: Node) -> Scheme { decode(encode(Scheme { root })) }

fn with_contents(contents: Str) -> Text { `{"name":"Room","contents":[` + contents + "]}" }

test "a scheme reads back as it was written" (
  sketch: Sketch,
  budget: Price?,
  discount: Percent?,
  rates: Rates,
) {
  original = Scheme { root: Node { ..sketched(sketch), discount }, budget, rates }
  expect decode(encode(original)) == original
}

test "a file can be written by hand" {
  rug = `{"type":"group","name":"Rug","contents":[{"type":"item","name":"Jute","price":300,"answer":"yes"}]}`
  expect decode(with_contents(rug)).root == room([group("Rug", [chosen(item("Jute", 300))])])
}

test "a bad price, a bad name or an unknown field is refused" {
  fields = each(
    `"name":"Lamp","price":-1`,
    `"name":"Lamp","price":1.005`,
    `"name":" ","price":1`,
    `"name":"\u001b[2J","price":1`,
    `"name":"Lamp","price":1,"colour":"red"`,
  )
  expect decode(with_contents(`{"type":"item",` + fields + "}")) fails json.Error { .. }
}

fn refusal(file: Str) -> Text {
  _ = decode(file) catch e { return "{e}" }
  panic("it's refused")
}

test "an unknown field is named with its place, at any depth and in any kind of row" {
  (opening, field) = each(
    (`{"type":"item","name":"Lamp",`, "prcie"),
    (`{"type":"item","name":"Lamp","price":1,`, "côté"),
    (`{"type":"group","name":"Rug","contents":[],`, "anwser"),
    (`{"type":"package","name":"Set",`, "contnets"),
  )
  vase = `{"type":"item","name":"Vase","price":40}`
  var nest = "{opening}\"{field}\":1}", place = "contents[1].{field}"
  for _ in 1..=max_nesting {
    expect refusal(with_contents("{vase},{nest}")).starts_with("\"{place}\": ")
    nest = `{"type":"package","name":"Box","contents":[` + "{vase},{nest}]}"
    place = "contents[1].{place}"
  }
}

test "an unknown field of the room is named, and a name can't send codes to the terminal" {
  expect refusal(`{"name":"Room","bugdet":1,"contents":[]}`).starts_with(`"bugdet": `)
  said = refusal("\{\"name\":\"Room\",\"a\u{9b}\u{202e}z\":1,\"contents\":[]}")
  expect said.contains("z\": isn't known")
    and not said.char_list().any(char => char.is_unsafe_to_print())
}

type Length = Int where 0 <= it <= 300
type Depth = Int where 0 <= it <= max_nesting

test "an unknown field of any length is named, on the room or on any row" (
  length: Length,
  depth: Depth,
) {
  // It begins as a known field does.
  field = "n" + each("x", "é", ".").repeat(length) + each("", "...")
  var inside = `"name":"Box","contents":[],` + "\"{field}\":1", place = field
  for _ in 0..each(0, depth) {
    inside = `"name":"Box","contents":[{"type":"package",` + inside + "}]"
    place = "contents[0].{place}"
  }

  // A message has room for about 1,000 bytes of a place.
  said = refusal("\{{inside}}")
  expect said.starts_with("\"{place}\": isn't known".first_bytes(1000))
}

test "an unknown field is named even if it's there twice" {
  expect refusal(`{"name":"Room","todo...":1,"todo...":2,"contents":[]}`).starts_with(`"todo...": `)
}

test "answers that can't all have been given are refused" {
  (jute, wool) = (item("Jute", 300), item("Wool", 900))
  expect read_back(room([group("Rug", [chosen(jute), chosen(wool)])])) fails Flaw {
    problem: :two_picks,
    ..,
  }

  expect read_back(room([group("Rug", [rejected(jute), rejected(wool)])])) fails Flaw {
    problem: :all_ruled_out,
    ..,
  }

  expect read_back(room([rejected(jute)])) fails Flaw { problem: :answered_part, .. }
}

test "the deepest outline that's allowed reads back" {
  nest = nested(max_nesting, item("Pea", 1))
  expect read_back(room([nest])).root == room([nest])
  expect read_back(room([package("Box", [nest])])) fails Flaw { problem: :too_deep, .. }
}

test "a scheme with no quantity, discount, fee or tax is saved without them" {
  // The example was written by hand, without the cents that a save has always had.
  expect encode(decode(example_file)).replace(".00", "").bytes == example_file
}

test "a quantity is saved as a number" {
  expect encode(Scheme { root: room([item("Linen", 61.35, 14.5)]) }).contains(`"quantity": 14.50`)
}

test "a row that breaks a limit is refused with its place, at any depth" {
  (row, field) = each(
    (`{"type":"item","name":"Linen","price":1,"quantity":0}`, ".quantity"),
    (`{"type":"item","name":"Linen","price":1,"quantity":1.125}`, ".quantity"),
    (`{"type":"item","name":"Linen","price":1,"quantity":10000}`, ".quantity"),
    (`{"type":"group","name":"Seating","quantity":2,"contents":[]}`, ".quantity"),
    (`{"type":"item","name":"Linen","price":500000000000,"quantity":2}`, ""),
    (`{"type":"item","name":"Jute","price":1,"discount":101}`, ".discount"),
    (`{"type":"package","name":"Set","discount":-5,"contents":[]}`, ".discount"),
  )
  var nest = Text(row), place = "contents[0]{field}"
  for _ in 1..=max_nesting {
    expect refusal(with_contents(nest)).starts_with("\"{place}\": ")
    nest = `{"type":"package","name":"Box","contents":[` + "{nest}]}"
    place = "contents[0].{place}"
  }
}
