// These tests run the real main on a simulated machine.
import server/scenarios { CommandResult, run_command }
import ../samples
import ../worlds { World }

const example: [u8] = embed "../../examples/diwali-sale.json"
const second_example: [u8] = embed "../../examples/diwali-sale-again.json"
const example_statement: [u8] = embed "../../examples/diwali-sale.txt"
const second_statement: [u8] = embed "../../examples/diwali-sale-again.txt"

fn with_tool(scene: fn()) {
  scenarios.run(main, autostart: false, files: [("in.json", sample_json())], scene)
}

fn sample_json() -> Text { json.encode(samples.campaign()) }

// Runs the command on the sample, with one piece of its JSON replaced.
fn run_edited(from: Str, to: Str) -> CommandResult {
  expect sample_json().contains(from)
  run_command("", input: sample_json().replace(from, to))
}

fn refusal(message: Str) -> CommandResult {
  CommandResult { exit_code: 1, stderr: "makegood: {message}\n" }
}

test "a file and standard input give the same answer" with scenarios {
  with_tool(() => {
    expect run_command("in.json").stdout.contains("₹40,000.00")
    expect run_command("", input: sample_json()) == run_command("in.json")
  })
}

test "the examples' statements" with scenarios {
  with_tool(() => {
    expect run_command("", input: example.utf8_lossy())
      == CommandResult { stdout: example_statement.utf8_lossy() }
    expect run_command("", input: second_example.utf8_lossy())
      == CommandResult { stdout: second_statement.utf8_lossy() }
  })
}

test "the example with a minimum has the row that README.md shows" with scenarios {
  input = example.utf8_lossy().replace(`"event"`, `"minimum_compensation": 20000, "event"`)
  row = "P2  Patna Rural    ₹57,456.36   25%  ₹20,000.00  20% small (25%), topped up by ₹5,635.91"
  with_tool(() => {
    expect run_command("", input: input).stdout.contains("\n{row}\n")
  })
}

test "--json prints the whole settlement" with scenarios {
  with_tool(() => {
    printed = run_command("--json", input: example.utf8_lossy()).stdout
    expect json.decode_strict<makegood.Settlement>(printed)
      == makegood.settle(json.decode<Campaign>(example))
    expect json.parse(printed).at("credit_note").json()
      == `{"by_district":{"Patna":35.92,"Gaya":0.01,"Purnia":36807.98},"total":36843.91}`
  })
}

test "--json has what's been given, and what to give the next run" with scenarios {
  with_tool(() => {
    first = json.parse(run_command("--json", input: example.utf8_lossy()).stdout)
    expect first.at("already_given").json() == "0.00" and first.at("overpaid").json() == `{}`
    expect first.at("carry_forward").decode<makegood.Given>()
      == json.decode<Campaign>(second_example).given
  })
}

test "the example is settled again, and has nothing new if its make-goods ran" {
  var campaign = json.decode_strict<Campaign>(second_example)
  missed = makegood.settle(campaign)
  expect missed.already_given == 88_877.82 and missed.replacement_value == 49_059.56
  expect missed.replacements.map(item => item.placement)
    == [makegood.Placement { ..campaign.open_space[2], height_cm: 15.1 }]
  expect missed.credit_note.by_district == Map.of_pairs([("Gaya", 316.99)])

  campaign.as_of.day = 25
  makegood.Placement { date, page, width_cm, height_cm, .. } = campaign.given.make_goods[1]
  campaign.ran["S2"] = :printed(makegood.Printed { date, page, width_cm, height_cm })
  ran = makegood.settle(campaign)
  expect ran.already_given == 138_254.37
  expect ran.replacements.is_empty() and ran.credit_note.total == 0
}

test "the command prints what the library returns" (world: World) with scenarios {
  input = json.encode(world.campaign())
  settlement = makegood.settle(world.campaign())
  with_tool(() => {
    expect run_command("", input: input)
      == CommandResult { stdout: statement.text(settlement, world.campaign().given) }
    printed = run_command("--json", input: input).stdout
    expect json.decode_strict<makegood.Settlement>(printed) == settlement
  })
}

// Runs the command on the sample, with this as its minimum. P3 ran a day late, which costs 2,000.
fn run_with_minimum(options: Str, minimum: Str?) -> CommandResult {
  var campaign = samples.campaign()
  campaign.ran["P3"] = samples.printed(4)
  field = minimum.map(amount => `,"minimum_compensation":` + amount) else ""
  expect json.encode(campaign).contains(`,"minimum_compensation":0.00`)
  run_command(options, input: json.encode(campaign).replace(`,"minimum_compensation":0.00`, field))
}

test "the minimum may be left out, and --json has each top-up" with scenarios {
  with_tool(() => {
    for (minimum, top_up) in [(some("2500.5"), "500.50"), (some("0"), "0.00"), (none, "0.00")] {
      printed = json.parse(run_with_minimum("--json", minimum).stdout)
      expect printed.at("assessments").items().map(item => item.at("top_up").json())
        == ["0.00", "0.00", top_up]
    }
  })
}

test "the statement says how much an ad was topped up by" with scenarios {
  with_tool(() => {
    expect run_with_minimum("", "9000").stdout
      .contains("₹9,000.00  1 day late (20%), topped up by ₹7,000.00\n")
    expect run_with_minimum("", each("0", "2000")) == run_with_minimum("", none)
  })
}

test "a minimum that's negative, or isn't whole paise, is refused" with scenarios {
  with_tool(() => {
    expect run_with_minimum("", each("-1", "-0.01"))
      == refusal("order.minimum_compensation: can't be negative")
    expect run_with_minimum("", "0.005")
      == refusal("order.minimum_compensation: must have at most 2 digits after the point")
  })
}

test "the order in `given` may be left out, but can't be another's or null" with scenarios {
  text = second_example.utf8_lossy()
  with_tool(() => {
    expect run_command("", input: text.replace(`"order": "RO-4417",`, ""))
      == CommandResult { stdout: second_statement.utf8_lossy() }
    expect run_command("", input: text.replace(`"order": "RO-4417"`, `"order": "RO-1"`))
      == refusal("what's given is for the order 'RO-1', but this order is 'RO-4417'")
    expect run_command("", input: text.replace(`"order": "RO-4417"`, `"order": null`))
      == refusal("given.order: is null")
  })
}

test "a missing file exits with 2" with scenarios {
  with_tool(() => {
    expect run_command("x")
      == CommandResult { exit_code: 2, stderr: "makegood: \"x\": no such file or folder\n" }
  })
}

test "bad input exits with 1, and says where it's wrong" with scenarios {
  with_tool(() => {
    expect run_edited("60000.00", "-1") == refusal("order.package_price: can't be negative")
    expect run_edited("60000.00", "0.005")
      == refusal("order.package_price: must have at most 2 digits after the point")
    expect run_edited(`"credit":{}`, `"credit":{"Gaya":-0.01}`)
      == refusal("given.credit.Gaya: can't be negative")
    expect run_edited(`"copies":50000`, `"copies":0`)
      == refusal("circulation.Patna Rural.copies: must be 1 to 100000000")
    expect run_edited(`"sports"`, `"front"`) == refusal("order.page_weights.front: appears twice")
    expect run_edited(`"advertiser"`, `"client"`)
      == refusal("order.client: line 1: the name at column 44 isn't allowed here")
    expect run_edited(`"edition":"Gaya"`, `"edition":"Ara"`)
      == refusal("P3: the edition 'Ara' has no circulation figure")
  })
}

test "each refusal tells the bureau what to mend" with scenarios {
  with_tool(() => {
    expect run_edited(`"id":"P2"`, `"id":"p1"`) == refusal("the id 'p1' is used twice")
    expect run_edited(`"front":200`, `"cover":200`)
      == refusal("P1: the page 'front' has no weight in the order")
    expect run_edited("2027-03-25", "2027-03-02")
      == refusal("P3: it's booked for after the campaign ends")
    expect run_edited(`"district":"Gaya"`, `"district":""`)
      == refusal("the edition 'Gaya' has no district")
    expect run_edited(`"district":"Gaya"`, `"district":"PATNA"`)
      == refusal("'Patna' and 'PATNA' spell one district two ways")
    expect run_edited(`"P2":`, `"P9":`) == refusal("P9: it's reported on, but isn't in the order")
    expect run_edited("2027-03-10", "2027-03-02")
      == refusal("P3: it's reported as printed after as_of")
    expect run_edited(`"sports"`, `"Front"`)
      == refusal("'front' and 'Front' spell one page two ways")

    too_much = `"credit":{"Gaya":92233720368547758.07,"Patna":0.01}`
    expect run_edited(`"credit":{}`, too_much) == refusal(
      "the shortfall plus what's overpaid is too large: the most is ₹92,23,37,20,36,85,47,758.07"
    )

    var campaign = samples.campaign()
    campaign.ran.clear()
    expect run_command("", input: json.encode(campaign))
      == refusal("P1: it was due by as_of, but nothing says whether it ran")
    campaign.order.placements.clear()
    expect run_command("", input: json.encode(campaign)) == refusal("the order has no placements")
  })
}

test "a number that's just past its limit is refused" with scenarios {
  with_tool(() => {
    expect run_edited(`"width_cm":8.0`, `"width_cm":200.1`)
      == refusal("order.smallest_replacement.width_cm: must be 0.1 to 200")
    expect run_edited(`"copies":50000`, `"copies":100000001`)
      == refusal("circulation.Patna Rural.copies: must be 1 to 100000000")
    expect run_edited(`"front":200`, `"front":10001`)
      == refusal("order.page_weights.front: must be 1 to 10000")
    expect run_edited(`"percent":20`, `"percent":101`)
      == refusal("fault_table[0].percent: must be 0 to 100")
  })
}

// One object of each kind in the second example, with its fields.
const objects: List<(Text, Text)> = [
  ("", "as_of order ran fault_table circulation open_space"),
  ("order", "id advertiser package_price page_weights campaign_ends event placements"),
  ("order", "smallest_replacement"),
  ("order/smallest_replacement", "width_cm height_cm"),
  ("order/placements/0", "id edition date page width_cm height_cm"),
  ("ran/P1", "outcome date page width_cm height_cm"),
  ("ran/P3", "outcome"),
  ("fault_table/0", "fault at_least percent"),
  ("circulation/Gaya", "district copies"),
  ("given", "make_goods credit"),
  ("given/make_goods/0", "id edition date page width_cm height_cm"),
]

fn example_tree() -> json.Tree {
  json.Tree.read_json(second_example.utf8_lossy()) else panic("the example is JSON")
}

fn path_to(object: Str, field: Str) -> List<Str> {
  object.split('/').filter(step => not step.is_empty()) + [field]
}

// A default for a field, such as an empty fault table, would change the money without a word.
test "every field is required" with scenarios {
  with_tool(() => {
    for (object, fields) in objects {
      for field in fields.words() {
        var input = example_tree()
        expect input.remove_at(path_to(object, field)) is not none
        run = run_command("", input: input.json())
        expect run.exit_code == 1
          and run.stdout == ""
          and run.stderr.ends_with("{field}: is needed\n")
      }
    }
  })
}

test "an unknown field is refused wherever it is" with scenarios {
  with_tool(() => {
    for (object, _) in objects {
      var input = example_tree()
      expect input.put_at(path_to(object, "note"), :null)
      run = run_command("", input: input.json())
      expect run.exit_code == 1
        and run.stdout == ""
        and run.stderr.contains("note: line 1: the name")
    }
  })
}

test "damaged input is settled or refused, and never crashes" (position: u16, new_byte: u8?) {
  var input = copy each(example, second_example)
  at = Int(position) % input.size
  if new_byte is some(byte) { input[at] = byte } else { input.truncate(at) }
  campaign = json.decode_strict<Campaign>(input) catch _ { return }
  settlement = makegood.settle(campaign) catch _ { return }
  expect statement.text(settlement, campaign.given).contains("Credit note")
}
