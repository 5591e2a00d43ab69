import makegood { Campaign, Edition, Price }
import /tests/helpers { statement_of }
import ../histories { History }
import ../samples { march, printed, space }
import ../worlds { World }

expect rupees(0) == "₹0.00"
expect rupees(999.99) == "₹999.99"
expect rupees(1000) == "₹1,000.00"
expect rupees(100_000) == "₹1,00,000.00"
expect rupees(123_456_789.05) == "₹12,34,56,789.05"

test "a campaign without faults says so" {
  statement = statement_of(samples.campaign())
  expect statement.count("no fault") == 3
  expect statement.contains("Replacement schedule\nNone\n\nCredit note\nNone\n")
}

test "what's been given is shown if anything is listed, even a credit of 0" {
  var campaign = samples.campaign()
  expect not statement_of(campaign).contains("given")

  campaign.given.credit["Gaya"] = 0
  expect statement_of(campaign).contains("Earlier make-goods\nNone\n\nDistricts\nNone\n")
  expect statement_of(campaign).lines().last_items(4).map(cells).map(row => row[0])
    == ["Already given", "Replacement value", "Credit", "Overpaid"]
}

test "a tiny loss of size, and an ad after the event, are put in words" {
  var campaign = samples.campaign()
  campaign.order.event = march(5)
  campaign.ran["P1"] = printed(6, "front")
  campaign.ran["P2"] = printed(2, height_cm: 19.9)
  expect makegood.settle(campaign).assessments
      .map(item => what_ran(item.status, item.days_early, item.faults, item.top_up))
    == ["ran after the event", "under 1% small (0%)", "no fault"]
}

test "a top-up ends the row of a placement, and never of a make-good" {
  var campaign = samples.campaign()
  campaign.order.minimum_compensation = 12_000
  campaign.fault_table[0].percent = 10
  campaign.ran["P1"] = printed(2, "front")
  campaign.ran["P2"] = :missed
  campaign.given.make_goods = [space("M1", "Patna City", 8)]
  campaign.ran["M1"] = printed(9, height_cm: 9)

  reading = read_statement(statement_of(campaign), has_given: true)
  expect reading.placements.map(row => row[5])
    == ["1 day late (10%), topped up by ₹8,000.00", "never ran", "no fault"]
  expect reading.make_goods.map(row => row[6]) == ["1 day late (10%), 10% small (25%)"]
}

test "a name can't add a line to the statement" {
  var campaign = samples.campaign()
  lines = statement_of(campaign).lines().size
  campaign.order.advertiser = "A\nCredit ₹9"
  campaign.order.placements[2].id = "B\nCredit ₹9"
  campaign.ran["B\nCredit ₹9"] = printed(3)
  _ = campaign.ran.swap_remove("P3")
  expect statement_of(campaign).lines().size == lines
}

test "no name, wherever it's printed, can add a line or reach the terminal" (generated: Text) {
  name = "A" + each("\n", "\r", "\u{1B}[1A", "\u{2028}", "\u{202E}", generated) + "B"
  var campaign = samples.campaign()
  (campaign.order.id, campaign.order.advertiser) = (name, name)
  campaign.order.page_weights[name] = 100
  campaign.circulation[name] = Edition { district: name, copies: 1000 }
  campaign.order.placements = [space(name, name, 1)]
  campaign.ran = Map.of_pairs([(name, :missed)])
  campaign.open_space = [space("S{name}", name, 11, name, height_cm: 5)]

  statement = statement_of(campaign)
  expect statement.split_text("\n\n").map(section => section.lines().size) == [1, 3, 3, 3, 4]
  expect statement.chars.all(char => char == '\n' or not char.is_unsafe_to_print())

  campaign.given = makegood.settle(campaign).carry_forward
  second = statement_of(campaign)
  expect second.split_text("\n\n").map(section => section.lines().size) == [1, 3, 3, 3, 2, 2, 6]
  expect second.chars.all(char => char == '\n' or not char.is_unsafe_to_print())
}

// The rest of this file reads a statement as the advertiser would, with none of the code that
// wrote it.

// Reads an amount such as ₹12,34,567.89, and expects its commas to be in the right places.
fn amount_in(cell: Str) -> Rupees {
  number = cell.strip_prefix("₹") else panic("'{cell}' isn't an amount")
  (whole, paise) = number.cut('.')
  expect paise?.size == 2
  expect whole == "0" or not whole.starts_with("0")

  groups = whole.split(',').list()
  for at, group in groups {
    full_size = if at == groups.size - 1 { 3 } else { 2 }
    expect if at == 0 { 1 <= group.size <= full_size } else { group.size == full_size }
  }

  Rupees.read(number.replace(",", "")) else panic("'{cell}' isn't an amount")
}

test "any amount reads back" (amount: Price) { expect amount_in(rupees(amount)) == amount }

type Row = List<Text>

data Reading {
  title: Text,
  placements: List<Row>,
  make_goods: List<Row>,
  districts: List<Row>,
  schedule: List<Row>,
  credits: List<Row>,
  totals: List<Row>,
}

// Two or more spaces end a cell.
fn cells(line: Str) -> Row {
  line.split_text("  ").filter(cell => not cell.is_empty()).map(cell => Text(cell.trim()))
}

// Returns the rows of a table. One that has none has to say so.
fn rows_under(section: Str, heading: Str, columns: Str) -> List<Row> {
  lines = section.lines()
  expect lines[0] == heading
  if lines[1..] == ["None"] { return [] }

  expect cells(lines[1]).join("|") == columns and lines.size > 2
  lines[2..].map(cells)
}

fn read_statement(statement: Str, has_given: Bool) -> Reading {
  var parts = statement.split_text("\n\n").list()
  var make_goods = List<Row>(), districts = List<Row>()
  if has_given {
    make_goods = rows_under(
      parts.remove(2),
      "Earlier make-goods",
      "Id|Edition|Date|Value|Lost|Counts for|What ran",
    )
    districts =
      rows_under(parts.remove(2), "Districts", "District|Shortfall|Given|Still owed|Overpaid")
  }

  [title, booked, schedule, credit_note, last] = parts else panic("five parts are always there")
  Reading {
    title,
    placements: rows_under(booked, "Placements", "Id|Edition|Share|Lost|Shortfall|What ran"),
    make_goods,
    districts,
    schedule: rows_under(
      schedule,
      "Replacement schedule",
      "Date|Slot|District|Edition|Page|Size|Value",
    ),
    credits: rows_under(credit_note, "Credit note", "District|Credit"),
    totals: last.lines().map(cells),
  }
}

// Reads words such as "3 days late (50%)". A wrong page's degree isn't printed, so it's read as 0.
fn fault_in(phrase: Str) -> Fault {
  (words, cost) = phrase.cut_text(" (")
  percent = cost?.strip_suffix("%)")?.to_int() else panic("'{phrase}' has no percentage")
  number = words[..words.find_in(ascii_set("% ")) else 0].to_int() else 0
  if words == "wrong page" {
    Fault { kind: :wrong_page, degree: 0, percent }
  } else if words == if number == 0 { "under 1% small" } else { "{number}% small" } {
    Fault { kind: :small, degree: number, percent }
  } else {
    expect words == if number == 1 { "1 day late" } else { "{number} days late" }
    Fault { kind: :late, degree: number, percent }
  }
}

fn outcome_in(cell: Str) -> (Status, List<Fault>) {
  match cell {
    "not due yet" => (:pending, [])
    "never ran" => (:missed, [])
    "ran after the event" => (:after_event, [])
    "no fault" => (:printed, [])
    else => (:printed, cell.split_text(", ").map(fault_in))
  }
}

// Returns the days that the cell begins with, and the rest of it. 0 days aren't printed.
fn days_early_in(cell: Str) -> (Int, Str) {
  (words, after) = cell.cut_text(" early, ")
  rest = after else return (0, cell)
  days = words.cut(' ').0.to_int() else panic("'{cell}' doesn't begin with a number")
  expect days > 0 and words == if days == 1 { "1 day" } else { "{days} days" }
  (days, rest)
}

// A top-up comes last, and one of 0 isn't printed.
fn what_ran_in(cell: Str) -> (Int, Status, List<Fault>, Rupees) {
  (days_early, rest) = days_early_in(cell)
  (outcome, added) = rest.cut_text(", topped up by ")
  (status, faults) = outcome_in(outcome)
  top_up = added.map(amount_in)
  expect top_up != 0
  (days_early, status, faults, top_up else 0)
}

fn as_printed(listed: [Fault]) -> List<Fault> {
  listed.map(fault => if fault.kind == :wrong_page { Fault { ..fault, degree: 0 } } else { fault })
}

// Reads the parts that every statement has, and returns the rest for the caller to compare.
fn expect_the_rows(campaign: Campaign, settlement: Settlement) -> Reading {
  has_given = campaign.given.make_goods.size + campaign.given.credit.size > 0
  reading = read_statement(text(settlement, campaign.given), has_given)
  expect reading.title == "Order RO-1 for Ganga Mela, as of {campaign.as_of}"

  expect reading.placements.size == settlement.assessments.size
  for at, item in settlement.assessments {
    [id, edition, share, lost, shortfall, outcome] =
      reading.placements[at] else panic("a placement has six cells")
    expect (id, edition, lost) == (item.placement, item.edition, "{item.lost_percent}%")
    expect amount_in(share) == item.share and amount_in(shortfall) == item.shortfall
    expect what_ran_in(outcome)
      == (item.days_early, item.status, as_printed(item.faults), item.top_up)
  }

  expect reading.schedule.size == settlement.replacements.size
  for at, item in settlement.replacements {
    [date, id, district, edition, page, size, value] =
      reading.schedule[at] else panic("a replacement has seven cells")
    ad = item.placement
    expect (date, id, district, edition, page)
      == ("{ad.date}", ad.id, item.district, ad.edition, ad.page)
    expect size == "{ad.width_cm} x {ad.height_cm} cm" and amount_in(value) == item.value
  }

  expect reading.credits.map(row => (row[0], amount_in(row[1])))
    == settlement.credit_note.by_district.map((district, credit) => (district, Rupees(credit)))
  reading
}

test "a statement's rows and totals are the settlement's" (world: World, names_order: Bool) {
  var campaign = world.campaign()
  if names_order { campaign.given.order = campaign.order.id }
  settlement = makegood.settle(campaign)
  reading = expect_the_rows(campaign, settlement)
  expect reading.totals.map(row => (row[0], amount_in(row[1]))) == [
    ("Package price", campaign.order.package_price),
    ("Shortfall", settlement.shortfall),
    ("Replacement value", settlement.replacement_value),
    ("Credit", settlement.credit_note.total),
  ]
}

test "an advertiser who adds up the printed columns gets the printed totals" (world: World) {
  reading = read_statement(statement_of(world.campaign()), has_given: false)
  [price, shortfall, replaced, credit] =
    reading.totals.map(row => amount_in(row[1])) else panic("there are four totals")
  expect reading.placements.sum(row => amount_in(row[2])) == price
  expect reading.placements.sum(row => amount_in(row[4])) == shortfall
  expect reading.schedule.sum(row => amount_in(row[6])) == replaced
  expect reading.credits.sum(row => amount_in(row[1])) == credit
  expect replaced + credit == shortfall
}

// Gaya is listed, so that the statement has the parts about what's been given.
fn with_credit_listed(history: History) -> Campaign {
  var campaign = history.campaign()
  if campaign.given.make_goods.is_empty() { _ = campaign.given.credit.get_or_insert("Gaya", 0) }
  campaign
}

test "a later statement's rows and totals are the settlement's" (history: History) {
  campaign = with_credit_listed(history)
  settlement = makegood.settle(campaign)
  reading = expect_the_rows(campaign, settlement)

  expect reading.make_goods.size == campaign.given.make_goods.size
  for at, item in settlement.make_goods {
    [id, edition, date, value, lost, counts_for, outcome] =
      reading.make_goods[at] else panic("a make-good has seven cells")
    ad = campaign.given.make_goods[at]
    expect (id, edition, date, lost) == (ad.id, ad.edition, "{ad.date}", "{item.lost_percent}%")
    expect amount_in(value) == item.value and amount_in(counts_for) == item.counts_for
    expect what_ran_in(outcome) == (item.days_early, item.status, as_printed(item.faults), 0)
  }

  expect reading.districts.map(row => row[0]) == settlement.districts.keys()
  for row in reading.districts {
    item = settlement.districts[row[0]]
    expect row[1..].map(amount_in) == [item.shortfall, item.given, item.still_owed, item.overpaid]
  }

  expect reading.totals.map(row => (row[0], amount_in(row[1]))) == [
    ("Package price", campaign.order.package_price),
    ("Shortfall", settlement.shortfall),
    ("Already given", settlement.already_given),
    ("Replacement value", settlement.replacement_value),
    ("Credit", settlement.credit_note.total),
    ("Overpaid", settlement.overpaid_total),
  ]
}

test "a later statement's columns add up too" (history: History) {
  reading = read_statement(statement_of(with_credit_listed(history)), has_given: true)
  [_, shortfall, given, replaced, credit, overpaid] =
    reading.totals.map(row => amount_in(row[1])) else panic("there are six totals")
  expect reading.districts.sum(row => amount_in(row[1])) == shortfall
  expect reading.districts.sum(row => amount_in(row[2])) == given
  expect reading.districts.sum(row => amount_in(row[3])) == replaced + credit
  expect reading.districts.sum(row => amount_in(row[4])) == overpaid
  expect given + replaced + credit == shortfall + overpaid
}

// This goes by the generated days, so it notices what the settlement leaves out too.
test "a row begins with the days by which its ad was early, if it was" (history: History) {
  reading = read_statement(statement_of(with_credit_listed(history)), has_given: true)
  outcomes = reading.placements.map(row => row[5]) + reading.make_goods.map(row => row[6])
  for at, booking in history.world.bookings() + history.make_goods().map(item => item.booking) {
    days = if booking.report is :printed(ad) { max(booking.ad.day - ad.day, 0) } else { 0 }
    expect days_early_in(outcomes[at]).0 == days
  }
}
