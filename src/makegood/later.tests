// The owner's cases for a later settlement and its statement, each of which changes one small
// campaign.
import json
import makegood { AdSize, Campaign, Edition, FaultRule, Length, Order, Outcome, Placement, Price }
import makegood { Printed, Rupees }
import time { Date }
import ./statement

fn october(day: Int) -> Date { Date.of(2027, 10, day) else panic("October has no such day") }

// Each square centimetre is worth 125.
fn space(
  id: Str,
  day: Int,
  width_cm: Length = 16,
  height_cm: Length = 25,
  edition: Str = "Gaya",
) -> Placement {
  Placement { id, edition, date: october(day), page: "inside", width_cm, height_cm }
}

fn printed(day: Int, width_cm: Length = 16, height_cm: Length = 25) -> Outcome {
  :printed(Printed { date: october(day), page: "inside", width_cm, height_cm })
}

// P1 was missed, so Gaya's shortfall is its whole share, 50,000. Nothing has been given.
fn first(minimum: Price = 0) -> Campaign {
  Campaign {
    as_of: october(26),
    order: Order {
      id: "RO-1",
      advertiser: "Ganga Mela",
      package_price: 100_000,
      page_weights: Map.of_pairs([("inside", 100)]),
      campaign_ends: october(31),
      event: october(27),
      smallest_replacement: AdSize { width_cm: 8, height_cm: 10 },
      placements: [space("P1", 15), space("P2", 15, edition: "Ara")],
      minimum_compensation: minimum,
    },
    ran: Map.of_pairs([("P1", :missed), ("P2", printed(15))]),
    fault_table: [
      FaultRule { fault: :late, at_least: 1, percent: 10 },
      FaultRule { fault: :late, at_least: 3, percent: 50 },
      FaultRule { fault: :small, at_least: 10, percent: 5 },
    ],
    circulation: Map.of_pairs([
      ("Gaya", Edition { district: "Gaya", copies: 80_000 }),
      ("Gaya Rural", Edition { district: "Gaya", copies: 80_000 }),
      ("Ara", Edition { district: "Ara", copies: 80_000 }),
    ]),
    open_space: [],
  }
}

// Lists a make-good, and reports that it ran at its size.
fn give(edit campaign: Campaign, take ad: Placement, days_late: Int = 0) {
  campaign.ran[ad.id] = printed(ad.date.day + days_late, ad.width_cm, ad.height_cm)
  campaign.given.make_goods.push(ad)
}

fn counted(campaign: Campaign) -> List<Price> {
  makegood.settle(campaign).make_goods.map(item => item.counts_for)
}

// Returns the new credit and what's overpaid, by district. No replacement is expected.
fn settled(campaign: Campaign) -> (Map<Text, Price>, Map<Text, Price>) {
  settlement = makegood.settle(campaign)
  expect settlement.replacements.is_empty()
  (settlement.credit_note.by_district, settlement.overpaid)
}

fn gaya(amount: Price) -> Map<Text, Price> { Map.of_pairs([("Gaya", amount)]) }

fn statement_of(campaign: Campaign) -> Text {
  statement.text(makegood.settle(campaign), campaign.given)
}

// Returns the last cell of an ad's row in the statement.
fn what_ran(campaign: Campaign, id: Str) -> Text {
  text = statement_of(campaign)
  row = text.lines().first_where(line => line.starts_with("{id} ")) else panic("{id} has no row")
  row.split_text("  ").last() else panic("a row has cells")
}

test "a late make-good doesn't earn the minimum again" {
  var campaign = first(minimum: 12_000)
  give(edit campaign, space("S1", 21), days_late: 1)
  expect counted(campaign) == [45_000] and what_ran(campaign, "S1") == "1 day late (10%)"
  expect settled(campaign) == (gaya(5000), Map())
}

test "a placement is topped up, and its late make-good isn't" {
  var campaign = first(minimum: 12_000)
  campaign.ran["P1"] = printed(16)
  give(edit campaign, space("S1", 22, 8, 12), days_late: 1)
  booked = makegood.settle(campaign).assessments[0]
  expect booked.shortfall == 12_000 and booked.top_up == 7000
  expect counted(campaign) == [10_800] and settled(campaign) == (gaya(1200), Map())
}

test "make-goods that come to more than the share leave their district overpaid" {
  var campaign = first(minimum: 12_000)
  for ad in [space("S1", 21), space("S2", 23, 8, 12), space("S3", 25, 8, 12)] {
    give(edit campaign, ad, days_late: 1)
  }

  expect counted(campaign) == [45_000, 10_800, 10_800]
  expect settled(campaign) == (Map(), gaya(16_600))
}

fn carried(campaign: Campaign) -> Campaign {
  Campaign { ..campaign, given: makegood.settle(campaign).carry_forward }
}

test "a make-good that's corrected to more than the shares counts like any other" {
  var campaign = first()
  campaign.circulation["Gaya Rural"].copies = 88_000
  give(edit campaign, space("S1", 22, edition: "Gaya Rural"))
  expect counted(campaign) == [55_000] and settled(campaign) == (Map(), gaya(5000))
  expect settled(carried(campaign)) == (Map(), gaya(5000))

  campaign.ran["P2"] = :missed
  expect settled(campaign) == (Map.of_pairs([("Ara", 50_000)]), gaya(5000))
  expect settled(carried(campaign)) == (Map(), gaya(5000))

  campaign.ran["P2"] = printed(15)
  campaign.ran["S1"] = :missed
  expect counted(campaign) == [0] and settled(campaign) == (gaya(50_000), Map())
  expect settled(carried(campaign)) == (Map(), Map())
}

test "one more copy in another district doesn't block the order" {
  var campaign = first()
  campaign.given.credit = gaya(50_000)
  campaign.circulation["Ara"].copies = 80_001
  expect makegood.settle(campaign).districts["Gaya"].shortfall == 49_999.69
  expect settled(campaign) == (Map(), gaya(0.31))
}

test "all that a district has had above its shortfall is overpaid" {
  var campaign = first()
  campaign.given.credit = gaya(50_000)
  give(edit campaign, space("S1", 22, 8, 20))
  expect settled(campaign) == (Map(), gaya(20_000))

  campaign.ran["P1"] = printed(15)
  expect settled(campaign) == (Map(), gaya(70_000))
}

// Returns none if the campaign is settled.
fn refusal(campaign: Campaign) -> Text? {
  _ = makegood.settle(campaign) catch problem { return problem.message() }
  none
}

const largest: Price = 92_233_720_368_547_758.07

test "a district with no placement can't have been given a paisa" {
  message = "the district 'Purnia' has been given credit or a make-good, but has no placement"
  var campaign = first()
  campaign.circulation["Purnia"] = Edition { district: "Purnia", copies: 80_000 }
  campaign.given.credit["Purnia"] = each(0.01, largest)
  expect refusal(campaign) == message

  campaign.given.credit["Purnia"] = 0
  expect settled(campaign) == (gaya(50_000), Map())

  campaign.given.make_goods = [space("S1", 27, 8, 10, "Purnia")]
  expect refusal(campaign) == message

  // It's the value that matters, and not what it counts for.
  campaign.ran["S1"] = :missed
  campaign.order.package_price = 0.1
  expect refusal(campaign) == message

  campaign.order.package_price = 0.09
  expect refusal(campaign) is none
}

test "a district whose placement has a share of 0 is only overpaid" {
  var campaign = first()
  campaign.order.package_price = 0
  campaign.given.credit = gaya(0.01)
  expect settled(campaign) == (Map(), gaya(0.01))
}

test "the shortfall plus what's overpaid may be as much as the largest price, and no more" {
  var campaign = first()
  campaign.given.credit = gaya(largest)
  expect settled(campaign) == (Map(), gaya(largest - 50_000))
  expect settled(carried(campaign)) == settled(campaign)
  expect statement_of(campaign).ends_with("₹92,23,37,20,36,84,97,758.07\n")

  if each(true, false) { campaign.given.credit["Ara"] = 0.01 } else { campaign.ran["P2"] = :missed }
  expect refusal(campaign)
    == "the shortfall plus what's overpaid is too large: the most is ₹92,23,37,20,36,85,47,758.07"
}

test "a carry_forward names its order, which gets nothing new from it" {
  expect json.encode(makegood.settle(first()).carry_forward)
    == `{"order":"RO-1","make_goods":[],"credit":{"Gaya":50000.00}}`
  expect settled(carried(first())) == (Map(), Map())
}

test "another order's carry_forward is refused, unless it names no order" {
  var campaign = carried(first())
  campaign.order.id = each("RO-2", "ro-1", "RO-1 ", "")
  expect refusal(campaign)
    == "what's given is for the order 'RO-1', but this order is '{campaign.order.id}'"

  campaign.given = json.decode_strict<makegood.Given>(`{"make_goods":[],"credit":{"Gaya":50000}}`)
  expect settled(campaign) == (Map(), Map())
}

test "an order alone is checked, and adds nothing to the statement" {
  var campaign = first()
  campaign.ran["P1"] = printed(15)
  var next = carried(campaign)
  expect next.given == makegood.Given { order: "RO-1", make_goods: [], credit: Map() }
  expect statement_of(next) == statement_of(campaign)

  next.order.id = "RO-2"
  expect makegood.settle(next) fails :given_for_another_order("RO-1", "RO-2")
}

// Returns each row's days_early, as the settlement's JSON has it.
fn days_early_in(campaign: Campaign, list: Str) -> List<Int> {
  settlement = json.parse(json.encode(makegood.settle(campaign)))
  settlement.at(list).items().map(item => item.at("days_early").int())
}

test "an ad that ran early says so, and loses nothing for it" {
  var campaign = Campaign { ..first(), as_of: october(29) }
  give(edit campaign, space("S1", 22), days_late: 6)
  if edit campaign.ran["S1"] is :printed(ad) { ad.date = Date { year: 2027, month: 9, day: 28 } }
  campaign.ran["P2"] = printed(14, 16, 20)

  expect counted(campaign) == [50_000]
  expect makegood.settle(campaign).assessments[1].shortfall == 2500
  expect what_ran(campaign, "S1") == "24 days early, no fault"
  expect what_ran(campaign, "P2") == "1 day early, 20% small (5%)"
  expect days_early_in(campaign, "make_goods") == [24]
  expect days_early_in(campaign, "assessments") == [0, 1]
}
