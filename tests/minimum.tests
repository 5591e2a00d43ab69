// The owner's cases for the minimum, each of which changes one small campaign.
import makegood { AdSize, Campaign, Edition, FaultRule, Given, Length, Order, Outcome, Placement }
import makegood { Price, Printed, Rupees }
import time { Date }

fn october(day: Int) -> Date { Date.of(2027, 10, day) else panic("October has no such day") }

// Each square centimetre is worth 125.
fn space(
  id: Str,
  day: Int,
  width_cm: Length,
  height_cm: Length,
  edition: Str = "Gaya",
) -> Placement {
  Placement { id, edition, date: october(day), page: "inside", width_cm, height_cm }
}

fn printed(day: Int, width_cm: Length = 16, height_cm: Length = 25) -> Outcome {
  :printed(Printed { date: october(day), page: "inside", width_cm, height_cm })
}

// P1's share is 50,000. Unless it's given another outcome, it ran a day late, which costs 5,000.
fn first(take outcome: Outcome = printed(16), minimum: Price = 12_000) -> Campaign {
  Campaign {
    as_of: october(20),
    order: Order {
      id: "RO-1",
      advertiser: "Ganga Mela",
      package_price: 100_000,
      page_weights: Map.of_pairs([("inside", 100)]),
      campaign_ends: october(31),
      event: october(27),
      smallest_replacement: AdSize { width_cm: 8, height_cm: 10 },
      placements: [space("P1", 15, 16, 25), space("P2", 15, 16, 25, "Ara")],
      minimum_compensation: minimum,
    },
    ran: Map.of_pairs([("P1", outcome), ("P2", printed(15))]),
    fault_table: [
      FaultRule { fault: :late, at_least: 1, percent: 10 },
      FaultRule { fault: :late, at_least: 3, percent: 50 },
      FaultRule { fault: :small, at_least: 10, percent: 5 },
    ],
    circulation: Map.of_pairs([
      ("Gaya", Edition { district: "Gaya", copies: 80_000 }),
      ("Ara", Edition { district: "Ara", copies: 80_000 }),
    ]),
    open_space: [space("S1", 22, 8, 20)],
  }
}

// P1 was missed. Gaya has been given S1, worth 20,000, which was printed on this day, and credit.
fn again(day: Int, credit: Price, minimum: Price = 12_000) -> Campaign {
  var campaign = first(:missed, minimum)
  campaign.as_of = october(23)
  campaign.ran["S1"] = printed(day, 8, 20)
  campaign.given = Given {
    make_goods: campaign.open_space,
    credit: Map.of_pairs([("Gaya", credit)]),
  }

  campaign
}

// Returns a placement's percentage lost, its shortfall and its top-up.
fn owed(campaign: Campaign, at: Int = 0) -> (Int, Rupees, Rupees) {
  item = makegood.settle(campaign).assessments[at]
  (item.lost_percent, item.shortfall, item.top_up)
}

// Returns the new replacements, their value and Gaya's new credit, which is all the credit.
fn settled(campaign: Campaign) -> (List<Placement>, Rupees, Rupees) {
  settlement = makegood.settle(campaign)
  credit = settlement.credit_note.by_district.get("Gaya") else 0
  expect settlement.credit_note.total == credit
  (settlement.replacements.map(item => item.placement), settlement.replacement_value, credit)
}

test "a light fault is topped up to the minimum, which buys a replacement" {
  expect owed(first()) == (10, 12_000, 7000) and owed(first(), 1) == (0, 0, 0)
  expect settled(first()) == ([space("S1", 22, 8, 12)], 12_000, 0)
}

test "a top-up isn't paid twice, or called overpaid" {
  campaign = Campaign { ..first(), given: makegood.settle(first()).carry_forward }
  expect settled(campaign) == ([], 0, 0) and makegood.settle(campaign).overpaid_total == 0
}

test "a minimum that the fault already reaches adds nothing" {
  campaign = first(minimum: each(0, 5000))
  expect owed(campaign) == (10, 5000, 0) and settled(campaign) == ([], 0, 5000)
  expect owed(first(minimum: 5000.01)) == (10, 5000.01, 0.01)

  expect owed(first(printed(18))) == (50, 25_000, 0)
  expect settled(first(printed(18))) == ([space("S1", 22, 8, 20)], 20_000, 5000)
}

test "an ad with two faults is topped up once" {
  expect owed(first(printed(16, 16, 20))) == (15, 12_000, 4500)
}

test "a fault that loses 0% is owed nothing" {
  campaign = first(printed(15, 16, 24))
  expect makegood.settle(campaign).assessments[0].faults.map(fault => fault.degree) == [4]
  expect owed(campaign) == (0, 0, 0)
}

test "each ad is topped up before its district's shortfalls are pooled" {
  var campaign = first()
  campaign.order.placements[1].edition = "Gaya"
  campaign.ran["P2"] = printed(16)
  expect owed(campaign, each(0, 1)) == (10, 12_000, 7000)
  expect makegood.settle(campaign).districts["Gaya"].shortfall == 24_000
  expect settled(campaign) == ([space("S1", 22, 8, 20)], 20_000, 4000)
}

test "what a spoiled make-good loses isn't topped up" {
  campaign = again(23, 30_000)
  settlement = makegood.settle(campaign)
  expect owed(campaign) == (100, 50_000, 0)
  expect settlement.make_goods.map(item => (item.lost_percent, item.counts_for)) == [(10, 18_000)]
  expect settlement.already_given == 48_000 and settled(campaign) == ([], 0, 2000)
}

test "a district with too much is overpaid, until its excess is taken out of what's given" {
  expect makegood.settle(again(22, 50_000)).overpaid_total == 20_000
  expect makegood.settle(again(22, 30_000)).overpaid_total == 0
  expect settled(again(22, each(50_000, 30_000))) == ([], 0, 0)
}

// The rest aren't among the owner's cases.

test "all that a district has been given goes into what it's overpaid" {
  // The credit is too much by itself, and each make-good adds what it counts for.
  var campaign = again(23, 50_001)
  campaign.given.make_goods += [space("M1", 24, 8, 10, "Ara"), space("M2", 24, 8, 10)]
  campaign.given.credit["Ara"] = 500
  expect makegood.settle(campaign).overpaid == Map.of_pairs([("Gaya", 28_001), ("Ara", 10_500)])
}

test "what's overpaid is counted from the topped-up shortfall, and not from the shares" {
  var campaign = again(22, 50_000)
  campaign.ran["P1"] = printed(16)
  expect makegood.settle(campaign).overpaid_total == 58_000

  campaign.given.credit["Gaya"] -= 20_000
  expect makegood.settle(campaign).overpaid_total == 38_000
}

test "a top-up stops at the ad's share" {
  minimum: Price = each(50_000, 50_000.01, Rupees.units(Int.max_value()))
  expect owed(first(minimum: minimum)) == (10, 50_000, 45_000)
  expect owed(first(:missed, minimum)) == (100, 50_000, 0)
}

test "a minimum that's a make-good's whole value, or more, takes nothing from it" {
  campaign = again(23, 30_000, each(20_000, 20_000.01, 60_000))
  expect makegood.settle(campaign).make_goods.map(item => item.counts_for) == [18_000]
  expect settled(campaign) == ([], 0, 2000)
}

test "a loss that rounds to nothing is still topped up" {
  var campaign = first(minimum: 0.03)
  campaign.order.package_price = 0.08
  expect owed(campaign) == (10, 0.03, 0.03)
}

test "a difference that the clerk credited by hand isn't overpaid once the order has its minimum" {
  var campaign = first(minimum: 0)
  campaign.given.credit["Gaya"] = 12_000
  expect makegood.settle(campaign).overpaid_total == 7000

  campaign.order.minimum_compensation = 12_000
  expect makegood.settle(campaign).overpaid_total == 0 and settled(campaign) == ([], 0, 0)
}
