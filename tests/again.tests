// The owner's cases for settling an order again, each of which changes one small campaign.
import makegood { AdSize, Balance, Campaign, Edition, FaultRule, Given, Length, Order, Outcome }
import makegood { Fault, MakeGood, Placement, Price, Printed, Rupees }
import time { Date }

fn october(day: Int) -> Date { Date.of(2027, 10, day) else panic("October has no such day") }

// The space is 16 cm wide, and each centimetre of its height is worth 2,000.
fn space(id: Str, day: Int, height_cm: Length, edition: Str = "Gaya") -> Placement {
  Placement { id, edition, date: october(day), page: "inside", width_cm: 16, height_cm }
}

fn printed(day: Int, height_cm: Length) -> Outcome {
  :printed(Printed { date: october(day), page: "inside", width_cm: 16, height_cm })
}

fn gaya(amount: Price) -> Map<Text, Price> { Map.of_pairs([("Gaya", amount)]) }

// P1 was missed, so Gaya's shortfall is 50,000. Nothing has been given.
fn first() -> Campaign {
  Campaign {
    as_of: october(20),
    order: Order {
      id: "RO-1",
      advertiser: "Ganga Mela",
      package_price: 100_000,
      page_weights: Map.of_pairs([("inside", 100)]),
      campaign_ends: october(31),
      event: october(27),
      smallest_replacement: AdSize { width_cm: 8, height_cm: 10 },
      placements: [space("P1", 15, 25), space("P2", 15, 25, "Ara")],
    },
    ran: Map.of_pairs([("P1", :missed), ("P2", printed(15, 25))]),
    fault_table: [FaultRule { fault: :late, at_least: 1, percent: 20 }],
    circulation: Map.of_pairs([
      ("Gaya", Edition { district: "Gaya", copies: 80_000 }),
      ("Ara", Edition { district: "Ara", copies: 80_000 }),
    ]),
    open_space: [space("S1", 22, 20)],
  }
}

fn credited(amount: Price) -> Campaign {
  Campaign { ..first(), given: Given { make_goods: [], credit: gaya(amount) } }
}

// Gaya has been given S1, worth 40,000, and 10,000 of credit. S1 is still listed as open.
fn again(other_slots: [Placement] = []) -> Campaign {
  given = Given { order: "RO-1", make_goods: [space("S1", 22, 20)], credit: gaya(10_000) }
  Campaign { ..first(), open_space: first().open_space + other_slots, given }
}

fn reported(as_of: Int, take outcome: Outcome, take campaign: Campaign = again()) -> Campaign {
  campaign.as_of = october(as_of)
  campaign.ran["S1"] = outcome
  campaign
}

// Returns what was already given, the new replacements and the new credit.
fn settled(campaign: Campaign) -> (Rupees, List<Placement>, Rupees) {
  settlement = makegood.settle(campaign)
  ads = settlement.replacements.map(item => item.placement)
  (settlement.already_given, ads, settlement.credit_note.total)
}

// Returns none if the campaign is settled.
fn refusal(campaign: Campaign) -> Text? {
  _ = makegood.settle(campaign) catch problem { return problem.message() }
  none
}

test "credit that was given isn't given again" {
  expect settled(first()) == (0, [space("S1", 22, 20)], 10_000)
  expect settled(credited(10_000)) == (10_000, [space("S1", 22, 20)], 0)
  expect settled(credited(19_999.99)) == (19_999.99, [space("S1", 22, 15)], 0.01)
  expect settled(credited(50_000)) == (50_000, [], 0)
}

test "slots are tried by their nearness to what's still owed" {
  var campaign = credited(10_000)
  campaign.open_space = [space("S2", 24, 25), space("S3", 25, 20)]
  expect settled(campaign) == (10_000, [space("S3", 25, 20)], 0)
}

test "one district's excess isn't set against another's shortfall" {
  var campaign = credited(10_000)
  campaign.ran = Map.of_pairs([("P1", printed(15, 25)), ("P2", :missed)])
  settlement = makegood.settle(campaign)
  expect settlement.districts == Map.of_pairs([
    ("Gaya", Balance { shortfall: 0, given: 10_000, still_owed: 0, overpaid: 10_000 }),
    ("Ara", Balance { shortfall: 50_000, given: 0, still_owed: 50_000, overpaid: 0 }),
  ])
  expect settlement.overpaid == gaya(10_000) and settlement.overpaid_total == 10_000
  expect settled(campaign) == (10_000, [], 50_000)
}

test "credit is for a district that an edition has, letter for letter" {
  var campaign = first()
  campaign.given.credit["gaya"] = each(10_000, 0)
  expect refusal(campaign) == "credit is listed for 'gaya', which is no edition's district"
}

test "credit above a district's shares is overpaid" {
  expect makegood.settle(credited(50_000.01)).overpaid == gaya(0.01)
}

test "a district with no placement can only have been given nothing" {
  var campaign = first()
  campaign.circulation["Patna City"] = Edition { district: "Patna", copies: 1 }
  campaign.given.credit["Patna"] = 0
  expect makegood.settle(campaign) == makegood.settle(first())

  campaign.given.credit["Patna"] = 0.01
  expect makegood.settle(campaign) fails :given_without_placement("Patna")
}

test "a make-good that's still to come counts in full" {
  expect settled(again([space("S2", 24, 25)])) == (50_000, [], 0)
}

test "a late make-good counts for its value less what it lost" {
  campaign = reported(23, printed(23, 20))
  expect makegood.settle(campaign).make_goods == [
    MakeGood {
      id: "S1",
      edition: "Gaya",
      district: "Gaya",
      date: october(22),
      status: :printed,
      days_early: 0,
      faults: [Fault { kind: :late, degree: 1, percent: 20 }],
      lost_percent: 20,
      value: 40_000,
      counts_for: 32_000,
    },
  ]
  expect makegood.settle(campaign).assessments == makegood.settle(first()).assessments
  expect settled(campaign) == (42_000, [], 8000)
}

test "a missed make-good is replaced by its like" {
  campaign = reported(23, :missed, again([space("S2", 24, 25), space("S3", 25, 20)]))
  expect makegood.settle(campaign).districts["Gaya"].still_owed == 40_000
  expect settled(campaign) == (10_000, [space("S3", 25, 20)], 0)
}

test "a make-good that slipped past the event counts for nothing" {
  expect settled(reported(28, printed(28, 20))) == (10_000, [], 40_000)
}

test "a corrected report leaves a district overpaid, and it gets nothing new" {
  var campaign = again([space("S2", 24, 25)])
  campaign.ran = Map.of_pairs([("P1", printed(16, 25)), ("P2", :missed)])
  settlement = makegood.settle(campaign)
  expect settlement.districts["Gaya"]
    == Balance { shortfall: 10_000, given: 50_000, still_owed: 0, overpaid: 40_000 }
  expect settlement.overpaid == gaya(40_000) and settlement.replacements.is_empty()
  expect settlement.credit_note.by_district == Map.of_pairs([("Ara", 50_000)])
}

test "a make-good that's due has to be reported" {
  expect refusal(Campaign { ..again(), as_of: october(22) })
    == "S1: it was due by as_of, but nothing says whether it ran"
}

test "a make-good can't have a booking's id" {
  var campaign = again()
  campaign.given.make_goods[0].id = "p2"
  expect refusal(campaign) == "the id 'p2' is used twice"
}

test "credit and make-goods that together are above a district's shares are overpaid" {
  var campaign = again()
  campaign.given.credit["Gaya"] = 10_000.01
  expect makegood.settle(campaign).overpaid == gaya(0.01)
}

test "a make-good can be dated on the day of the event, and no later" {
  var campaign = Campaign { ..again(), open_space: [] }
  campaign.given.make_goods[0].date = october(27)
  expect settled(campaign) == (50_000, [], 0)

  campaign.given.make_goods[0].date = october(28)
  expect refusal(campaign) == "S1: it's a make-good that's dated after the event"
}

test "a make-good may be valued above its district's shares, whether or not it was missed" {
  var campaign = Campaign { ..again(), open_space: [] }
  campaign.given.make_goods[0].height_cm = 25.1
  expect settled(campaign) == (60_200, [], 0)
  expect settled(reported(20, :missed, campaign)) == (10_000, [], 40_000)

  campaign.given.make_goods[0].height_cm = 25
  campaign.given.credit.clear()
  expect refusal(each(campaign, reported(20, :missed, campaign))) is none
}

test "a make-good doesn't stand in for a booking" {
  var campaign = Campaign { ..again(), open_space: [] }
  campaign.given.make_goods[0].date = october(14)
  campaign.ran["S1"] = :missed
  campaign.order.event = october(14)
  expect makegood.settle(campaign) fails :event_before_bookings(_)

  campaign.order.placements.clear()
  expect makegood.settle(campaign) fails :no_placements
}

test "no part of a taken slot is offered again, even if its make-good was missed" {
  var campaign = reported(20, :missed)
  campaign.open_space[0].height_cm = each(20, 10, 52)
  expect settled(campaign) == (10_000, [], 40_000)
}

test "a slot that repeats a make-good's id in any other way is refused" {
  taken = space("S1", 22, 20)
  slot = each(
    Placement { ..taken, date: october(23) },
    Placement { ..taken, id: "s1" },
    Placement { ..taken, edition: "Ara" },
    Placement { ..taken, page: "sports" },
  )

  var campaign = Campaign { ..reported(20, :missed), open_space: [slot] }
  campaign.order.page_weights["sports"] = 100
  expect refusal(campaign)
    == "the open slot '{slot.id}' repeats the id of the make-good 'S1', but doesn't have exactly "
      + "its id, edition, date and page"
}

test "a taken slot can't be listed twice" {
  expect refusal(again([space("S1", 22, 20)])) == "the id 'S1' is used twice"
}

fn carried(campaign: Campaign) -> Given { makegood.settle(campaign).carry_forward }

test "what a settlement gives is carried forward, and stays as it is if nothing is new" {
  expect carried(first()) == again().given
  expect carried(again([space("S2", 24, 25)])) == again().given
}

test "new credit is added to the old" {
  expect carried(reported(23, printed(23, 20)))
    == Given { order: "RO-1", make_goods: [space("S1", 22, 20)], credit: gaya(18_000) }
}

test "a missed make-good is carried forward too, ahead of the new ones" {
  expect carried(reported(23, :missed, again([space("S2", 24, 25), space("S3", 25, 20)])))
    == Given {
      order: "RO-1",
      make_goods: [space("S1", 22, 20), space("S3", 25, 20)],
      credit: gaya(10_000),
    }

  expect carried(reported(20, :missed, again([space("S0", 21, 20)]))).make_goods
    == [space("S1", 22, 20), space("S0", 21, 20)]
}

test "a credit of 0 isn't carried forward" {
  var campaign = again()
  campaign.given.credit["Ara"] = 0
  expect carried(campaign) == again().given
}
