// Districts that have been given more than their shortfalls.
import makegood { Balance, Campaign, Given, Price }
import ./helpers { Summary, carried, counted, credited, gaya_campaign, give, given_s1, in_gaya }
import ./helpers { printed_on, refusal, settled, space_on, statement_of, with_s1_reported }

test "one district's excess isn't set against another's shortfall" {
  var campaign = credited(10_000)
  campaign.ran = Map.of_pairs([("P1", printed_on(15)), ("P2", :missed)])
  expect makegood.settle(campaign).districts == Map.of_pairs([
    ("Gaya", Balance { shortfall: 0, given: 10_000, still_owed: 0, overpaid: 10_000 }),
    ("Ara", Balance { shortfall: 50_000, given: 0, still_owed: 50_000, overpaid: 0 }),
  ])
  expect settled(campaign) == Summary {
    already_given: 10_000,
    credit: Map.of_pairs([("Ara", 50_000)]),
    overpaid: in_gaya(10_000),
  }
}

test "a corrected report leaves a district overpaid, and it gets nothing new" {
  var campaign = given_s1([space_on("S2", 24)])
  campaign.fault_table[0].percent = 20
  campaign.ran = Map.of_pairs([("P1", printed_on(16)), ("P2", :missed)])
  expect makegood.settle(campaign).districts["Gaya"]
    == Balance { shortfall: 10_000, given: 50_000, still_owed: 0, overpaid: 40_000 }
  expect settled(campaign) == Summary {
    already_given: 50_000,
    credit: Map.of_pairs([("Ara", 50_000)]),
    overpaid: in_gaya(40_000),
  }
}

test "credit above a district's shares is overpaid" {
  expect settled(credited(50_000.01)).overpaid == in_gaya(0.01)
}

test "credit and make-goods that together are above a district's shares are overpaid" {
  var campaign = given_s1()
  campaign.given.credit["Gaya"] = 10_000.01
  expect settled(campaign).overpaid == in_gaya(0.01)
}

test "a make-good may be valued above its district's shares, whether or not it was missed" {
  var campaign = Campaign { ..given_s1(), open_space: [] }
  campaign.given.make_goods[0].height_cm = 25.1
  expect settled(campaign) == Summary { already_given: 60_200, overpaid: in_gaya(10_200) }
  expect settled(with_s1_reported(20, :missed, campaign))
    == Summary { already_given: 10_000, credit: in_gaya(40_000) }

  campaign.given.make_goods[0].height_cm = 25
  campaign.given.credit.clear()
  expect refusal(each(campaign, with_s1_reported(20, :missed, campaign))) is none
}

test "make-goods that come to more than the share leave their district overpaid" {
  var campaign = gaya_campaign(as_of: 26, minimum: 12_000)
  for ad in [space_on("S1", 21), space_on("S2", 23, 8, 12), space_on("S3", 25, 8, 12)] {
    give(edit campaign, ad, days_late: 1)
  }

  expect counted(campaign) == [45_000, 10_800, 10_800]
  expect settled(campaign) == Summary { already_given: 66_600, overpaid: in_gaya(16_600) }
}

test "a make-good that's corrected to more than the shares counts like any other" {
  var campaign = gaya_campaign(as_of: 26)
  campaign.circulation["Gaya Rural"].copies = 88_000
  give(edit campaign, space_on("S1", 22, edition: "Gaya Rural"))
  corrected = Summary { already_given: 55_000, overpaid: in_gaya(5000) }
  expect counted(campaign) == [55_000] and settled(campaign) == corrected
  expect settled(carried(campaign)) == corrected

  campaign.ran["P2"] = :missed
  expect settled(campaign) == Summary { ..corrected, credit: Map.of_pairs([("Ara", 50_000)]) }
  expect settled(carried(campaign)) == Summary { ..corrected, already_given: 105_000 }

  campaign.ran["P2"] = printed_on(15)
  campaign.ran["S1"] = :missed
  expect counted(campaign) == [0] and settled(campaign) == Summary { credit: in_gaya(50_000) }
  expect settled(carried(campaign)) == Summary { already_given: 50_000 }
}

test "one more copy in another district doesn't block the order" {
  var campaign = credited(50_000, gaya_campaign())
  campaign.circulation["Ara"].copies = 80_001
  expect makegood.settle(campaign).districts["Gaya"].shortfall == 49_999.69
  expect settled(campaign) == Summary { already_given: 50_000, overpaid: in_gaya(0.31) }
}

test "all that a district has had above its shortfall is overpaid" {
  var campaign = credited(50_000, gaya_campaign(as_of: 26))
  give(edit campaign, space_on("S1", 22, 8, 20))
  expect settled(campaign) == Summary { already_given: 70_000, overpaid: in_gaya(20_000) }

  campaign.ran["P1"] = printed_on(15)
  expect settled(campaign) == Summary { already_given: 70_000, overpaid: in_gaya(70_000) }
}

test "a district whose placement has a share of 0 is only overpaid" {
  var campaign = credited(0.01, gaya_campaign())
  campaign.order.package_price = 0
  expect settled(campaign) == Summary { already_given: 0.01, overpaid: in_gaya(0.01) }
}

// The order has a minimum. Gaya has been given this credit, and S1, which is worth 20,000 and is
// still listed as open.
fn with_s1_and_credit(amount: Price, days_late: Int = 0) -> Campaign {
  s1 = space_on("S1", 22, 8, 20)
  var campaign = credited(amount, gaya_campaign(as_of: 23, minimum: 12_000, open_space: [s1]))
  give(edit campaign, s1, days_late)
  campaign
}

test "a district gets nothing new once it's had its shortfall, and any more is overpaid" {
  expect settled(with_s1_and_credit(30_000)) == Summary { already_given: 50_000 }
  expect settled(with_s1_and_credit(50_000))
    == Summary { already_given: 70_000, overpaid: in_gaya(20_000) }
}

test "all that a district has been given goes into what it's overpaid" {
  // The credit is too much by itself, and each make-good adds what it counts for.
  var campaign = with_s1_and_credit(50_001, days_late: 1)
  campaign.given.make_goods += [space_on("M1", 24, 8, 10, "Ara"), space_on("M2", 24, 8, 10)]
  campaign.given.credit["Ara"] = 500
  expect settled(campaign).overpaid == Map.of_pairs([("Gaya", 28_001), ("Ara", 10_500)])
}

test "a top-up is part of the shortfall, so only what's given above it is overpaid" {
  var campaign = with_s1_and_credit(50_000)
  campaign.ran["P1"] = printed_on(16)
  expect settled(campaign).overpaid == in_gaya(58_000)

  campaign.given.credit["Gaya"] -= 20_000
  expect settled(campaign).overpaid == in_gaya(38_000)
}

test "overpaid districts are listed in the order of the booking, and not of their credit" {
  var campaign = gaya_campaign()
  campaign.given.credit = Map.of_pairs([("Ara", 100), ("Gaya", 60_000)])
  expect settled(campaign)
    == Summary { already_given: 60_100, overpaid: Map.of_pairs([("Gaya", 10_000), ("Ara", 100)]) }
  expect statement_of(campaign).contains("""
    Districts
    District   Shortfall       Given  Still owed    Overpaid
    Gaya      ₹50,000.00  ₹60,000.00       ₹0.00  ₹10,000.00
    Ara            ₹0.00     ₹100.00       ₹0.00     ₹100.00
    """)
  expect statement_of(campaign).ends_with("Overpaid             ₹10,100.00\n")
}
