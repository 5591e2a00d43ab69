// Districts that have been given more than their shortfalls.
import makegood { Balance, Campaign, Given }
import ./helpers { Summary, credited, gaya_campaign, given_s1, in_gaya, printed_on, refusal }
import ./helpers { settled, space_on, statement_of, with_s1_reported }

test "one district's excess isn't set against another's shortfall" {
  var campaign = credited(10_000)
  campaign.ran = Map.of_pairs([("P1", printed_on(15)), ("P2", :missed)])
  expect makegood.settle(campaign).districts == Map.of_pairs([
    ("Gaya", Balance { shortfall: 0, given: 10_000, still_owed: 0, overpaid: 10_000 }),
    ("Ara", Balance { shortfall: 50_000, given: 0, still_owed: 50_000, overpaid: 0 }),
  ])
  expect settled(campaign) == Summary {
    already_given: 10_000,
    credit: Map.of_pairs([("Ara", 50_000)]),
    overpaid: in_gaya(10_000),
  }
}

test "a corrected report leaves a district overpaid, and it gets nothing new" {
  var campaign = given_s1([space_on("S2", 24)])
  campaign.fault_table[0].percent = 20
  campaign.ran = Map.of_pairs([("P1", printed_on(16)), ("P2", :missed)])
  expect makegood.settle(campaign).districts["Gaya"]
    == Balance { shortfall: 10_000, given: 50_000, still_owed: 0, overpaid: 40_000 }
  expect settled(campaign) == Summary {
    already_given: 50_000,
    credit: Map.of_pairs([("Ara", 50_000)]),
    overpaid: in_gaya(40_000),
  }
}

test "credit above a district's shares is overpaid" {
  expect settled(credited(50_000.01)).overpaid == in_gaya(0.01)
}

test "credit and make-goods that together are above a district's shares are overpaid" {
  var campaign = given_s1()
  campaign.given.credit["Gaya"] = 10_000.01
  expect settled(campaign).overpaid == in_gaya(0.01)
}

test "a make-good may be valued above its district's shares, whether or not it was missed" {
  var campaign = Campaign { ..given_s1(), open_space: [] }
  campaign.given.make_goods[0].height_cm = 25.1
  expect settled(campaign) == Summary { already_given: 60_200, overpaid: in_gaya(10_200) }
  expect settled(with_s1_reported(20, :missed, campaign))
    == Summary { already_given: 10_000, credit: in_gaya(40_000) }

  campaign.given.make_goods[0].height_cm = 25
  campaign.given.credit.clear()
  expect refusal(each(campaign, with_s1_reported(20, :missed, campaign))) is none
}

test "overpaid districts are listed in the order of the booking, and not of their credit" {
  var campaign = gaya_campaign()
  campaign.given.credit = Map.of_pairs([("Ara", 100), ("Gaya", 60_000)])
  expect settled(campaign)
    == Summary { already_given: 60_100, overpaid: Map.of_pairs([("Gaya", 10_000), ("Ara", 100)]) }
  expect statement_of(campaign).contains("""
    Districts
    District   Shortfall       Given  Still owed    Overpaid
    Gaya      ₹50,000.00  ₹60,000.00       ₹0.00  ₹10,000.00
    Ara            ₹0.00     ₹100.00       ₹0.00     ₹100.00
    """)
  expect statement_of(campaign).ends_with("Overpaid             ₹10,100.00\n")
}
