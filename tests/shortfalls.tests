// What an ad loses for the way that it ran, and what its row in the statement says.
import json
import makegood { Campaign }
import ./helpers { counted, gaya_campaign, october, printed_in, printed_on, space_on, what_ran }

test "an ad that's booked for after the event goes by the table, even if the event was moved" {
  var campaign = gaya_campaign(as_of: 29, p1: printed_on(28))
  campaign.order.placements[0].date = october(27)
  expect makegood.settle(campaign).assessments[0].shortfall == 50_000

  campaign.order.event = october(26)
  expect makegood.settle(campaign).assessments[0].shortfall == 5000
  expect what_ran(campaign, "P1") == "1 day late (10%)"
}

test "size is judged by area alone, and an early ad's faults still count" {
  var campaign = gaya_campaign(p1: printed_on(13, 16, 20), minimum: 12_000)
  campaign.ran["P2"] = printed_on(15, 8, 50)
  expect makegood.settle(campaign).assessments.map(item => item.shortfall) == [12_000, 0]
  expect what_ran(campaign, "P1") == "2 days early, 20% small (5%), topped up by ₹9,500.00"
  expect what_ran(campaign, "P2") == "no fault"
}

// Returns each row's days_early, as the settlement's JSON has it.
fn days_early_in(campaign: Campaign, list: Str) -> List<Int> {
  settlement = json.parse(json.encode(makegood.settle(campaign)))
  settlement.at(list).items().map(item => item.at("days_early").int())
}

test "an ad that ran early says so, and loses nothing for it" {
  var campaign = gaya_campaign(as_of: 29)
  campaign.given.make_goods = [space_on("S1", 22)]
  campaign.ran["S1"] = printed_in(month: 9, day: 28)
  campaign.ran["P2"] = printed_on(14, 16, 20)

  expect counted(campaign) == [50_000]
  expect makegood.settle(campaign).assessments[1].shortfall == 2500
  expect what_ran(campaign, "S1") == "24 days early, no fault"
  expect what_ran(campaign, "P2") == "1 day early, 20% small (5%)"
  expect days_early_in(campaign, "make_goods") == [24]
  expect days_early_in(campaign, "assessments") == [0, 1]
}
