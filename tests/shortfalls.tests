// What a placement is owed for the way that it ran, and what its row in the statement says.
import makegood
import ./helpers { gaya_campaign, october, printed_on, what_ran }

test "an ad that's booked for after the event goes by the table, even if the event was moved" {
  var campaign = gaya_campaign(as_of: 29, p1: printed_on(28))
  campaign.order.placements[0].date = october(27)
  expect makegood.settle(campaign).assessments[0].shortfall == 50_000

  campaign.order.event = october(26)
  expect makegood.settle(campaign).assessments[0].shortfall == 5000
  expect what_ran(campaign, "P1") == "1 day late (10%)"
}

test "size is judged by area alone, and an early ad's faults still count" {
  var campaign = gaya_campaign(p1: printed_on(13, 16, 20), minimum: 12_000)
  campaign.ran["P2"] = printed_on(15, 8, 50)
  expect makegood.settle(campaign).assessments.map(item => item.shortfall) == [12_000, 0]
  expect what_ran(campaign, "P1") == "2 days early, 20% small (5%), topped up by ₹9,500.00"
  expect what_ran(campaign, "P2") == "no fault"
}
