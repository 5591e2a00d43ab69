import ./samples { march, printed }

expect rupees(0) == "₹0.00"
expect rupees(999.99) == "₹999.99"
expect rupees(1000) == "₹1,000.00"
expect rupees(100_000) == "₹1,00,000.00"
expect rupees(123_456_789.05) == "₹12,34,56,789.05"

test "a campaign without faults says so" {
  statement = text(makegood.settle(samples.campaign()))
  expect statement.count("no fault") == 3
  expect statement.contains("Replacement schedule\nNone\n\nCredit note\nNone\n")
}

test "a tiny loss of size, and an ad after the event, are put in words" {
  var campaign = samples.campaign()
  campaign.order.event = march(5)
  campaign.ran["P1"] = printed(6, "front")
  campaign.ran["P2"] = printed(2, height_cm: 19.9)
  expect makegood.settle(campaign).assessments.map(item => what_ran(item))
    == ["ran after the event", "under 1% small (0%)", "no fault"]
}

test "a name can't add a line to the statement" {
  var campaign = samples.campaign()
  lines = text(makegood.settle(campaign)).lines().size
  campaign.order.advertiser = "A\nCredit ₹9"
  campaign.order.placements[2].id = "B\nCredit ₹9"
  campaign.ran["B\nCredit ₹9"] = printed(3)
  _ = campaign.ran.swap_remove("P3")
  expect text(makegood.settle(campaign)).lines().size == lines
}
