import ./samples { printed }

test "a campaign that ran as booked is owed nothing" {
  settlement = settle(samples.campaign())
  expect settlement.assessments.map(item => item.placement) == ["P1", "P2", "P3"]
  expect settlement.shortfall == 0
  expect settlement.credit_note == CreditNote { by_district: Map(), total: 0 }
}

test "the credit note pools the editions of a district" {
  var campaign = samples.campaign()
  campaign.ran["P1"] = printed(2, "front")
  campaign.ran["P2"] = :missed
  campaign.ran["P3"] = printed(3, "sports")
  expect settle(campaign).credit_note
    == CreditNote { by_district: Map.of_pairs([("Patna", 18_000), ("Gaya", 1000)]), total: 19_000 }
}

test "input that isn't valid is refused" {
  var campaign = samples.campaign()
  campaign.ran.clear()
  expect settle(campaign) fails :unreported("P1")
}
