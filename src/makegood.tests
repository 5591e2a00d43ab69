import ./samples { printed, space }

test "a campaign that ran as booked is owed nothing" {
  settlement = settle(samples.campaign())
  expect settlement.assessments.map(item => item.placement) == ["P1", "P2", "P3"]
  expect settlement.shortfall == 0
  expect settlement.credit_note == CreditNote { by_district: Map(), total: 0 }
}

test "the credit note pools the editions of a district" {
  var campaign = samples.campaign()
  campaign.ran["P1"] = printed(2, "front")
  campaign.ran["P2"] = :missed
  campaign.ran["P3"] = printed(3, "sports")
  expect settle(campaign).credit_note
    == CreditNote { by_district: Map.of_pairs([("Patna", 18_000), ("Gaya", 1000)]), total: 19_000 }
}

test "input that isn't valid is refused" {
  var campaign = samples.campaign()
  campaign.ran.clear()
  expect settle(campaign) fails :unreported("P1")
}

test "small faults in a district add up to one replacement, and the rest is credited" {
  var campaign = samples.campaign()
  campaign.ran["P1"] = printed(2, "front")
  campaign.ran["P2"] = printed(3, height_cm: 18)
  campaign.open_space = [space("S1", "Patna City", 12, height_cm: 6), space("S2", "Gaya", 12)]
  settlement = settle(campaign)
  expect settlement.assessments.map(item => item.shortfall) == [8000, 4500, 0]
  expect settlement.replacements
    == [Replacement { placement: campaign.open_space[0], district: "Patna", value: 12_000 }]
  expect settlement.shortfall == 12_500 and settlement.replacement_value == 12_000
  expect settlement.credit_note
    == CreditNote { by_district: Map.of_pairs([("Patna", 500)]), total: 500 }
}
