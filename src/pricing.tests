import ./samples { space }

test "a share follows area, copies and page" {
  expect shares(samples.campaign()) == [40_000, 10_000, 10_000]
}

test "odd paise aren't lost" {
  var campaign = samples.campaign()
  campaign.order.package_price = 100
  campaign.order.placements = [space("A", "Gaya", 1), space("B", "Gaya", 2), space("C", "Gaya", 3)]
  expect shares(campaign) == [33.34, 33.33, 33.33]
}

test "a free package has free placements" {
  var campaign = samples.campaign()
  campaign.order.package_price = 0
  expect shares(campaign) == [0, 0, 0]
}

test "other space is valued at the package's rate" {
  campaign = samples.campaign()
  card = RateCard(campaign)
  expect card.paise(space("S", "Patna City", 12, "front")) == 40_000_00
  expect card.paise(space("S", "Patna Rural", 12, height_cm: 0.1)) == 50_00
  expect card.paise(space("S", "Patna City", 12, "front", 50)) == 200_000_00
}

test "a deeper discount lowers the value of space, which is rounded down" {
  var campaign = samples.campaign()
  campaign.order.package_price = 1
  expect RateCard(campaign).paise(space("S", "Patna City", 12, "front")) == 66
}
