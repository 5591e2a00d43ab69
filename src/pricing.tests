import ./samples { space }

test "a share follows area, copies and page" {
  expect shares(samples.campaign()) == [40_000, 10_000, 10_000]
}

test "odd paise aren't lost" {
  var campaign = samples.campaign()
  campaign.order.package_price = 100
  campaign.order.placements = [space("A", "Gaya", 1), space("B", "Gaya", 2), space("C", "Gaya", 3)]
  expect shares(campaign) == [33.34, 33.33, 33.33]
}

test "a free package has free placements" {
  var campaign = samples.campaign()
  campaign.order.package_price = 0
  expect shares(campaign) == [0, 0, 0]
}
