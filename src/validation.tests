import ./samples { space }

test "the sample is valid" { validate(samples.campaign()) }

test "an order needs a placement" {
  var campaign = samples.campaign()
  campaign.order.placements = []
  expect validate(campaign) fails :no_placements
}

fn with_booking(take placement: Placement) -> Campaign {
  var campaign = samples.campaign()
  campaign.order.placements.push(placement)
  campaign
}

test "a placement needs its own id, and a known edition and page" {
  expect validate(with_booking(space("P1", "Gaya", 4))) fails :repeated_id("P1")
  expect validate(with_booking(space("p1 ", "Gaya", 4))) fails :repeated_id("p1 ")
  expect validate(with_booking(space("P4", "Ara", 4))) fails :unknown_edition("P4", "Ara")
  expect validate(with_booking(space("P4", "Gaya", 4, "back"))) fails :unknown_page("P4", "back")
}
