import ./samples { march, space }

// Returns the ids and values of the replacements for Patna, and what it's still owed.
fn planned(
  shortfall: Price,
  take open_space: List<Placement>,
  take campaign: Campaign = samples.campaign(),
) -> (Text, Price) {
  campaign.open_space = open_space
  var owed = Map.of_pairs([(Text("Patna"), shortfall)])
  replacements = plan(RateCard(campaign), edit owed)
  (replacements.map(item => "{item.placement.id} {item.value}").join(", "), owed["Patna"])
}

test "a missed ad is replaced by its like" {
  slots = [
    space("small", "Patna City", 11),
    space("large", "Patna City", 11, "front", 30),
    space("like", "Patna City", 15, "front"),
  ]
  expect planned(40_000, slots) == ("like 40000.00", 0)
}

test "any edition of the district will do, at its own circulation, but no other district's" {
  slots = [space("A", "Patna City", 12), space("B", "Patna Rural", 11), space("C", "Gaya", 11)]
  expect planned(40_000, slots) == ("B 5000.00, A 20000.00", 15_000)
}

test "a replacement runs after as_of, and by both the event and the campaign's end" {
  var campaign = samples.campaign()
  (event, ends) = each((12, 25), (25, 12), (12, 12))
  campaign.order.event = march(event)
  campaign.order.campaign_ends = march(ends)
  slots = [9, 10, 11, 12, 13].map(day => space("{day}", "Patna Rural", day))
  expect planned(40_000, slots, campaign) == ("11 5000.00, 12 5000.00", 30_000)
}

test "once the event is over, there's only credit" {
  var campaign = samples.campaign()
  campaign.as_of = march(20)
  expect planned(40_000, [space("A", "Patna City", 21)], campaign) == ("", 40_000)
}

test "a tie goes to the earlier day, and then to the lower id" {
  slots = [space("A", "Patna City", 13), space("C", "Patna City", 12), space("B", "Patna City", 12)]
  expect planned(20_000, slots) == ("B 20000.00", 0)
}

test "space that's worth less than a paisa isn't offered" {
  var campaign = samples.campaign()
  campaign.order.package_price = 0.01
  expect planned(0.01, [space("A", "Patna Rural", 12)], campaign) == ("", 0.01)
}

test "a slot that costs too much is cut down, to the millimetre" {
  campaign = Campaign { ..samples.campaign(), open_space: [space("A", "Patna City", 12)] }
  var owed = Map.of_pairs([(Text("Patna"), Price(14_799.99))])
  expect plan(RateCard(campaign), edit owed)[0].placement
    == space("A", "Patna City", 12, height_cm: 7.3)
  expect owed["Patna"] == 199.99
}

test "a slot isn't cut below the smallest replacement" {
  expect planned(10_000, [space("A", "Patna City", 12)]) == ("A 10000.00", 0)
  expect planned(4000, [space("A", "Patna City", 12)]) == ("A 4000.00", 0)
  expect planned(3999.99, [space("A", "Patna City", 12)]) == ("", 3999.99)
}

test "a slot is narrowed to the smallest width and no other, and carries one ad" {
  campaign = Campaign {
    ..samples.campaign(),
    open_space: [space("A", "Patna City", 12, height_cm: 5)],
  }

  var owed = Map.of_pairs([(Text("Patna"), Price(9999.99))])
  expect plan(RateCard(campaign), edit owed).map(item => item.placement)
    == [Placement { ..campaign.open_space[0], width_cm: 8 }]
  expect owed["Patna"] == 5999.99
}

test "a narrowed ad that's worth less than a paisa isn't offered" {
  var campaign = samples.campaign()
  campaign.order.package_price = 0.06
  slots = [space("A", "Patna City", 12, "front", 5)]
  expect planned(0.01, slots, campaign) == ("", 0.01)
  expect planned(0.02, slots, campaign) == ("A 0.02", 0)
}

test "a slot that's too short or too narrow is passed over" {
  slots = [
    space("short", "Patna Rural", 12, height_cm: 4.9),
    Placement { ..space("narrow", "Patna Rural", 12), width_cm: 7.9 },
    Placement { ..space("least", "Patna Rural", 12, height_cm: 5), width_cm: 8 },
  ]
  expect planned(40_000, slots) == ("least 1000.00", 39_000)
}
