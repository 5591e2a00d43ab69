import ./src/samples { printed, space }

test "a campaign that ran as booked is owed nothing" {
  settlement = settle(samples.campaign())
  expect settlement.assessments.map(item => item.placement) == ["P1", "P2", "P3"]
  expect settlement.shortfall == 0
  expect settlement.credit_note == CreditNote { by_district: Map(), total: 0 }
}

test "the credit note pools the editions of a district" {
  var campaign = samples.campaign()
  campaign.ran["P1"] = printed(2, "front")
  campaign.ran["P2"] = :missed
  campaign.ran["P3"] = printed(3, "sports")
  expect settle(campaign).credit_note
    == CreditNote { by_district: Map.of_pairs([("Patna", 18_000), ("Gaya", 1000)]), total: 19_000 }
}

test "input that isn't valid is refused" {
  var campaign = samples.campaign()
  campaign.ran.clear()
  expect settle(campaign) fails :unreported("P1")
}

test "small faults in a district add up to one replacement, and the rest is credited" {
  var campaign = samples.campaign()
  campaign.ran["P1"] = printed(2, "front")
  campaign.ran["P2"] = printed(3, height_cm: 18)
  campaign.open_space = [space("S1", "Patna City", 12, height_cm: 6), space("S2", "Gaya", 12)]
  settlement = settle(campaign)
  expect settlement.assessments.map(item => item.shortfall) == [8000, 4500, 0]
  expect settlement.replacements
    == [Replacement { placement: campaign.open_space[0], district: "Patna", value: 12_000 }]
  expect settlement.shortfall == 12_500 and settlement.replacement_value == 12_000
  expect settlement.credit_note
    == CreditNote { by_district: Map.of_pairs([("Patna", 500)]), total: 500 }
}

fn largest_ad(id: Str, day: Int) -> Placement {
  Placement { ..space(id, "Patna City", day, "front", 200), width_cm: 200 }
}

fn largest_campaign() -> Campaign {
  var campaign = samples.campaign()
  campaign.order.package_price = Rupees.units(Int.max_value())
  campaign.order.page_weights["front"] = 10_000
  campaign.circulation["Patna City"].copies = 100_000_000
  campaign.open_space = [largest_ad("S1", 11)]
  for id in ["P1", "P2", "P3"] { campaign.ran[id] = :missed }
  campaign
}

test "the largest price, ads and circulation don't overflow" {
  var campaign = largest_campaign()
  campaign.order.placements = [largest_ad("P1", 1), largest_ad("P2", 2), largest_ad("P3", 3)]
  settlement = settle(campaign)
  expect settlement.shortfall.units == Int.max_value()
  expect settlement.replacement_value.units == Int.max_value() / 3
}

test "a slot that's worth more than any amount of money is passed over" {
  var campaign = largest_campaign()
  campaign.order.placements = ["P1", "P2", "P3"].map(id => space(id, "Patna Rural", 1))
  campaign.order.smallest_replacement = AdSize { width_cm: 0.1, height_cm: 0.1 }
  expect settle(campaign).credit_note.total.units == Int.max_value()
}

test "dates thousands of years apart are only late" {
  var campaign = samples.campaign()
  last_day = Date.of(9999, 12, 31) else panic("that's a date")
  campaign.as_of = last_day
  campaign.order.event = last_day
  if edit campaign.ran["P3"] is :printed(ad) { ad.date = last_day }
  expect settle(campaign).shortfall == 5000
}

test "editions whose district was left blank don't make good for each other" {
  blank = each("", " ", "\u{00A0}", "\u{200B}")
  var campaign = samples.campaign()
  campaign.circulation["Patna City"].district = blank
  campaign.circulation["Gaya"].district = blank
  campaign.ran["P3"] = :missed
  campaign.open_space = [space("S1", "Patna City", 12)]
  expect settle(campaign) fails :no_district("Patna City")
}

// README.md tells the bureau to give this date.
test "with no event, the campaign's end limits replacements, and a late last ad is only late" {
  var campaign = samples.campaign()
  campaign.order.event = Date.of(9999, 12, 31) else panic("that's a date")
  campaign.open_space = [space("S1", "Gaya", 25, height_cm: 5), space("S2", "Gaya", 26)]
  campaign.ran["P3"] = :missed
  expect settle(campaign).replacements.map(item => item.placement.id) == ["S1"]

  campaign.as_of = samples.march(26)
  campaign.order.placements[2].date = campaign.order.campaign_ends
  campaign.ran["P3"] = printed(26)
  expect settle(campaign).assessments[2].lost_percent == 20
}

test "the largest credit is accepted, and make-goods on top of it are refused without overflowing" {
  var campaign = largest_campaign()
  campaign.order.placements = [largest_ad("P1", 1), largest_ad("P2", 2), largest_ad("P3", 3)]
  campaign.given.credit["Patna"] = Rupees.units(Int.max_value())
  expect settle(campaign).already_given.units == Int.max_value()

  campaign.given.make_goods = [largest_ad("M1", 11)]
  expect settle(campaign) fails :total_too_large

  campaign.given.make_goods = ["M1", "M2", "M3", "M4"].map(id => largest_ad(id, 11))
  expect settle(campaign) fails :total_too_large

  campaign.order.placements = ["P1", "P2", "P3"].map(id => space(id, "Patna Rural", 1))
  expect settle(campaign) fails :make_good_too_large("M1")
}

test "a make-good may be valued at the largest price and no more, even if it was missed" {
  var campaign = largest_campaign()
  campaign.order.placements = [space("P1", "Gaya", 1)]
  campaign.given.make_goods = [space("M1", "Gaya", 9)]
  campaign.ran = Map.of_pairs([("P1", :missed), ("M1", :missed)])
  expect settle(campaign).make_goods[0].value.units == Int.max_value()

  campaign.given.make_goods[0].height_cm += 0.1
  expect settle(campaign) fails :make_good_too_large("M1")
  expect Problem.make_good_too_large("M1").message()
    == "M1: its value is too large: the most is ₹92,23,37,20,36,85,47,758.07"
}
