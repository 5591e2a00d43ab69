import ./inputs { Edition, Outcome }
import ./samples { printed, space }

test "the sample is valid" { validate(samples.campaign()) }

test "an order needs a placement" {
  var campaign = samples.campaign()
  campaign.order.placements = []
  expect validate(campaign) fails :no_placements
}

fn with_booking(take placement: Placement) -> Campaign {
  var campaign = samples.campaign()
  campaign.order.placements.push(placement)
  campaign
}

test "a placement needs its own id, and a known edition and page" {
  expect validate(with_booking(space("P1", "Gaya", 4))) fails :repeated_id("P1")
  expect validate(with_booking(space("p1 ", "Gaya", 4))) fails :repeated_id("p1 ")
  expect validate(with_booking(space("P4", "Ara", 4))) fails :unknown_edition("P4", "Ara")
  expect validate(with_booking(space("P4", "Gaya", 4, "back"))) fails :unknown_page("P4", "back")
}

test "a placement needs a report once its day has come" {
  expect validate(with_booking(space("P4", "Gaya", 10))) fails :unreported("P4")
  validate(with_booking(space("P4", "Gaya", 11)))
}

fn with_report(id: Str, take outcome: Outcome) -> Campaign {
  var campaign = samples.campaign()
  campaign.ran[id] = outcome
  campaign
}

test "a report is about a booked placement, a known page and a day that has come" {
  expect validate(with_report("P4", :missed)) fails :unbooked("P4")
  expect validate(with_report("P3", printed(3, "back"))) fails :unknown_page("P3", "back")
  expect validate(with_report("P3", printed(11))) fails :printed_in_future("P3")
  validate(with_report("P3", printed(10)))
}

test "a district is spelled one way" {
  (first, second) = each(("Ara", "ara "), ("अलीग\u{095D}", "अलीग\u{0922}\u{093C}"))
  var campaign = samples.campaign()
  campaign.circulation["City"] = Edition { district: first, copies: 1 }
  campaign.circulation["Rural"] = Edition { district: second, copies: 1 }
  expect validate(campaign) fails :district_spelled_twice(_, _)
}

test "a placement is booked within the campaign" {
  expect validate(with_booking(space("P4", "Gaya", 26))) fails :booked_after_campaign("P4")
  validate(with_booking(space("P4", "Gaya", 25)))
}

fn with_slot(take slot: Placement) -> Campaign {
  Campaign { ..samples.campaign(), open_space: [space("S1", "Gaya", 11), slot] }
}

test "an open slot needs its own id, and a known edition and page" {
  expect validate(with_slot(space("S1", "Gaya", 12))) fails :repeated_id("S1")
  expect validate(with_slot(space("S2", "Ara", 12))) fails :unknown_edition("S2", "Ara")
  expect validate(with_slot(space("S2", "Gaya", 12, "back"))) fails :unknown_page("S2", "back")
}

test "a difference that nobody can see doesn't make a second district" {
  (first, second) = each(
    ("Patna", "Patna\u{200B}"),
    ("West Champaran", "West\u{00A0}Champaran"),
    ("बक्सर", "बक्\u{200D}सर"),
    ("आरा", "अ\u{093E}रा"),
  )

  var campaign = samples.campaign()
  campaign.circulation["City"] = Edition { district: first, copies: 1 }
  campaign.circulation["Rural"] = Edition { district: second, copies: 1 }
  expect validate(campaign) fails :district_spelled_twice(_, _)
}

test "nor does it make a second slot" {
  expect validate(with_slot(space("S1\u{200B}", "Gaya", 11))) fails :repeated_id(_)
}
