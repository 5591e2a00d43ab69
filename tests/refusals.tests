// Campaigns that are refused, with the words of each refusal, and near misses that are settled.
import makegood { Campaign, Edition, Placement, Price }
import ./helpers { Summary, carried, credited, gaya_campaign, given_s1, in_gaya, october }
import ./helpers { offered_s1, printed_in, printed_on, refusal, settled, space_on, statement_of }
import ./helpers { with_s1_reported }

// P2 is booked in Gaya for the 25th, so it's still to come.
fn with_p2_to_come(take open_space: List<Placement> = []) -> Campaign {
  var campaign = gaya_campaign(open_space: open_space)
  campaign.order.placements[1] = space_on("P2", 25)
  _ = campaign.ran.swap_remove("P2")
  campaign
}

test "a booking that's copied into the open space is refused" {
  id = each("P2", "p2 ")
  expect refusal(with_p2_to_come([space_on(id, 25)]))
    == "the open slot '{id}' has the id of a booked placement"
}

test "under another id, it can't be told from real space" {
  expect settled(with_p2_to_come([space_on("S1", 25)]))
    == Summary { replacements: [(space_on("S1", 25), 50_000)] }
}

test "an event that's earlier than every booking is refused" {
  var campaign = with_p2_to_come()
  campaign.order.event = october(15)
  expect settled(campaign) == Summary { credit: in_gaya(50_000) }

  campaign.order.event = october(14)
  expect refusal(campaign)
    == "the event, 2027-10-14, is earlier than every placement (9999-12-31 stands for no event)"
}

test "a report that's more than 30 days early is refused" {
  campaign = gaya_campaign(p1: printed_in(month: 9, day: 15))
  expect settled(campaign) == Summary {}
  expect makegood.settle(campaign).assessments[0].days_early == 30

  expect refusal(gaya_campaign(p1: printed_in(month: 9, day: 14)))
    == "P1: it's reported as printed on 2027-09-14, more than 30 days before its booked date, 2027-10-15"
}

test "an order that weighs one page under two spellings is refused, even if no ad uses both" {
  var campaign = gaya_campaign(p1: each(printed_on(15, page: "Inside"), :missed))
  campaign.order.page_weights["Inside"] = 100
  expect refusal(campaign) == "'inside' and 'Inside' spell one page two ways"
}

test "a make-good that's due has to be reported" {
  expect refusal(Campaign { ..given_s1(), as_of: october(22) })
    == "S1: it was due by as_of, but nothing says whether it ran"
}

test "a make-good can't have a booking's id" {
  var campaign = given_s1()
  campaign.given.make_goods[0].id = "p2"
  expect refusal(campaign) == "the id 'p2' is used twice"
}

test "a make-good can be dated on the day of the event, and no later" {
  var campaign = Campaign { ..given_s1(), open_space: [] }
  campaign.given.make_goods[0].date = october(27)
  expect settled(campaign) == Summary { already_given: 50_000 }

  campaign.given.make_goods[0].date = october(28)
  expect refusal(campaign) == "S1: it's a make-good that's dated after the event"
}

test "a make-good doesn't stand in for a booking" {
  var campaign = Campaign { ..given_s1(), open_space: [] }
  campaign.given.make_goods[0].date = october(14)
  campaign.ran["S1"] = :missed
  campaign.order.event = october(14)
  expect makegood.settle(campaign) fails :event_before_bookings(_)

  campaign.order.placements.clear()
  expect makegood.settle(campaign) fails :no_placements
}

test "a slot that has a make-good's id, but isn't its space, is refused" {
  taken = space_on("S1", 22, 16, 20)
  slot = each(
    Placement { ..taken, date: october(23) },
    Placement { ..taken, id: "s1" },
    Placement { ..taken, edition: "Ara" },
    Placement { ..taken, page: "sports" },
  )

  var campaign = Campaign { ..with_s1_reported(20, :missed), open_space: [slot] }
  campaign.order.page_weights["sports"] = 100
  expect refusal(campaign)
    == "the open slot '{slot.id}' repeats the id of the make-good 'S1', but doesn't have exactly "
      + "its id, edition, date and page"
}

test "a taken slot can't be listed twice" {
  expect refusal(given_s1([space_on("S1", 22, 16, 20)])) == "the id 'S1' is used twice"
}

test "credit is for a district that an edition has, letter for letter" {
  var campaign = offered_s1()
  campaign.given.credit["gaya"] = each(10_000, 0)
  expect refusal(campaign) == "credit is listed for 'gaya', which is no edition's district"
}

test "a district with no placement can only have been given nothing" {
  var campaign = offered_s1()
  campaign.circulation["Patna City"] = Edition { district: "Patna", copies: 1 }
  campaign.given.credit["Patna"] = 0
  expect makegood.settle(campaign) == makegood.settle(offered_s1())

  campaign.given.credit["Patna"] = 0.01
  expect makegood.settle(campaign) fails :given_without_placement("Patna")
}

const largest: Price = 92_233_720_368_547_758.07

test "a district with no placement can't have been given a paisa" {
  message = "the district 'Purnia' has been given credit or a make-good, but has no placement"
  var campaign = gaya_campaign()
  campaign.circulation["Purnia"] = Edition { district: "Purnia", copies: 80_000 }
  campaign.given.credit["Purnia"] = each(0.01, largest)
  expect refusal(campaign) == message

  campaign.given.credit["Purnia"] = 0
  expect settled(campaign) == Summary { credit: in_gaya(50_000) }

  campaign.given.make_goods = [space_on("S1", 27, 8, 10, "Purnia")]
  expect refusal(campaign) == message

  // It's the value that matters, and not what it counts for.
  campaign.ran["S1"] = :missed
  campaign.order.package_price = 0.1
  expect refusal(campaign) == message

  campaign.order.package_price = 0.09
  expect refusal(campaign) is none
}

test "the shortfall plus what's overpaid may be as much as the largest price, and no more" {
  var campaign = credited(largest, gaya_campaign())
  expect settled(campaign)
    == Summary { already_given: largest, overpaid: in_gaya(largest - 50_000) }
  expect settled(carried(campaign)) == settled(campaign)
  expect statement_of(campaign).ends_with("₹92,23,37,20,36,84,97,758.07\n")

  if each(true, false) { campaign.given.credit["Ara"] = 0.01 } else { campaign.ran["P2"] = :missed }
  expect refusal(campaign)
    == "the shortfall plus what's overpaid is too large: the most is ₹92,23,37,20,36,85,47,758.07"
}

test "a campaign with several problems is refused for one at a time, in a fixed order" {
  var campaign = gaya_campaign()
  campaign.circulation["Purnia"] = Edition { district: "Purnia", copies: 80_000 }
  _ = campaign.ran.swap_remove("P2")
  campaign.given.make_goods = [space_on("S1", 22, 8, 10, "Purnia"), space_on("S2", 28, 8, 10)]
  campaign.given.credit["gaya"] = 1
  expect refusal(campaign) == "P2: it was due by as_of, but nothing says whether it ran"

  campaign.ran["P2"] = printed_on(15)
  expect refusal(campaign) == "S2: it's a make-good that's dated after the event"

  campaign.given.make_goods.truncate(1)
  expect refusal(campaign) == "credit is listed for 'gaya', which is no edition's district"

  campaign.given.credit.clear()
  expect refusal(campaign)
    == "the district 'Purnia' has been given credit or a make-good, but has no placement"
}
