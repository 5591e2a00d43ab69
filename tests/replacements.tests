// Which open slots become replacements, at what size, and what's left as credit.
import makegood { Campaign, Length, Placement }
import ./helpers { Summary, credited, gaya_campaign, in_gaya, printed_on, settled, space_on }
import ./helpers { with_s1_reported }

test "ids are compared as text" {
  expect settled(gaya_campaign(open_space: [space_on("S2", 22), space_on("S10", 22)]))
    == Summary { replacements: [(space_on("S10", 22), 50_000)] }
}

test "slots are tried one at a time, even if another choice would leave no credit" {
  slots = [space_on("S1", 22, 16, 21), space_on("S2", 22, 16, 15), space_on("S3", 22, 16, 10)]
  expect settled(gaya_campaign(open_space: slots))
    == Summary { replacements: [(slots[0], 42_000)], credit: in_gaya(8000) }
}

test "a slot under a spelling that passes as another district isn't used" {
  var campaign = gaya_campaign(open_space: [space_on("S1", 22, edition: "Gaya Rural")])
  campaign.circulation["Gaya"].district = "East Champaran"
  campaign.circulation["Gaya Rural"].district = "EastChamparan"
  expect settled(campaign) == Summary { credit: Map.of_pairs([("East Champaran", 50_000)]) }
}

// The page's full width costs more than Gaya is owed, even at the smallest height.
fn front_page(id: Str, day: Int, height_cm: Length) -> Placement {
  space_on(id, day, 32.9, height_cm, page: "front")
}

// On the front page, each square centimetre is worth 250.
fn with_front_page(take open_space: List<Placement>) -> Campaign {
  var campaign = gaya_campaign(open_space: open_space)
  campaign.order.page_weights["front"] = 200
  campaign
}

test "a missed ad gets a narrow one on an open front page, and not credit" {
  expect settled(with_front_page([front_page("S1", 22, 52)]))
    == Summary { replacements: [(space_on("S1", 22, 8, 25, page: "front"), 50_000)] }
}

test "every slot is tried at its full width before any is narrowed" {
  expect settled(with_front_page([front_page("S1", 22, 52), space_on("S2", 23, 16, 10)]))
    == Summary {
      replacements: [
        (space_on("S1", 22, 8, 15, page: "front"), 30_000),
        (space_on("S2", 23, 16, 10), 20_000),
      ],
    }
}

test "slots are narrowed in the order in which they were first tried" {
  expect settled(with_front_page([front_page("S1", 21, 52), front_page("S2", 22, 10)])) == Summary {
    replacements: [
      (space_on("S1", 21, 8, 15, page: "front"), 30_000),
      (space_on("S2", 22, 8, 10, page: "front"), 20_000),
    ],
  }
}

test "a narrowed ad is never shorter than the smallest replacement" {
  var campaign = with_front_page([front_page("S1", 22, 52)])
  campaign.fault_table[0].percent = 20
  campaign.ran["P1"] = printed_on(16)
  expect settled(campaign) == Summary { credit: in_gaya(10_000) }

  campaign.open_space[0].page = "inside"
  expect settled(campaign) == Summary { replacements: [(space_on("S1", 22, 8, 10), 10_000)] }
}

test "slots are tried by their nearness to what's still owed" {
  slots = [space_on("S2", 24), space_on("S3", 25, 16, 20)]
  expect settled(credited(10_000, gaya_campaign(open_space: slots)))
    == Summary { already_given: 10_000, replacements: [(slots[1], 40_000)] }
}

test "no part of a taken slot is offered again, even if its make-good was missed" {
  var campaign = with_s1_reported(20, :missed)
  campaign.open_space[0].height_cm = each(20, 10, 52)
  expect settled(campaign) == Summary { already_given: 10_000, credit: in_gaya(40_000) }
}
