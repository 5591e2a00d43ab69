// Which open slots become replacements, at what size, and what's left as credit.
import ./helpers { Summary, gaya_campaign, in_gaya, settled, space_on }

test "ids are compared as text" {
  expect settled(gaya_campaign(open_space: [space_on("S2", 22), space_on("S10", 22)]))
    == Summary { replacements: [(space_on("S10", 22), 50_000)] }
}

test "slots are tried one at a time, even if another choice would leave no credit" {
  slots = [space_on("S1", 22, 16, 21), space_on("S2", 22, 16, 15), space_on("S3", 22, 16, 10)]
  expect settled(gaya_campaign(open_space: slots))
    == Summary { replacements: [(slots[0], 42_000)], credit: in_gaya(8000) }
}

test "a slot under a spelling that passes as another district isn't used" {
  var campaign = gaya_campaign(open_space: [space_on("S1", 22, edition: "Gaya Rural")])
  campaign.circulation["Gaya"].district = "East Champaran"
  campaign.circulation["Gaya Rural"].district = "EastChamparan"
  expect settled(campaign) == Summary { credit: Map.of_pairs([("East Champaran", 50_000)]) }
}
