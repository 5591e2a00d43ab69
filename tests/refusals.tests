// Campaigns that are refused, with the words of each refusal, and near misses that are settled.
import makegood { Edition }
import ./helpers { gaya_campaign, printed_on, refusal, space_on }

test "a campaign with several problems is refused for one at a time, in a fixed order" {
  var campaign = gaya_campaign()
  campaign.circulation["Purnia"] = Edition { district: "Purnia", copies: 80_000 }
  _ = campaign.ran.swap_remove("P2")
  campaign.given.make_goods = [space_on("S1", 22, 8, 10, "Purnia"), space_on("S2", 28, 8, 10)]
  campaign.given.credit["gaya"] = 1
  expect refusal(campaign) == "P2: it was due by as_of, but nothing says whether it ran"

  campaign.ran["P2"] = printed_on(15)
  expect refusal(campaign) == "S2: it's a make-good that's dated after the event"

  campaign.given.make_goods.truncate(1)
  expect refusal(campaign) == "credit is listed for 'gaya', which is no edition's district"

  campaign.given.credit.clear()
  expect refusal(campaign)
    == "the district 'Purnia' has been given credit or a make-good, but has no placement"
}
