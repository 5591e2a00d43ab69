// What earlier credit and make-goods count for, and what's then still owed.
import time { Date }
import ./helpers { Summary, counted, gaya_campaign, in_gaya, printed_in, settled, space_on }

test "a make-good that ran after the campaign's end is only late" {
  var campaign = gaya_campaign()
  campaign.order.event = Date { year: 9999, month: 12, day: 31 }
  campaign.as_of = Date { year: 2027, month: 11, day: 2 }
  campaign.given.make_goods = [space_on("S1", 31)]
  campaign.ran["S1"] = printed_in(month: 11, day: 1)
  expect counted(campaign) == [45_000]
  expect settled(campaign) == Summary { already_given: 45_000, credit: in_gaya(5000) }
}
