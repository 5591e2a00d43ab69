// What earlier credit and make-goods count for, and what's then still owed.
import makegood { Fault, MakeGood }
import time { Date }
import ./helpers { Summary, counted, credited, gaya_campaign, given_s1, in_gaya, october }
import ./helpers { offered_s1, printed_in, printed_on, settled, space_on, with_s1_reported }

test "credit that was given isn't given again" {
  s1 = space_on("S1", 22, 16, 20)
  expect settled(offered_s1()) == Summary { replacements: [(s1, 40_000)], credit: in_gaya(10_000) }
  expect settled(credited(10_000))
    == Summary { already_given: 10_000, replacements: [(s1, 40_000)] }
  expect settled(credited(19_999.99)) == Summary {
    already_given: 19_999.99,
    replacements: [(space_on("S1", 22, 16, 15), 30_000)],
    credit: in_gaya(0.01),
  }

  expect settled(credited(50_000)) == Summary { already_given: 50_000 }
}

test "a make-good that's still to come counts in full" {
  expect settled(given_s1([space_on("S2", 24)])) == Summary { already_given: 50_000 }
}

test "a late make-good counts for its value less what it lost" {
  var campaign = with_s1_reported(23, printed_on(23, 16, 20))
  campaign.fault_table[0].percent = 20
  expect makegood.settle(campaign).make_goods == [
    MakeGood {
      id: "S1",
      edition: "Gaya",
      district: "Gaya",
      date: october(22),
      status: :printed,
      days_early: 0,
      faults: [Fault { kind: :late, degree: 1, percent: 20 }],
      lost_percent: 20,
      value: 40_000,
      counts_for: 32_000,
    },
  ]
  expect makegood.settle(campaign).assessments == makegood.settle(offered_s1()).assessments
  expect settled(campaign) == Summary { already_given: 42_000, credit: in_gaya(8000) }
}

test "a missed make-good is replaced by its like" {
  like = space_on("S3", 25, 16, 20)
  campaign = with_s1_reported(23, :missed, given_s1([space_on("S2", 24), like]))
  expect makegood.settle(campaign).districts["Gaya"].still_owed == 40_000
  expect settled(campaign) == Summary { already_given: 10_000, replacements: [(like, 40_000)] }
}

test "a make-good that slipped past the event counts for nothing" {
  expect settled(with_s1_reported(28, printed_on(28, 16, 20)))
    == Summary { already_given: 10_000, credit: in_gaya(40_000) }
}

test "a make-good that ran after the campaign's end is only late" {
  var campaign = gaya_campaign()
  campaign.order.event = Date { year: 9999, month: 12, day: 31 }
  campaign.as_of = Date { year: 2027, month: 11, day: 2 }
  campaign.given.make_goods = [space_on("S1", 31)]
  campaign.ran["S1"] = printed_in(month: 11, day: 1)
  expect counted(campaign) == [45_000]
  expect settled(campaign) == Summary { already_given: 45_000, credit: in_gaya(5000) }
}
