// The order's minimum for each spoiled placement, which a make-good doesn't get.
import makegood { Campaign, Outcome, Price, Rupees }
import ./helpers { Summary, carried, counted, credited, gaya_campaign, give, in_gaya, october }
import ./helpers { printed_on, settled, space_on, what_ran }

// Unless P1 is given another outcome, it ran a day late, which costs 5,000. S1 is worth 20,000.
fn with_minimum(minimum: Price, take p1: Outcome = printed_on(16)) -> Campaign {
  gaya_campaign(p1: p1, minimum: minimum, open_space: [space_on("S1", 22, 8, 20)])
}

// P1 was missed. Gaya has been given 30,000 of credit, and S1, which ran a day late.
fn with_late_make_good(minimum: Price) -> Campaign {
  var campaign = credited(30_000, with_minimum(minimum, :missed))
  campaign.as_of = october(23)
  give(edit campaign, space_on("S1", 22, 8, 20), days_late: 1)
  campaign
}

// Returns a placement's percentage lost, its shortfall and its top-up.
fn owed(campaign: Campaign, at: Int = 0) -> (Int, Rupees, Rupees) {
  item = makegood.settle(campaign).assessments[at]
  (item.lost_percent, item.shortfall, item.top_up)
}

test "a light fault is topped up to the minimum, which buys a replacement" {
  campaign = with_minimum(12_000)
  expect owed(campaign) == (10, 12_000, 7000) and owed(campaign, 1) == (0, 0, 0)
  expect settled(campaign) == Summary { replacements: [(space_on("S1", 22, 8, 12), 12_000)] }
}

test "a top-up isn't paid twice, or called overpaid" {
  expect settled(carried(with_minimum(12_000))) == Summary { already_given: 12_000 }
}

test "a minimum that the fault already reaches adds nothing" {
  campaign = with_minimum(each(0, 5000))
  expect owed(campaign) == (10, 5000, 0) and settled(campaign) == Summary { credit: in_gaya(5000) }
  expect owed(with_minimum(5000.01)) == (10, 5000.01, 0.01)

  later = with_minimum(12_000, printed_on(18))
  expect owed(later) == (50, 25_000, 0)
  expect settled(later)
    == Summary { replacements: [(space_on("S1", 22, 8, 20), 20_000)], credit: in_gaya(5000) }
}

test "an ad with two faults is topped up once" {
  expect owed(with_minimum(12_000, printed_on(16, 16, 20))) == (15, 12_000, 4500)
}

test "a fault that loses 0% is owed nothing" {
  campaign = with_minimum(12_000, printed_on(15, 16, 24))
  expect makegood.settle(campaign).assessments[0].faults.map(fault => fault.degree) == [4]
  expect owed(campaign) == (0, 0, 0)
}

test "each ad is topped up before its district's shortfalls are pooled" {
  var campaign = with_minimum(12_000)
  campaign.order.placements[1].edition = "Gaya"
  campaign.ran["P2"] = printed_on(16)
  expect owed(campaign, each(0, 1)) == (10, 12_000, 7000)
  expect makegood.settle(campaign).districts["Gaya"].shortfall == 24_000
  expect settled(campaign)
    == Summary { replacements: [(space_on("S1", 22, 8, 20), 20_000)], credit: in_gaya(4000) }
}

test "a top-up stops at the ad's share" {
  minimum: Price = each(50_000, 50_000.01, Rupees.units(Int.max_value()))
  expect owed(with_minimum(minimum)) == (10, 50_000, 45_000)
  expect owed(with_minimum(minimum, :missed)) == (100, 50_000, 0)
}

test "a loss that rounds to nothing is still topped up" {
  var campaign = with_minimum(0.03)
  campaign.order.package_price = 0.08
  expect owed(campaign) == (10, 0.03, 0.03)
}

test "a difference that the clerk credited by hand isn't overpaid once the order has its minimum" {
  expect settled(credited(12_000, with_minimum(0))).overpaid == in_gaya(7000)
  expect settled(credited(12_000, with_minimum(12_000))) == Summary { already_given: 12_000 }
}

test "what a spoiled make-good loses isn't topped up" {
  campaign = with_late_make_good(minimum: 12_000)
  expect owed(campaign) == (100, 50_000, 0)
  expect makegood.settle(campaign).make_goods.map(item => (item.lost_percent, item.counts_for))
    == [(10, 18_000)]
  expect settled(campaign) == Summary { already_given: 48_000, credit: in_gaya(2000) }
}

test "a minimum that's a make-good's whole value, or more, takes nothing from it" {
  campaign = with_late_make_good(minimum: each(20_000, 20_000.01, 60_000))
  expect counted(campaign) == [18_000]
  expect settled(campaign) == Summary { already_given: 48_000, credit: in_gaya(2000) }
}

test "a late make-good doesn't earn the minimum again" {
  var campaign = gaya_campaign(as_of: 26, minimum: 12_000)
  give(edit campaign, space_on("S1", 21), days_late: 1)
  expect counted(campaign) == [45_000] and what_ran(campaign, "S1") == "1 day late (10%)"
  expect settled(campaign) == Summary { already_given: 45_000, credit: in_gaya(5000) }
}

test "a placement is topped up, and its late make-good isn't" {
  var campaign = gaya_campaign(as_of: 26, p1: printed_on(16), minimum: 12_000)
  give(edit campaign, space_on("S1", 22, 8, 12), days_late: 1)
  expect owed(campaign) == (10, 12_000, 7000) and counted(campaign) == [10_800]
  expect settled(campaign) == Summary { already_given: 10_800, credit: in_gaya(1200) }
}
