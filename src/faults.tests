import ./inputs { Outcome }
import ./samples { march, printed, space }

// Assesses a 20 by 10 cm ad that was booked for the front page of 5 March, with a share of 1,000.
fn assessed(take outcome: Outcome, take campaign: Campaign = samples.campaign()) -> Assessment {
  campaign.ran["P"] = outcome
  assess(campaign, space("P", "Gaya", 5, "front"), 1000)
}

test "an ad that ran as booked, early or larger has no fault" {
  result = assessed(each(printed(5, "front"), printed(4, "front"), printed(5, "front", 12)))
  expect result.status == :printed and result.faults.is_empty() and result.shortfall == 0
}

test "a late ad costs the row that it reaches" {
  expect assessed(printed(6, "front")).faults == [Fault { kind: :late, degree: 1, percent: 20 }]
  expect assessed(printed(7, "front")).shortfall == 200
  expect assessed(printed(8, "front")).shortfall == 500
}

test "a small ad is judged by the area that it lost" {
  expect assessed(printed(5, "front", 9.6)).faults
    == [Fault { kind: :small, degree: 4, percent: 0 }]
  expect assessed(printed(5, "front", 9.5)).shortfall == 250
  expect assessed(printed(5, "front", 6.1)).shortfall == 250
  expect assessed(printed(5, "front", 6)).shortfall == 600
}

test "another page is a fault, unless it's a better one" {
  expect assessed(printed(5)).faults == [Fault { kind: :wrong_page, degree: 50, percent: 40 }]

  var campaign = samples.campaign()
  campaign.order.page_weights["sports"] = 200
  expect assessed(printed(5, "sports"), campaign).shortfall == 100
  campaign.order.page_weights["sports"] = 201
  expect assessed(printed(5, "sports"), campaign).faults.is_empty()
}

test "faults add up, but never to more than the share" {
  expect assessed(printed(6, "inside", 9)).shortfall == 850

  worst = assessed(printed(9, "inside", 2))
  expect worst.faults.map(fault => fault.percent) == [50, 60, 40]
  expect worst.lost_percent == 100 and worst.shortfall == 1000
}

test "an ad that never ran, or ran after the event, is wholly lost" {
  var campaign = samples.campaign()
  campaign.fault_table = []
  expect assessed(:missed, campaign).shortfall == 1000
  expect assessed(printed(20, "front"), campaign).shortfall == 0

  too_late = assessed(printed(21, "front"), campaign)
  expect too_late.status == :after_event and too_late.shortfall == 1000
}

test "an ad that was booked for after the event is judged as usual" {
  var campaign = samples.campaign()
  campaign.order.event = march(4)
  expect assessed(printed(5, "front"), campaign).shortfall == 0
  expect assessed(printed(6, "front"), campaign).shortfall == 200
}

test "nothing is owed for an ad whose day hasn't come" {
  result = assess(samples.campaign(), space("P", "Gaya", 11), 1000)
  expect result.status == :pending and result.shortfall == 0
}

test "the order of the table's rows doesn't matter" {
  var campaign = samples.campaign()
  campaign.fault_table.reverse()
  expect assessed(printed(8, "front"), campaign).shortfall == 500
}

expect percent_of(0.05, 50) == 0.03
expect percent_of(0.01, 49) == 0
