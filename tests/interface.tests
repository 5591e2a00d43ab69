// This file imports the library by its name, so it sees only what another project would.
import makegood { AdSize, Assessment, Campaign, CreditNote, Edition, Fault, FaultKind, FaultRule }
import makegood { Order, Outcome, Placement, Printed, Problem, Replacement, Settlement, Status }
import makegood { Balance, Given }
import time { Date }

fn march(day: Int) -> Date {
  Date { year: 2027, month: 3, day: 1 }.plus_days(day - 1) else panic("the day is a small number")
}

fn space(id: Str, day: Int, height_cm: makegood.Length) -> Placement {
  Placement { id, edition: "Gaya", date: march(day), page: "front", width_cm: 20, height_cm }
}

fn late_campaign() -> Campaign {
  ad = Printed { date: march(2), page: "front", width_cm: 20, height_cm: 10 }
  Campaign {
    as_of: march(10),
    order: Order {
      id: "RO-1",
      advertiser: "Ganga Mela",
      package_price: 1000,
      page_weights: Map.of_pairs([("front", 1)]),
      campaign_ends: march(25),
      event: march(20),
      smallest_replacement: AdSize { width_cm: 8, height_cm: 2 },
      placements: [space("P1", 1, 10)],
    },
    ran: Map.of_pairs([("P1", Outcome.printed(ad))]),
    fault_table: [FaultRule { fault: FaultKind.late, at_least: 1, percent: 50 }],
    circulation: Map.of_pairs([("Gaya", Edition { district: "Gaya", copies: 1 })]),
    open_space: [space("S1", 12, 3)],
  }
}

test "a caller can build every part of a campaign, and name every part of its settlement" {
  assessment = Assessment {
    placement: "P1",
    edition: "Gaya",
    district: "Gaya",
    status: Status.printed,
    days_early: 0,
    faults: [Fault { kind: :late, degree: 1, percent: 50 }],
    lost_percent: 50,
    share: 1000,
    shortfall: 500,
    top_up: 0,
  }

  expect makegood.settle(late_campaign()) == Settlement {
    order: "RO-1",
    advertiser: "Ganga Mela",
    as_of: march(10),
    package_price: 1000,
    assessments: [assessment],
    shortfall: 500,
    make_goods: [],
    districts: Map.of_pairs([
      ("Gaya", Balance { shortfall: 500, given: 0, still_owed: 500, overpaid: 0 }),
    ]),
    already_given: 0,
    overpaid: Map(),
    overpaid_total: 0,
    replacements: [Replacement { placement: space("S1", 12, 3), district: "Gaya", value: 300 }],
    replacement_value: 300,
    credit_note: CreditNote { by_district: Map.of_pairs([("Gaya", 200)]), total: 200 },
    carry_forward: Given {
      order: "RO-1",
      make_goods: [space("S1", 12, 3)],
      credit: Map.of_pairs([("Gaya", 200)]),
    },
  }
}

test "a caller can tell why a campaign was refused" {
  campaign = Campaign { ..late_campaign(), ran: Map() }
  expect makegood.settle(campaign) fails Problem.unreported("P1")
  expect Problem.no_placements.message() == "the order has no placements"
}
