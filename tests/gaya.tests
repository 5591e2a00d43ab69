// The owner's own cases, each of which changes one small campaign.
import makegood { AdSize, Campaign, Edition, FaultRule, Length, Order, Outcome, Placement, Printed }
import makegood { Rupees }
import time { Date }

fn october(day: Int) -> Date { Date.of(2027, 10, day) else panic("October has no such day") }

fn space(id: Str, day: Int, page: Str, width_cm: Length, height_cm: Length) -> Placement {
  Placement { id, edition: "Gaya", date: october(day), page, width_cm, height_cm }
}

// The ad has the size that was booked.
fn printed(date: Date, page: Str = "inside") -> Outcome {
  :printed(Printed { date, page, width_cm: 16, height_cm: 25 })
}

// P1 was missed, so the shortfall is 50,000.
fn gaya(take open_space: List<Placement> = []) -> Campaign {
  Campaign {
    as_of: october(20),
    order: Order {
      id: "RO-1",
      advertiser: "Ganga Mela",
      package_price: 100_000,
      page_weights: Map.of_pairs([("front", 200), ("inside", 100)]),
      campaign_ends: october(31),
      event: october(27),
      smallest_replacement: AdSize { width_cm: 8, height_cm: 10 },
      placements: [space("P1", 15, "inside", 16, 25), space("P2", 25, "inside", 16, 25)],
    },
    ran: Map.of_pairs([("P1", :missed)]),
    fault_table: [
      FaultRule { fault: :late, at_least: 1, percent: 20 },
      FaultRule { fault: :wrong_page, at_least: 0, percent: 10 },
    ],
    circulation: Map.of_pairs([("Gaya", Edition { district: "Gaya", copies: 80_000 })]),
    open_space,
  }
}

// Returns each replacement's slot, size and value, and the credit.
fn settled(campaign: Campaign) -> (Text, Rupees) {
  settlement = makegood.settle(campaign)
  ads = settlement.replacements.map(item => {
    ad = item.placement
    "{ad.id} {ad.width_cm} x {ad.height_cm} for {item.value}"
  })

  (ads.join(", "), settlement.credit_note.total)
}

test "a missed ad gets a narrow one on an open front page, and not credit" {
  expect settled(gaya([space("S1", 22, "front", 32.9, 52)])) == ("S1 8.0 x 25.0 for 50000.00", 0)
}

test "every slot is tried at its full width before any is narrowed" {
  expect settled(gaya([space("S1", 22, "front", 32.9, 52), space("S2", 23, "inside", 16, 10)]))
    == ("S1 8.0 x 15.0 for 30000.00, S2 16.0 x 10.0 for 20000.00", 0)
}

test "slots are narrowed in the order in which they were first tried" {
  expect settled(gaya([space("S1", 21, "front", 32.9, 52), space("S2", 22, "front", 32.9, 10)]))
    == ("S1 8.0 x 15.0 for 30000.00, S2 8.0 x 10.0 for 20000.00", 0)
}

test "a narrowed ad is never shorter than the smallest replacement" {
  var campaign = gaya([space("S1", 22, "front", 32.9, 52)])
  campaign.ran["P1"] = printed(october(16))
  expect settled(campaign) == ("", 10_000)

  campaign.open_space[0].page = "inside"
  expect settled(campaign) == ("S1 8.0 x 10.0 for 10000.00", 0)
}

// Returns none if the campaign is settled.
fn refusal(campaign: Campaign) -> Text? {
  _ = makegood.settle(campaign) catch problem { return problem.message() }
  none
}

test "a booking that's copied into the open space is refused" {
  id = each("P2", "p2 ")
  expect refusal(gaya([space(id, 25, "inside", 16, 25)]))
    == "the open slot '{id}' has the id of a booked placement"
}

test "under another id, it can't be told from real space" {
  expect settled(gaya([space("S1", 25, "inside", 16, 25)])) == ("S1 16.0 x 25.0 for 50000.00", 0)
}

test "an event that's earlier than every booking is refused" {
  var campaign = gaya()
  campaign.order.event = october(15)
  expect settled(campaign) == ("", 50_000)

  campaign.order.event = october(14)
  expect refusal(campaign)
    == "the event, 2027-10-14, is earlier than every placement (9999-12-31 stands for no event)"
}

test "a report that's more than 30 days early is refused" {
  var campaign = gaya()
  campaign.ran["P1"] = printed(Date { year: 2027, month: 9, day: 15 })
  expect settled(campaign) == ("", 0)
  expect makegood.settle(campaign).assessments[0].days_early == 30

  campaign.ran["P1"] = printed(Date { year: 2027, month: 9, day: 14 })
  expect refusal(campaign)
    == "P1: it's reported as printed on 2027-09-14, more than 30 days before its booked date, 2027-10-15"
}

test "an order that weighs one page under two spellings is refused, even if no ad uses both" {
  var campaign = gaya()
  campaign.order.page_weights["Inside"] = 100
  campaign.ran["P1"] = each(printed(october(15), "Inside"), :missed)
  expect refusal(campaign) == "'inside' and 'Inside' spell one page two ways"
}
