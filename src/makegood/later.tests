// The owner's cases for a later settlement and its statement, each of which changes one small
// campaign.
import makegood { AdSize, Campaign, Edition, FaultRule, Length, Order, Outcome, Placement, Price }
import makegood { Printed, Rupees }
import time { Date }
import ./statement

fn october(day: Int) -> Date { Date.of(2027, 10, day) else panic("October has no such day") }

// Each square centimetre is worth 125.
fn space(
  id: Str,
  day: Int,
  width_cm: Length = 16,
  height_cm: Length = 25,
  edition: Str = "Gaya",
) -> Placement {
  Placement { id, edition, date: october(day), page: "inside", width_cm, height_cm }
}

fn printed(day: Int, width_cm: Length = 16, height_cm: Length = 25) -> Outcome {
  :printed(Printed { date: october(day), page: "inside", width_cm, height_cm })
}

// P1 was missed, so Gaya's shortfall is its whole share, 50,000. Nothing has been given.
fn first(minimum: Price = 0) -> Campaign {
  Campaign {
    as_of: october(26),
    order: Order {
      id: "RO-1",
      advertiser: "Ganga Mela",
      package_price: 100_000,
      page_weights: Map.of_pairs([("inside", 100)]),
      campaign_ends: october(31),
      event: october(27),
      smallest_replacement: AdSize { width_cm: 8, height_cm: 10 },
      placements: [space("P1", 15), space("P2", 15, edition: "Ara")],
      minimum_compensation: minimum,
    },
    ran: Map.of_pairs([("P1", :missed), ("P2", printed(15))]),
    fault_table: [
      FaultRule { fault: :late, at_least: 1, percent: 10 },
      FaultRule { fault: :late, at_least: 3, percent: 50 },
      FaultRule { fault: :small, at_least: 10, percent: 5 },
    ],
    circulation: Map.of_pairs([
      ("Gaya", Edition { district: "Gaya", copies: 80_000 }),
      ("Gaya Rural", Edition { district: "Gaya", copies: 80_000 }),
      ("Ara", Edition { district: "Ara", copies: 80_000 }),
    ]),
    open_space: [],
  }
}

// Lists a make-good, and reports that it ran at its size.
fn give(edit campaign: Campaign, take ad: Placement, days_late: Int = 0) {
  campaign.ran[ad.id] = printed(ad.date.day + days_late, ad.width_cm, ad.height_cm)
  campaign.given.make_goods.push(ad)
}

fn counted(campaign: Campaign) -> List<Price> {
  makegood.settle(campaign).make_goods.map(item => item.counts_for)
}

// Returns the new credit and what's overpaid, by district. No replacement is expected.
fn settled(campaign: Campaign) -> (Map<Text, Price>, Map<Text, Price>) {
  settlement = makegood.settle(campaign)
  expect settlement.replacements.is_empty()
  (settlement.credit_note.by_district, settlement.overpaid)
}

fn gaya(amount: Price) -> Map<Text, Price> { Map.of_pairs([("Gaya", amount)]) }

fn statement_of(campaign: Campaign) -> Text {
  statement.text(makegood.settle(campaign), campaign.given)
}

// Returns the last cell of an ad's row in the statement.
fn what_ran(campaign: Campaign, id: Str) -> Text {
  text = statement_of(campaign)
  row = text.lines().first_where(line => line.starts_with("{id} ")) else panic("{id} has no row")
  row.split_text("  ").last() else panic("a row has cells")
}

test "a late make-good doesn't earn the minimum again" {
  var campaign = first(minimum: 12_000)
  give(edit campaign, space("S1", 21), days_late: 1)
  expect counted(campaign) == [45_000] and what_ran(campaign, "S1") == "1 day late (10%)"
  expect settled(campaign) == (gaya(5000), Map())
}

test "a placement is topped up, and its late make-good isn't" {
  var campaign = first(minimum: 12_000)
  campaign.ran["P1"] = printed(16)
  give(edit campaign, space("S1", 22, 8, 12), days_late: 1)
  booked = makegood.settle(campaign).assessments[0]
  expect booked.shortfall == 12_000 and booked.top_up == 7000
  expect counted(campaign) == [10_800] and settled(campaign) == (gaya(1200), Map())
}
