// The one campaign that the tests in this folder vary, and the ways in which they read its
// settlement. Every day is in October 2027.
import makegood { AdSize, Campaign, Edition, FaultRule, Given, Length, Order, Outcome, Placement }
import makegood { Price, Printed, Rupees }
import time { Date }
import ../src/makegood/statement

pub fn october(day: Int) -> Date { Date.of(2027, 10, day) else panic("October has no such day") }

// On an inside page, each square centimetre is worth 125, so the usual size is worth 50,000.
pub fn space_on(
  id: Str,
  day: Int,
  width_cm: Length = 16,
  height_cm: Length = 25,
  edition: Str = "Gaya",
  page: Str = "inside",
) -> Placement {
  Placement { id, edition, date: october(day), page, width_cm, height_cm }
}

pub fn printed_on(
  day: Int,
  width_cm: Length = 16,
  height_cm: Length = 25,
  page: Str = "inside",
) -> Outcome {
  :printed(Printed { date: october(day), page, width_cm, height_cm })
}

// An ad of the usual size, on a date that isn't in October.
pub fn printed_in(month: Int, day: Int) -> Outcome {
  date = Date.of(2027, month, day) else panic("2027 has no such date")
  :printed(Printed { date, page: "inside", width_cm: 16, height_cm: 25 })
}

// P1 in Gaya and P2 in Ara are booked for the 15th, and each has a share of 50,000. P2 ran as
// booked. Unless P1 is given another outcome it was missed, so Gaya's shortfall is 50,000. Nothing
// has been given.
pub fn gaya_campaign(
  as_of: Int = 20,
  take p1: Outcome = :missed,
  minimum: Price = 0,
  take open_space: List<Placement> = [],
) -> Campaign {
  Campaign {
    as_of: october(as_of),
    order: Order {
      id: "RO-1",
      advertiser: "Ganga Mela",
      package_price: 100_000,
      page_weights: Map.of_pairs([("inside", 100)]),
      campaign_ends: october(31),
      event: october(27),
      smallest_replacement: AdSize { width_cm: 8, height_cm: 10 },
      placements: [space_on("P1", 15), space_on("P2", 15, edition: "Ara")],
      minimum_compensation: minimum,
    },
    ran: Map.of_pairs([("P1", p1), ("P2", printed_on(15))]),
    fault_table: [
      FaultRule { fault: :late, at_least: 1, percent: 10 },
      FaultRule { fault: :late, at_least: 3, percent: 50 },
      FaultRule { fault: :small, at_least: 10, percent: 5 },
    ],
    circulation: Map.of_pairs([
      ("Gaya", Edition { district: "Gaya", copies: 80_000 }),
      ("Gaya Rural", Edition { district: "Gaya", copies: 80_000 }),
      ("Ara", Edition { district: "Ara", copies: 80_000 }),
    ]),
    open_space,
  }
}

pub fn in_gaya(amount: Price) -> Map<Text, Price> { Map.of_pairs([("Gaya", amount)]) }

// S1 is open, and is worth 40,000.
pub fn offered_s1() -> Campaign { gaya_campaign(open_space: [space_on("S1", 22, 16, 20)]) }

// Gaya has been given this credit, and nothing else.
pub fn credited(amount: Price, take campaign: Campaign = offered_s1()) -> Campaign {
  campaign.given = Given { make_goods: [], credit: in_gaya(amount) }
  campaign
}

// Gaya has been given S1 and 10,000 of credit, which settles it. S1 is still listed as open.
pub fn given_s1(other_slots: [Placement] = []) -> Campaign {
  s1 = space_on("S1", 22, 16, 20)
  Campaign {
    ..gaya_campaign(open_space: [s1] + other_slots),
    given: Given { order: "RO-1", make_goods: [s1], credit: in_gaya(10_000) },
  }
}

pub fn with_s1_reported(
  as_of: Int,
  take outcome: Outcome,
  take campaign: Campaign = given_s1(),
) -> Campaign {
  campaign.as_of = october(as_of)
  campaign.ran["S1"] = outcome
  campaign
}

// Lists a make-good, and reports that it ran at its size.
pub fn give(edit campaign: Campaign, take ad: Placement, days_late: Int = 0) {
  campaign.ran[ad.id] = printed_on(ad.date.day + days_late, ad.width_cm, ad.height_cm)
  campaign.given.make_goods.push(ad)
}

// Returns the campaign as it is once its settlement has been accepted whole.
pub fn carried(campaign: Campaign) -> Campaign {
  Campaign { ..campaign, given: makegood.settle(campaign).carry_forward }
}

// A settlement's money. Whatever a test leaves out of one is expected to be nothing.
pub data Summary {
  already_given: Rupees = 0,
  replacements: List<(Placement, Price)> = [],  // each with its value
  credit: Map<Text, Price> = Map(),
  overpaid: Map<Text, Price> = Map(),
}

// Also expects the settlement's totals to be those of its summary.
pub fn settled(campaign: Campaign) -> Summary {
  settlement = makegood.settle(campaign)
  expect settlement.replacement_value == settlement.replacements.sum(item => item.value)
  expect settlement.credit_note.total == settlement.credit_note.by_district.values().sum()
  expect settlement.overpaid_total == settlement.overpaid.values().sum()

  Summary {
    already_given: settlement.already_given,
    replacements: settlement.replacements.map(item => (item.placement, item.value)),
    credit: settlement.credit_note.by_district,
    overpaid: settlement.overpaid,
  }
}

// Returns what each earlier make-good counts for.
pub fn counted(campaign: Campaign) -> List<Price> {
  makegood.settle(campaign).make_goods.map(item => item.counts_for)
}

// Returns none if the campaign is settled.
pub fn refusal(campaign: Campaign) -> Text? {
  _ = makegood.settle(campaign) catch problem { return problem.message() }
  none
}

pub fn statement_of(campaign: Campaign) -> Text {
  statement.text(makegood.settle(campaign), campaign.given)
}

// Returns the last cell of an ad's row in the statement.
pub fn what_ran(campaign: Campaign, id: Str) -> Text {
  text = statement_of(campaign)
  row = text.lines().first_where(line => line.starts_with("{id} ")) else panic("{id} has no row")
  row.split_text("  ").last() else panic("a row has cells")
}
