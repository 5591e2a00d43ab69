// The one campaign that the tests in this folder vary, and the ways in which they read its
// settlement. Every day is in October 2027.
import makegood { AdSize, Campaign, Edition, FaultRule, Length, Order, Outcome, Placement, Price }
import makegood { Printed, Rupees }
import time { Date }
import ../src/makegood/statement

pub fn october(day: Int) -> Date { Date.of(2027, 10, day) else panic("October has no such day") }

// On an inside page, each square centimetre is worth 125, so the usual size is worth 50,000.
pub fn space_on(
  id: Str,
  day: Int,
  width_cm: Length = 16,
  height_cm: Length = 25,
  edition: Str = "Gaya",
  page: Str = "inside",
) -> Placement {
  Placement { id, edition, date: october(day), page, width_cm, height_cm }
}

pub fn printed_on(
  day: Int,
  width_cm: Length = 16,
  height_cm: Length = 25,
  page: Str = "inside",
) -> Outcome {
  :printed(Printed { date: october(day), page, width_cm, height_cm })
}

// An ad of the usual size, on a date that isn't in October.
pub fn printed_in(month: Int, day: Int) -> Outcome {
  date = Date.of(2027, month, day) else panic("2027 has no such date")
  :printed(Printed { date, page: "inside", width_cm: 16, height_cm: 25 })
}

// P1 in Gaya and P2 in Ara are booked for the 15th, and each has a share of 50,000. P2 ran as
// booked. Unless P1 is given another outcome it was missed, so Gaya's shortfall is 50,000. Nothing
// has been given.
pub fn gaya_campaign(
  as_of: Int = 20,
  take p1: Outcome = :missed,
  minimum: Price = 0,
  take open_space: List<Placement> = [],
) -> Campaign {
  Campaign {
    as_of: october(as_of),
    order: Order {
      id: "RO-1",
      advertiser: "Ganga Mela",
      package_price: 100_000,
      page_weights: Map.of_pairs([("inside", 100)]),
      campaign_ends: october(31),
      event: october(27),
      smallest_replacement: AdSize { width_cm: 8, height_cm: 10 },
      placements: [space_on("P1", 15), space_on("P2", 15, edition: "Ara")],
      minimum_compensation: minimum,
    },
    ran: Map.of_pairs([("P1", p1), ("P2", printed_on(15))]),
    fault_table: [
      FaultRule { fault: :late, at_least: 1, percent: 10 },
      FaultRule { fault: :late, at_least: 3, percent: 50 },
      FaultRule { fault: :small, at_least: 10, percent: 5 },
    ],
    circulation: Map.of_pairs([
      ("Gaya", Edition { district: "Gaya", copies: 80_000 }),
      ("Gaya Rural", Edition { district: "Gaya", copies: 80_000 }),
      ("Ara", Edition { district: "Ara", copies: 80_000 }),
    ]),
    open_space,
  }
}

pub fn in_gaya(amount: Price) -> Map<Text, Price> { Map.of_pairs([("Gaya", amount)]) }

// A settlement's money. Whatever a test leaves out of one is expected to be nothing.
pub data Summary {
  already_given: Rupees = 0,
  replacements: List<(Placement, Price)> = [],  // each with its value
  credit: Map<Text, Price> = Map(),
  overpaid: Map<Text, Price> = Map(),
}

// Also expects the settlement's totals to be those of its summary.
pub fn settled(campaign: Campaign) -> Summary {
  settlement = makegood.settle(campaign)
  expect settlement.replacement_value == settlement.replacements.sum(item => item.value)
  expect settlement.credit_note.total == settlement.credit_note.by_district.values().sum()
  expect settlement.overpaid_total == settlement.overpaid.values().sum()

  Summary {
    already_given: settlement.already_given,
    replacements: settlement.replacements.map(item => (item.placement, item.value)),
    credit: settlement.credit_note.by_district,
    overpaid: settlement.overpaid,
  }
}

// Returns what each earlier make-good counts for.
pub fn counted(campaign: Campaign) -> List<Price> {
  makegood.settle(campaign).make_goods.map(item => item.counts_for)
}

// Returns none if the campaign is settled.
pub fn refusal(campaign: Campaign) -> Text? {
  _ = makegood.settle(campaign) catch problem { return problem.message() }
  none
}

pub fn statement_of(campaign: Campaign) -> Text {
  statement.text(makegood.settle(campaign), campaign.given)
}

// Returns the last cell of an ad's row in the statement.
pub fn what_ran(campaign: Campaign, id: Str) -> Text {
  text = statement_of(campaign)
  row = text.lines().first_where(line => line.starts_with("{id} ")) else panic("{id} has no row")
  row.split_text("  ").last() else panic("a row has cells")
}
