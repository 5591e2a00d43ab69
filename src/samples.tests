// A small campaign with round numbers, which the tests vary.
import time { Date }
import ./inputs { AdSize, Campaign, Edition, FaultRule, Length, Order, Outcome, Placement, Printed }

pub fn march(day: Int) -> Date { Date.of(2027, 3, day) else panic("March has no such day") }

// The space is 20 cm wide.
pub fn space(
  id: Str,
  edition: Str,
  day: Int,
  page: Str = "inside",
  height_cm: Length = 10,
) -> Placement {
  Placement { id, edition, date: march(day), page, width_cm: 20, height_cm }
}

pub fn printed(day: Int, page: Str = "inside", height_cm: Length = 10) -> Outcome {
  :printed(Printed { date: march(day), page, width_cm: 20, height_cm })
}

// Everything ran as booked. The shares are 40,000 for P1, 10,000 for P2 and 10,000 for P3. On an
// inside page, each centimetre of height is worth 2,000 in Patna City, 500 in Patna Rural and 1,000
// in Gaya.
pub fn campaign() -> Campaign {
  Campaign {
    as_of: march(10),
    order: Order {
      id: "RO-1",
      advertiser: "Ganga Mela",
      package_price: 60_000,
      page_weights: Map.of_pairs([("front", 200), ("inside", 100), ("sports", 100)]),
      campaign_ends: march(25),
      event: march(20),
      smallest_replacement: AdSize { width_cm: 8, height_cm: 5 },
      placements: [
        space("P1", "Patna City", 1, "front"),
        space("P2", "Patna Rural", 2, height_cm: 20),
        space("P3", "Gaya", 3),
      ],
    },
    ran: Map.of_pairs([
      ("P1", printed(1, "front")),
      ("P2", printed(2, height_cm: 20)),
      ("P3", printed(3)),
    ]),
    fault_table: [
      FaultRule { fault: :late, at_least: 1, percent: 20 },
      FaultRule { fault: :late, at_least: 3, percent: 50 },
      FaultRule { fault: :small, at_least: 5, percent: 25 },
      FaultRule { fault: :small, at_least: 40, percent: 60 },
      FaultRule { fault: :wrong_page, at_least: 0, percent: 10 },
      FaultRule { fault: :wrong_page, at_least: 50, percent: 40 },
    ],
    circulation: Map.of_pairs([
      ("Patna City", Edition { district: "Patna", copies: 200_000 }),
      ("Patna Rural", Edition { district: "Patna", copies: 50_000 }),
      ("Gaya", Edition { district: "Gaya", copies: 100_000 }),
    ]),
    open_space: [],
  }
}
