// What the bureaus supply. A caller builds a Campaign in code, or reads one from JSON.
import json { Json }
import time { Date }

pub type Rupees = Decimal(2)
pub type Price = Rupees where it >= 0, "can't be negative"
pub type Percent = Int where 0 <= it <= 100
pub type Cm = Decimal(1)

// The most that Rupees holds, and so the largest package price.
internal const largest_amount: Price = 92_233_720_368_547_758.07

// These three limits are far beyond any newspaper. They keep a placement's weight within an Int.
pub type Length = Cm where 0.1 <= it <= 200
pub type Copies = Int where 1 <= it <= 100_000_000
pub type PageWeight = Int where 1 <= it <= 10_000

// A space for the ad in one issue of one edition.
pub data Placement {
  id: Text,
  edition: Text,
  date: Date,
  page: Text,
  width_cm: Length,
  height_cm: Length,
}

pub data AdSize { width_cm: Length, height_cm: Length }

pub data Order {
  id: Text,
  advertiser: Text,
  package_price: Price,                 // what was prepaid, after the discount
  page_weights: Map<Text, PageWeight>,  // what the same ad is worth on each page, relatively
  campaign_ends: Date,                  // the campaign's last day
  event: Date,                          // the last day of what the ad announces, or 9999-12-31
  smallest_replacement: AdSize,         // below this, the advertiser would rather have credit
  placements: List<Placement>,
  minimum_compensation: Price = 0,  // for each booked placement that loses more than 0%
}

pub data Edition { district: Text, copies: Copies }

// What became of a booked placement, or of a make-good.
pub type Outcome = printed(Printed) | missed

pub data Printed { date: Date, page: Text, width_cm: Length, height_cm: Length }

pub Outcome is Json { tag = :member("outcome") }

pub type FaultKind = late | small | wrong_page

// How bad a fault is: the days late, the percentage of the area that was lost, or the percentage of
// the page's weight that was lost.
pub type Degree = Int where it >= 0

// A row of the fault table. A fault of at least this degree costs this percentage of the share.
pub data FaultRule { fault: FaultKind, at_least: Degree, percent: Percent }

// What earlier settlements of the order gave.
pub data Given {
  order: Text? = none,          // that order's id, without which it can't be checked
  make_goods: List<Placement>,  // the replacements that were agreed
  credit: Map<Text, Price>,     // by district
}

// A null may be an id that was lost on the way, so it doesn't turn the check off.
pub Given is Json { null_is_none = false }

pub data Campaign {
  as_of: Date,  // the date of the last issue that has gone to press
  order: Order,
  ran: Map<Text, Outcome>,  // by the id of a placement or a make-good
  fault_table: List<FaultRule>,
  circulation: Map<Text, Edition>,  // by the edition's name
  open_space: List<Placement>,
  given: Given = Given { make_goods: [], credit: Map() },
}

pub Campaign is Json

// A district's amount, or 0 if it isn't listed.
pub spec fn amount_for(amounts: Map<Text, Price>, district: Str) -> Rupees {
  amounts.get(district) else 0
}

// The area is in square millimetres.
internal fn area(width: Length, height: Length) -> Int { width.units * height.units }

internal fn Campaign.edition(self, name: Str) -> read Edition {
  @circulation.get(name) else panic("a validated campaign has figures for each edition")
}

internal fn Order.page_weight(self, page: Str) -> PageWeight {
  @page_weights.get(page) else panic("a validated order has a weight for each page")
}
