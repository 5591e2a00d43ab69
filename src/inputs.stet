// What the bureaus supply. A caller builds a Campaign in code, or reads one from JSON.
import json { Json }
import time { Date }

pub type Rupees = Decimal(2)
pub type Price = Rupees where it >= 0, "can't be negative"
pub type Cm = Decimal(1)

// These three limits are far beyond any newspaper. They keep a placement's weight within an Int.
pub type Length = Cm where 0.1 <= it <= 200
pub type Copies = Int where 1 <= it <= 100_000_000
pub type PageWeight = Int where 1 <= it <= 10_000

// A space for the ad in one issue of one edition.
pub data Placement {
  id: Text,
  edition: Text,
  date: Date,
  page: Text,
  width_cm: Length,
  height_cm: Length,
}

pub data Order {
  id: Text,
  advertiser: Text,
  package_price: Price,                 // what was prepaid, after the discount
  page_weights: Map<Text, PageWeight>,  // what the same ad is worth on each page, relatively
  placements: List<Placement>,
}

pub data Edition { district: Text, copies: Copies }

pub data Campaign {
  order: Order,
  circulation: Map<Text, Edition>,  // by the edition's name
}

pub Campaign is Json

// The area is in square millimetres.
pub fn area(width: Length, height: Length) -> Int { width.units * height.units }

pub fn Campaign.edition(self, name: Str) -> read Edition {
  @circulation.get(name) else panic("a validated campaign has figures for each edition")
}

pub fn Order.page_weight(self, page: Str) -> PageWeight {
  @page_weights.get(page) else panic("a validated order has a weight for each page")
}
