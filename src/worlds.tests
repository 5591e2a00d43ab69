// Generated campaigns. A World is a few plain numbers, from which a valid Campaign is built.
import ./inputs { AdSize, Campaign, Cm, FaultKind, FaultRule, Placement, Printed, Rupees }
import ./samples { march }

// These match the sample campaign's circulation and page weights.
pub table Paper | title: Str    | district: Str | copies: Int {
  city          | "Patna City"  | "Patna"       | 200_000
  rural         | "Patna Rural" | "Patna"       | 50_000
  gaya          | "Gaya"        | "Gaya"        | 100_000
}

pub table Page | weight: Int {
  front        | 200
  inside       | 100
  sports       | 100
}

// The ranges are narrow, so that dates, sizes and values often tie.
pub type Day = Int where 1 <= it <= 9
pub type Millimetres = Int where 1 <= it <= 12
pub type Paise = Int where 0 <= it <= 100_000_000
pub type Hundredths = Int where 0 <= it <= 100

pub data Ad { day: Day, page: Page, width: Millimetres, height: Millimetres }
pub data Booking { paper: Paper, ad: Ad, printed: Ad? }
pub data Slot { paper: Paper, ad: Ad }
pub data Row { kind: FaultKind, at_least: Hundredths, percent: Hundredths }

pub data World {
  price: Paise,
  first: Booking,
  others: List<Booking>,
  rows: List<Row>,
  slots: List<Slot>,
  event: Day,
  ends: Day,
  least: Millimetres,
}

// Bookings are on days 1 to 9, and slots are on days 9 to 17. The event is on days 7 to 15, and the
// campaign ends on days 9 to 17.
pub const as_of = 9

pub fn Slot.day(self) -> Int { @ad.day + 8 }
pub fn World.event_day(self) -> Int { @event + 6 }
pub fn World.last_day(self) -> Int { @ends + 8 }
pub fn World.bookings(self) -> List<Booking> { [@first] + @others }

pub fn placement(id: Str, paper: Paper, day: Int, ad: Ad) -> Placement {
  Placement {
    id,
    edition: paper.title,
    date: march(day),
    page: ad.page.name,
    width_cm: Cm.units(ad.width),
    height_cm: Cm.units(ad.height),
  }
}

pub fn slot_id(at: Int) -> Text { "S{at.zero_pad(6)}" }

pub fn World.campaign(self) -> Campaign {
  var campaign = samples.campaign()
  campaign.as_of = march(as_of)
  campaign.order.package_price = Rupees.units(@price)
  campaign.order.event = march(@event_day())
  campaign.order.campaign_ends = march(@last_day())
  campaign.order.smallest_replacement = AdSize { width_cm: 0.2, height_cm: Cm.units(@least) }
  campaign.fault_table =
    @rows.map(row => FaultRule { fault: row.kind, at_least: row.at_least, percent: row.percent })
  campaign.order.placements.clear()
  campaign.ran.clear()
  for at, booking in @bookings() {
    campaign.order.placements.push(placement("P{at}", booking.paper, booking.ad.day, booking.ad))
    campaign.ran["P{at}"] = if booking.printed is some(ad) {
      :printed(Printed {
        date: march(ad.day),
        page: ad.page.name,
        width_cm: Cm.units(ad.width),
        height_cm: Cm.units(ad.height),
      })
    } else {
      :missed
    }
  }

  for at, slot in @slots {
    campaign.open_space.push(placement(slot_id(at), slot.paper, slot.day(), slot.ad))
  }

  campaign
}
