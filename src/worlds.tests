// Generated campaigns. A World is a few plain numbers, from which a valid Campaign is built.
import time { Date }
import ./inputs { AdSize, Campaign, Cm, FaultKind, FaultRule, Placement, Printed, Rupees }
import ./samples

// These match the sample campaign's circulation.
pub table Paper | title: Str    | district: Str | copies: Int {
  city          | "Patna City"  | "Patna"       | 200_000
  rural         | "Patna Rural" | "Patna"       | 50_000
  gaya          | "Gaya"        | "Gaya"        | 100_000
}

pub table Page | weight: Int {
  front        | 200
  inside       | 100
  sports       | 100
  third        | 125
}

// The ranges are narrow, so that dates, sizes and values often tie.
pub type Day = Int where 1 <= it <= 9
pub type DaysAhead = Int where -2 <= it <= 8
pub type Millimetres = Int where 1 <= it <= 12
pub type Paise = Int where 0 <= it <= 100_000_000
pub type Hundredths = Int where 0 <= it <= 100
pub type Thousandths = Int where 0 <= it <= 1000

// A minimum in thousandths of the price is often near a share, or near what a fault costs. A large
// one may be above any price, as a make-good's value may.
pub type Minimum = left_out | paise(Paise) | large(paise: Size) | of_price(Thousandths)

pub data Space { page: Page, width: Millimetres, height: Millimetres }
pub data Ad { day: Day, space: Space }
pub type Report = printed(Ad) | missed | silent
pub data Booking { paper: Paper, ad: Ad, report: Report }
pub data Slot { paper: Paper, days_ahead: DaysAhead, space: Space }
pub data Row { kind: FaultKind, at_least: Hundredths, percent: Hundredths }

// Bookings fall on either side of as_of. So do the slots, the event and the campaign's end, which
// are counted from it.
pub data World {
  as_of: Day,
  price: Paise,
  first: Booking,
  others: List<Booking>,
  rows: List<Row>,
  slots: List<Slot>,
  event: DaysAhead,
  ends: DaysAhead,
  least_width: Millimetres,
  least_height: Millimetres,
  minimum: Minimum,
}

pub fn World.minimum_paise(self) -> Int {
  match @minimum {
    :left_out => 0
    :paise(paise) => paise
    :large(paise) => paise
    :of_price(thousandths) => @price * thousandths / 1000
  }
}

pub fn World.slot_day(self, slot: Slot) -> Int { @as_of + slot.days_ahead }

pub fn World.first_day(self) -> Int {
  @bookings().map(booking => booking.ad.day).min() else panic("there's one")
}

// The event is no earlier than the first booking.
pub fn World.event_day(self) -> Int { max(@as_of + @event, @first_day()) }

// The campaign lasts at least until its last booking.
pub fn World.last_day(self) -> Int {
  max(@as_of + @ends, @bookings().map(booking => booking.ad.day).max() else panic("there's one"))
}

pub fn World.bookings(self) -> List<Booking> {
  ([@first] + @others).map(booking => Booking { ..booking, report: @valid_report(booking) })
}

// Nothing is printed after as_of, and a due ad with nothing to report ran as booked. One that isn't
// due may have any report, or none.
pub fn World.valid_report(self, booking: Booking) -> Report {
  match booking.report {
    :printed(ad) if ad.day > @as_of => :printed(Ad { ..ad, day: @as_of })
    :silent if booking.ad.day <= @as_of => :printed(booking.ad)
    else => booking.report
  }
}

// Day 5 is the last of a year, so that a delay often spans two.
pub fn date(day: Int) -> Date {
  Date { year: 2027, month: 12, day: 26 }.plus_days(day) else panic("the day is a small number")
}

pub fn placement(id: Str, paper: Paper, day: Int, space: Space) -> Placement {
  Placement {
    id,
    edition: paper.title,
    date: date(day),
    page: space.page.name,
    width_cm: Cm.units(space.width),
    height_cm: Cm.units(space.height),
  }
}

pub fn slot_id(at: Int) -> Text { "S{at.zero_pad(6)}" }

pub fn World.campaign(self) -> Campaign {
  var campaign = samples.campaign()
  campaign.as_of = date(@as_of)
  campaign.order.package_price = Rupees.units(@price)
  campaign.order.minimum_compensation = Rupees.units(@minimum_paise())
  for page in Page.all { campaign.order.page_weights[page.name] = page.weight }
  campaign.order.event = date(@event_day())
  campaign.order.campaign_ends = date(@last_day())
  campaign.order.smallest_replacement = AdSize {
    width_cm: Cm.units(@least_width),
    height_cm: Cm.units(@least_height),
  }

  campaign.fault_table =
    @rows.map(row => FaultRule { fault: row.kind, at_least: row.at_least, percent: row.percent })
  campaign.order.placements.clear()
  campaign.ran.clear()
  for at, booking in @bookings() {
    id = "P{at}"
    campaign.order.placements.push(placement(id, booking.paper, booking.ad.day, booking.ad.space))
    add_report(edit campaign, id, booking.report)
  }

  for at, slot in @slots {
    campaign.open_space.push(placement(slot_id(at), slot.paper, @slot_day(slot), slot.space))
  }

  campaign
}

pub fn add_report(edit campaign: Campaign, id: Str, report: Report) {
  match report {
    :printed(ad) => campaign.ran[id] = :printed(printed(ad.day, ad.space))
    :missed => campaign.ran[id] = :missed
    :silent => {}
  }
}

pub fn printed(day: Int, space: Space) -> Printed {
  Printed {
    date: date(day),
    page: space.page.name,
    width_cm: Cm.units(space.width),
    height_cm: Cm.units(space.height),
  }
}
