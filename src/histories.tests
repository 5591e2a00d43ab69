// Generated campaigns that are settled again. A History is a World and what it's been given. The
// model is only asked how much a district has room for, to decide what to give it.
import ./inputs { Campaign, Placement, Rupees }
import ./model
import ./worlds { Ad, Booking, Hundredths, Paper, Space, World }

// If the bureau's list is stale, it still has the make-good's slot, at this size.
pub data Agreed { booking: Booking, stale_size: Space? }

// This credits a percentage of what the district's shares still leave room for. If the district is
// given freely, it's a percentage of a rupee more than the whole price.
pub data Credit { paper: Paper, percent: Hundredths }

// A generous history often leaves a district overpaid. Any other gives each district at most its
// shares, since otherwise few would still be owed anything.
pub data History {
  world: World,
  agreed: List<Agreed> = [],
  credits: List<Credit> = [],
  is_generous: Bool = false,
}

pub data MakeGood { id: Text, booking: Booking, stale_size: Space? }

// A district with no placement is never given freely, since the campaign would be refused.
fn History.gives_freely(self, district: Str) -> Bool {
  @is_generous and @world.bookings().any(booking => booking.paper.district == district)
}

fn History.shares_in(self, district: Str) -> Int {
  shares = model.shares(@world)
  var total = 0
  for at, booking in @world.bookings() {
    if booking.paper.district == district { total += shares[at] }
  }

  total
}

// What's left of a district's shares after these make-goods.
fn History.room_in(self, district: Str, make_goods: [MakeGood]) -> Int {
  @shares_in(district) - model.counted_in(@world, make_goods.map(item => item.booking), district)
}

// Dates a make-good in time, and gives it a report that the campaign can have.
fn History.made_valid(self, drawn: Booking) -> Booking {
  day = min(drawn.ad.day, min(@world.event_day(), @world.last_day()))
  booking = Booking { ..drawn, ad: Ad { ..drawn.ad, day } }
  Booking { ..booking, report: @world.valid_report(booking) }
}

fn History.has_room_for(self, booking: Booking, earlier: [MakeGood]) -> Bool {
  district = booking.paper.district
  model.value(@world, booking) <= @shares_in(district)
    and model.counts_for(@world, booking) <= @room_in(district, earlier)
}

// Leaves out each that its district has no room for, unless the district is given freely.
pub fn History.make_goods(self) -> List<MakeGood> {
  var kept = List<MakeGood>()
  for at, item in @agreed {
    booking = @made_valid(item.booking)
    if @gives_freely(booking.paper.district) or @has_room_for(booking, kept) {
      kept.push(MakeGood { id: "M{at}", booking, stale_size: item.stale_size })
    }
  }

  kept
}

// Returns paise by district, which may be 0.
pub fn History.credit(self) -> Map<Text, Int> {
  make_goods = @make_goods()
  var credit = Map<Text, Int>()
  for item in @credits {
    district = item.paper.district
    most = if @gives_freely(district) { @world.price + 100 } else { @room_in(district, make_goods) }
    credit[district] = most * item.percent / 100
  }

  credit
}

pub fn MakeGood.placement(self) -> Placement {
  worlds.placement(@id, @booking.paper, @booking.ad.day, @booking.ad.space)
}

pub fn History.campaign(self) -> Campaign {
  var campaign = @world.campaign()
  for district, paise in @credit() { campaign.given.credit[district] = Rupees.units(paise) }
  for item in @make_goods() {
    Booking { paper, ad, report } = item.booking
    campaign.given.make_goods.push(item.placement())
    worlds.add_report(edit campaign, item.id, report)
    if item.stale_size is some(size) {
      slot = worlds.placement(item.id, paper, ad.day, Space { ..size, page: ad.space.page })
      campaign.open_space.push(slot)
    }
  }

  campaign
}
