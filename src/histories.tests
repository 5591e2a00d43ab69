// Generated campaigns that are settled again. A History is a World and what it's been given.
import ./inputs { Campaign, Placement, Rupees }
import ./worlds { Ad, Booking, Hundredths, Paper, Space, World }

// If the bureau's list is stale, it still has the make-good's slot, at this size.
pub data Agreed { booking: Booking, stale_size: Space? }

// This credits a percentage of what the district's shares still leave room for. If the history may
// go above them, it's a percentage of a rupee more than the whole price.
pub data Credit { paper: Paper, percent: Hundredths }

// If every history could go above the shares, few districts would still be owed anything.
pub data History {
  world: World,
  agreed: List<Agreed> = [],
  credits: List<Credit> = [],
  may_go_above_shares: Bool = false,
}

pub data MakeGood { id: Text, booking: Booking, stale_size: Space?, value: Int, counts_for: Int }

// Leaves out each that's worth something in a district with no placement, or that would take its
// district above its shares when it mayn't.
pub fn History.make_goods(self) -> List<MakeGood> {
  var kept = List<MakeGood>()
  for at, item in @agreed {
    day = min(item.booking.ad.day, min(@world.event_day(), @world.last_day()))
    var booking = Booking { ..item.booking, ad: Ad { ..item.booking.ad, day } }
    booking.report = @world.valid_report(booking)

    district = booking.paper.district
    value = @world.worth(booking.paper, booking.ad.space)
    counts_for = value - @world.cost(booking, value)
    share = @world.share_of(district)
    is_within = value <= share and counted_in(kept, district) + counts_for <= share
    if is_within or @has_no_limit(district) {
      kept.push(MakeGood { id: "M{at}", booking, stale_size: item.stale_size, value, counts_for })
    }
  }

  kept
}

fn History.has_no_limit(self, district: Str) -> Bool {
  @may_go_above_shares and @world.bookings().any(booking => booking.paper.district == district)
}

fn counted_in(make_goods: [MakeGood], district: Str) -> Int {
  make_goods.filter(item => item.booking.paper.district == district).sum(item => item.counts_for)
}

// Returns paise by district, which may be 0.
pub fn History.credit(self) -> Map<Text, Int> {
  make_goods = @make_goods()
  var credit = Map<Text, Int>()
  for item in @credits {
    district = item.paper.district
    room = if @has_no_limit(district) {
      @world.price + 100
    } else {
      @world.share_of(district) - counted_in(make_goods, district)
    }

    credit[district] = room * item.percent / 100
  }

  credit
}

pub fn History.given_to(self, district: Str) -> Int {
  (@credit().get(district) else 0) + counted_in(@make_goods(), district)
}

pub fn MakeGood.placement(self) -> Placement {
  worlds.placement(@id, @booking.paper, @booking.ad.day, @booking.ad.space)
}

pub fn History.campaign(self) -> Campaign {
  var campaign = @world.campaign()
  for district, paise in @credit() { campaign.given.credit[district] = Rupees.units(paise) }
  for item in @make_goods() {
    Booking { paper, ad, report } = item.booking
    campaign.given.make_goods.push(item.placement())
    worlds.add_report(edit campaign, item.id, report)
    if item.stale_size is some(size) {
      slot = worlds.placement(item.id, paper, ad.day, Space { ..size, page: ad.space.page })
      campaign.open_space.push(slot)
    }
  }

  campaign
}
