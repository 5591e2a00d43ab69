// Spreads the package price over the booked placements, and values other space at the same rate.
import ./acceptance
import ./inputs { Campaign, Cm, Length, Placement, Price, Rupees, area }

// How much advertising a placement is: its area, times the copies that carry it, times the weight
// of its page. Only the ratios between weights matter.
fn weight(campaign: Campaign, placement: Placement) -> Int {
  proved require acceptance.is_known(campaign, placement)

  claim result >= 1 and result == exact_weight(campaign, placement)

  copies = campaign.edition(placement.edition).copies
  area(placement.width_cm, placement.height_cm) * copies
    * campaign.order.page_weight(placement.page)
}

spec fn exact_weight(campaign: Campaign, placement: Placement) -> Int {
  copies = campaign.circulation.get(placement.edition)?.copies else 0
  page_weight = campaign.order.page_weights.get(placement.page) else 0
  placement.width_cm.units * placement.height_cm.units * copies * page_weight
}

spec fn package_weight(campaign: Campaign) -> Int {
  campaign.order.placements.sum(placement => exact_weight(campaign, placement))
}

// What a placement costs at the package's discounted rate, rounded down to whole paise.
pub spec fn paise_at_package_rate(campaign: Campaign, placement: Placement) -> Int {
  whole = package_weight(campaign)
  if whole <= 0 { return 0 }
  campaign.order.package_price.units * exact_weight(campaign, placement) / whole
}

// What the slot would cost if it were this many millimetres tall.
pub spec fn paise_at_height(campaign: Campaign, slot: Placement, millimetres: Int) -> Int {
  height_cm = Length.of(Cm.units(millimetres)) else return 0
  paise_at_package_rate(campaign, Placement { ..slot, height_cm })
}

pub proof fn taller_never_costs_less(campaign: Campaign, slot: Placement) {
  claim every taller in 1..=slot.height_cm.units {
    every shorter in 1..=taller {
      paise_at_height(campaign, slot, shorter) <= paise_at_height(campaign, slot, taller)
    }
  }
}

// Whether the share is less than a paisa from the placement's exact proportion of the price.
pub spec fn is_fair_share(campaign: Campaign, booked: Placement, share: Rupees) -> Bool {
  whole = package_weight(campaign)
  exact = campaign.order.package_price.units * exact_weight(campaign, booked)
  exact - whole < share.units * whole < exact + whole
}

// The share of the booking at this position, in paise. Stet's own split hands out the spare paise.
pub spec fn share_at(campaign: Campaign, at: Int) -> Int {
  price: Rupees = campaign.order.package_price
  split = price.split_by_weights(weights_of(campaign)) else return 0
  split.get(at)?.units else 0
}

spec fn weights_of(campaign: Campaign) -> [Int] {
  campaign.order.placements.map(placement => exact_weight(campaign, placement))
}

// Returns each booked placement's share of the package price, in the order of the booking.
pub fn shares(campaign: Campaign) -> List<Rupees> {
  require not campaign.order.placements.is_empty()
  proved require acceptance.can_be_priced(campaign)

  claim result.size == campaign.order.placements.size
  claim result.sum() == campaign.order.package_price
  claim every share in result { share >= 0 }
  claim every at, share in result { share.units == share_at(campaign, at) }
  claim every at, booked in campaign.order.placements {
    is_fair_share(campaign, booked, result[at])
  }

  weights = campaign.order.placements.map(placement => weight(campaign, placement))
  prove weights == weights_of(campaign)
  prove weights.sum() == package_weight(campaign)
  price: Rupees = campaign.order.package_price
  price.split_by_weights(weights) else panic("every weight is positive")
}

// Values any space at the package's rate. It keeps the package's weight, which is slow to add up.
pub type RateCard { pub readonly campaign: read Campaign, whole: i128 }
  claim @whole >= 1 and @whole == package_weight(@campaign)

pub fn RateCard.new(campaign: Campaign) -> RateCard {
  require not campaign.order.placements.is_empty()
  proved require acceptance.can_be_priced(campaign)

  claim identical(result.campaign, campaign)

  var whole: i128 = 0
  for placement in campaign.order.placements { whole += weight(campaign, placement) }
  RateCard { campaign, whole }
}

// This rounds down, so a slot that's just like a missed ad never costs more than that ad's share.
// The result is wide because a slot can be worth many times the whole package.
internal fn RateCard.paise(self, placement: Placement) -> i128 {
  proved require acceptance.is_known(@campaign, placement)

  claim result >= 0 and result == paise_at_package_rate(@campaign, placement)

  i128(@campaign.order.package_price.units) * weight(@campaign, placement) / @whole
}
