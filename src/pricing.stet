// Spreads the package price over the booked placements.
import ./inputs { Campaign, Placement, Price, Rupees, area }

// How much advertising a placement is: its area, times the copies that carry it, times the weight
// of its page. Only the ratios between weights matter.
pub fn weight(campaign: Campaign, placement: Placement) -> Int {
  claim result >= 1

  copies = campaign.edition(placement.edition).copies
  area(placement.width_cm, placement.height_cm) * copies
    * campaign.order.page_weight(placement.page)
}

// Returns each booked placement's share of the package price, in the order of the booking.
pub fn shares(campaign: Campaign) -> List<Rupees> {
  require not campaign.order.placements.is_empty()

  claim result.size == campaign.order.placements.size
  claim result.sum() == campaign.order.package_price
  claim every share in result { share >= 0 }

  weights = campaign.order.placements.map(placement => weight(campaign, placement))
  price: Rupees = campaign.order.package_price
  price.split_by_weights(weights) else panic("every weight is positive")
}
