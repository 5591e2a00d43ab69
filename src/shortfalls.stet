// Works out each booked placement's share of the price, and its shortfall.
import ./acceptance
import ./entitlement
import ./faults { Assessment }
import ./inputs { Campaign, Order, Rupees }
import ./pricing

// The advertiser gets what was promised, and the paper never tops up beyond that or the ad's worth.
pub spec fn honors_minimum(
  order: Order,
  lost_percent: Int,
  worth: Rupees,
  loss: Rupees,
  top_up: Rupees,
) -> Bool {
  0 <= top_up <= loss <= worth
    and (top_up == 0 or loss <= order.minimum_compensation)
    and if lost_percent == 0 {
      loss == 0
    } else {
      loss >= order.minimum_compensation or loss == worth
    }
}

pub spec fn covers_the_order(campaign: Campaign, assessments: [Assessment]) -> Bool {
  assessments.size == campaign.order.placements.size
    and every at, booked in campaign.order.placements {
      assessments[at].placement == booked.id
        and assessments[at].edition == booked.edition
        and campaign.circulation.get(booked.edition) is some(edition)
        and edition.district == assessments[at].district
        and pricing.is_fair_share(campaign, booked, assessments[at].share)
    }
}

pub spec fn follows_what_ran(campaign: Campaign, assessments: [Assessment]) -> Bool {
  assessments.size == campaign.order.placements.size
    and every at, booked in campaign.order.placements {
      entitlement.is_met(campaign, booked, assessments[at])
    }
}

pub spec fn shortfall_in(assessments: [Assessment], district: Str) -> Rupees {
  assessments.sum(item => if item.district == district { item.shortfall } else { 0 })
}

// Whether each district's shortfall is the one that follows from the campaign's bookings.
pub spec fn is_pooled(campaign: Campaign, assessments: [Assessment]) -> Bool {
  every district: Text {
    shortfall_in(assessments, district).units == entitlement.shortfall_of(campaign, district)
  }
}

pub fn assess_all(campaign: Campaign) -> List<Assessment> {
  proved require acceptance.can_be_priced(campaign) and acceptance.reports_are_sound(campaign)
  proved require acceptance.spells_pages_one_way(campaign)

  claim follows_what_ran(campaign, result)
  claim covers_the_order(campaign, result)
  claim is_pooled(campaign, result)
  claim every at, booked in campaign.order.placements {
    if entitlement.was_wasted(campaign, booked) { result[at].shortfall == result[at].share }
  }

  claim every at, booked in campaign.order.placements {
    if entitlement.is_blameless(campaign, booked) { result[at].shortfall == 0 }
  }

  claim result.sum(item => item.share) == campaign.order.package_price
  claim every item in result { item.shortfall <= item.share }
  claim every item in result {
    honors_minimum(campaign.order, item.lost_percent, item.share, item.shortfall, item.top_up)
  }

  shares = pricing.shares(campaign)
  var assessments = List<Assessment>()
  for at, booked in campaign.order.placements {
    assessments.push(faults.assess(campaign, booked, shares[at]))
  }

  prove is_pooled(campaign, assessments) by { pools_by_position(campaign, assessments) }
  prove every at, booked in campaign.order.placements {
    if entitlement.is_blameless(campaign, booked) { assessments[at].shortfall == 0 }
  } by {
    entitlement.blameless_loses_nothing(campaign, booked)
  }

  assessments
}

proof fn pools_by_position(campaign: Campaign, assessments: [Assessment]) {
  require assessments.size == campaign.order.placements.size
  require every at, item in assessments {
    item.shortfall.units == entitlement.shortfall_at(campaign, at)
      and item.district == entitlement.district_of(campaign, campaign.order.placements[at])
  }

  claim is_pooled(campaign, assessments)
}
