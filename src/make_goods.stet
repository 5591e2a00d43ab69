// Values the make-goods that earlier settlements gave, and works out what each counts for.
import time { Date }
import ./acceptance
import ./entitlement
import ./faults { DaysEarly, Fault, Status }
import ./inputs { Campaign, Percent, Placement, Price, Rupees }
import ./pricing { RateCard }

// A replacement that an earlier settlement gave, and what became of it.
pub data MakeGood {
  id: Text,
  edition: Text,
  district: Text,
  date: Date,
  status: Status,
  days_early: DaysEarly,
  faults: List<Fault>,
  lost_percent: Percent,
  value: Price,
  counts_for: Price,  // its value, less what its faults cost
}

// Whether the make-good is this ad, valued as a replacement is and judged as a booking is.
pub spec fn describes(campaign: Campaign, ad: Placement, item: MakeGood) -> Bool {
  item.id == ad.id
    and item.edition == ad.edition
    and item.date == ad.date
    and item.district == entitlement.district_of(campaign, ad)
    and item.value.units == pricing.paise_at_package_rate(campaign, ad)
    and item.status == entitlement.status(campaign, ad)
    and item.days_early == entitlement.days_early(campaign, ad)
    and entitlement.lists_the_faults(campaign, ad, item.faults)
    and item.lost_percent == entitlement.lost_percent(campaign, ad)
    and item.counts_for.units == entitlement.counts_for(campaign, ad)
}

pub spec fn counted_in(make_goods: [MakeGood], district: Str) -> Rupees {
  make_goods.sum(item => if item.district == district { item.counts_for } else { 0 })
}

// Whether each district's make-goods count for what follows from the campaign.
pub spec fn are_counted(campaign: Campaign, make_goods: [MakeGood]) -> Bool {
  every district: Text {
    counted_in(make_goods, district).units
      == entitlement.counted_in(campaign, campaign.given.make_goods, district)
  }
}

pub fn assess_all(card: RateCard) -> List<MakeGood> {
  spec campaign = card.campaign

  proved require acceptance.reports_are_sound(campaign) and acceptance.values_fit(campaign)
  proved require acceptance.names_are_known(campaign, campaign.given.make_goods)
  proved require acceptance.spells_pages_one_way(campaign)

  claim result.size == campaign.given.make_goods.size
    and every at, ad in campaign.given.make_goods { describes(campaign, ad, result[at]) }
  claim are_counted(campaign, result)
  claim every at, ad in campaign.given.make_goods {
    if entitlement.is_blameless(campaign, ad) { result[at].counts_for == result[at].value }
  } by {
    entitlement.blameless_loses_nothing(campaign, ad)
  }

  var make_goods = List<MakeGood>()
  for ad in card.campaign.given.make_goods {
    make_goods.push(assess(card.campaign, ad, Price.units(Int(card.paise(ad)))))
  }

  make_goods
}

// A make-good is judged as a booking is, with its value in place of a share. It isn't topped up,
// since the placement that it makes good already was.
fn assess(campaign: Campaign, ad: Placement, value: Price) -> MakeGood {
  proved require acceptance.is_known(campaign, ad) and acceptance.reports_are_sound(campaign)
  proved require value.units == pricing.paise_at_package_rate(campaign, ad)

  claim describes(campaign, ad, result)

  judged = faults.judge(campaign, ad, value)
  MakeGood {
    id: ad.id,
    edition: ad.edition,
    district: campaign.edition(ad.edition).district,
    date: ad.date,
    status: judged.status,
    days_early: judged.days_early,
    faults: judged.faults,
    lost_percent: judged.lost_percent,
    value,
    counts_for: value - judged.cost,
  }
}
