// Which campaigns are settled, as NOTES.md lists it. Only claims use this.
import time
import ./entitlement
import ./inputs { Campaign, Placement, amount_for }
import ./names
import ./pricing

pub spec fn is_acceptable(campaign: Campaign) -> Bool {
  is_well_formed(campaign) and gives_only_where_booked(campaign) and amounts_fit(campaign)
}

// What can be told before anything is valued.
pub spec fn is_well_formed(campaign: Campaign) -> Bool {
  names_no_other_order(campaign)
    and can_be_priced(campaign)
    and ids_differ(campaign.order.placements)
    and ids_differ(campaign.open_space)
    and offers_no_booking(campaign)
    and is_booked_in_time(campaign, campaign.order.placements)
    and announces_the_event(campaign)
    and names_every_district(campaign)
    and spells_districts_one_way(campaign)
    and spells_pages_one_way(campaign)
    and reports_are_sound(campaign)
    and reports_are_complete(campaign, campaign.order.placements)
    and no_report_is_far_ahead(campaign, campaign.order.placements)
    and make_goods_are_sound(campaign)
    and credits_known_districts(campaign)
}

pub spec fn names_no_other_order(campaign: Campaign) -> Bool {
  campaign.given.order is none or campaign.given.order == campaign.order.id
}

// Each make-good would pass as a booking, and is due by the event.
pub spec fn make_goods_are_sound(campaign: Campaign) -> Bool {
  make_goods = campaign.given.make_goods
  names_are_known(campaign, make_goods)
    and ids_differ(make_goods)
    and only_taken_slots_repeat_ids(campaign)
    and is_booked_in_time(campaign, make_goods)
    and reports_are_complete(campaign, make_goods)
    and no_report_is_far_ahead(campaign, make_goods)
    and every ad in make_goods { ad.date <= campaign.order.event }
}

pub spec fn only_taken_slots_repeat_ids(campaign: Campaign) -> Bool {
  every ad in campaign.given.make_goods {
    (every booked in campaign.order.placements { not look_alike(booked.id, ad.id) })
      and every slot in campaign.open_space {
        if look_alike(slot.id, ad.id) { is_same_space(slot, ad) }
      }
  }
}

pub spec fn is_same_space(slot: Placement, ad: Placement) -> Bool {
  slot.id == ad.id and slot.edition == ad.edition and slot.date == ad.date and slot.page == ad.page
}

pub spec fn is_taken(campaign: Campaign, slot: Placement) -> Bool {
  any ad in campaign.given.make_goods { is_same_space(slot, ad) }
}

pub spec fn credits_known_districts(campaign: Campaign) -> Bool {
  every district, _ in campaign.given.credit {
    any _, edition in campaign.circulation { edition.district == district }
  }
}

// No district without a placement has a paisa of credit, or a make-good that's valued at that much.
pub spec fn gives_only_where_booked(campaign: Campaign) -> Bool {
  (every district, amount in campaign.given.credit {
    amount == 0 or entitlement.has_placement(campaign, district)
  })
    and every ad in campaign.given.make_goods {
      pricing.paise_at_package_rate(campaign, ad) == 0
        or entitlement.has_placement(campaign, entitlement.district_of(campaign, ad))
    }
}

pub spec fn is_given_without_placement(campaign: Campaign, district: Str) -> Bool {
  not entitlement.has_placement(campaign, district)
    and (amount_for(campaign.given.credit, district) > 0 or any ad in campaign.given.make_goods {
      entitlement.district_of(campaign, ad) == district
        and pricing.paise_at_package_rate(campaign, ad) > 0
    })
}

// The largest package price is the largest Int of paise.
pub spec fn amounts_fit(campaign: Campaign) -> Bool {
  values_fit(campaign) and entitlement.shortfall_plus_overpaid(campaign) <= Int.max_value()
}

pub spec fn values_fit(campaign: Campaign) -> Bool {
  every ad in campaign.given.make_goods {
    pricing.paise_at_package_rate(campaign, ad) <= Int.max_value()
  }
}

// There's a package to take the rate from, and every booking and slot has its figures.
pub spec fn can_be_priced(campaign: Campaign) -> Bool {
  not campaign.order.placements.is_empty()
    and names_are_known(campaign, campaign.order.placements)
    and names_are_known(campaign, campaign.open_space)
}

pub spec fn is_known(campaign: Campaign, placement: Placement) -> Bool {
  campaign.circulation.has(placement.edition) and campaign.order.page_weights.has(placement.page)
}

pub spec fn names_are_known(campaign: Campaign, placements: [Placement]) -> Bool {
  every placement in placements { is_known(campaign, placement) }
}

pub spec fn ids_differ(placements: [Placement]) -> Bool {
  every at, placement in placements {
    every earlier in 0..at { not look_alike(placements[earlier].id, placement.id) }
  }
}

pub spec fn offers_no_booking(campaign: Campaign) -> Bool {
  every slot in campaign.open_space {
    every booked in campaign.order.placements { not look_alike(slot.id, booked.id) }
  }
}

pub spec fn is_booked_in_time(campaign: Campaign, ads: [Placement]) -> Bool {
  every ad in ads { ad.date <= campaign.order.campaign_ends }
}

pub spec fn announces_the_event(campaign: Campaign) -> Bool {
  any booked in campaign.order.placements { booked.date <= campaign.order.event }
}

pub spec fn names_every_district(campaign: Campaign) -> Bool {
  every _, edition in campaign.circulation { not names.key(edition.district).is_empty() }
}

pub spec fn spells_districts_one_way(campaign: Campaign) -> Bool {
  every _, one in campaign.circulation {
    every _, other in campaign.circulation {
      if look_alike(one.district, other.district) { one.district == other.district }
    }
  }
}

pub spec fn spells_pages_one_way(campaign: Campaign) -> Bool {
  every one, _ in campaign.order.page_weights {
    every other, _ in campaign.order.page_weights {
      if look_alike(one, other) { one == other }
    }
  }
}

// Each report is about a booking or a make-good, and a printed ad was on a known page by as_of.
pub spec fn reports_are_sound(campaign: Campaign) -> Bool {
  every id, outcome in campaign.ran {
    (campaign.order.placements.any(booked => booked.id == id)
        or campaign.given.make_goods.any(ad => ad.id == id))
      and if outcome is :printed(ad) {
        ad.date <= campaign.as_of and campaign.order.page_weights.has(ad.page)
      }
  }
}

pub spec fn reports_are_complete(campaign: Campaign, ads: [Placement]) -> Bool {
  every ad in ads { ad.date > campaign.as_of or campaign.ran.has(ad.id) }
}

pub spec fn no_report_is_far_ahead(campaign: Campaign, ads: [Placement]) -> Bool {
  every ad in ads {
    if campaign.ran.get(ad.id) is some(:printed(printed)) {
      time.days_between(printed.date, ad.date) <= 30
    }
  }
}

// Whether two names are one name, however each was typed.
pub spec fn look_alike(one: Str, other: Str) -> Bool { names.key(one) == names.key(other) }
