// The rules that compare two settlements, and their proofs. Nothing here is built.
import ./makegood { Settlement, settle }
import ./src/acceptance { look_alike }
import ./src/entitlement { given_to, has_placement, shortfall_of }
import ./src/inputs { Campaign, Placement, amount_for }
import ./src/pricing
import ./src/schedule { Replacement }

// A campaign that's settled again with its carry_forward is accepted, and gets nothing new.
pub proof fn nothing_is_paid_twice(campaign: Campaign, first: Settlement, next: Campaign) {
  require settle(campaign) returns settled and identical(settled, first)
  require identical(next, Campaign { ..campaign, given: first.carry_forward })

  claim settle(next) returns again
    and again.replacements.is_empty()
    and again.credit_note.by_district.is_empty()

  // The new replacements count in full, so each district has now been given its shortfall.
  prove every district: Text {
    shortfall_of(next, district) == shortfall_of(campaign, district)
      and given_to(next, district)
        == max(given_to(campaign, district), shortfall_of(campaign, district))
  } by {
    given_grows(campaign, first.replacements, next, district)
  }

  prove every item in first.replacements { has_placement(campaign, item.district) } by {
    a_shortfall_needs_a_placement(campaign, item.district)
  }

  recipients_stay_booked(campaign, first.replacements, next)
  total_is_unchanged(campaign, next)
  make_goods_stay_sound(campaign, first.replacements, next)
  stays_well_formed(campaign, first.replacements, next)

  // The steps above rule out each reason for a refusal.
  prove acceptance.is_acceptable(next)
  nothing_owed_gets_nothing(next)
}

// No advertiser goes without because of what was given for another order.
pub proof fn no_other_order_accepts_it(campaign: Campaign, other: Campaign) {
  require settle(campaign) returns first and identical(other.given, first.carry_forward)
  require other.order.id != campaign.order.id

  claim settle(other) fails _
}

// What `settle` claims of its replacements, as far as it matters here.
spec fn are_new(campaign: Campaign, replacements: [Replacement]) -> Bool {
  (every item in replacements { schedule.is_sound(campaign, item) })
    and (every id: Text { replacements.count(item => item.placement.id == id) <= 1 })
    and (every item in replacements {
      every booked in campaign.order.placements { not look_alike(item.placement.id, booked.id) }
    })
    and every item in replacements {
      every ad in campaign.given.make_goods { not look_alike(item.placement.id, ad.id) }
    }
}

// Whether `next` is this well-formed campaign, with new replacements added to its make-goods.
spec fn is_extended(campaign: Campaign, replacements: [Replacement], next: Campaign) -> Bool {
  acceptance.is_well_formed(campaign)
    and are_new(campaign, replacements)
    and differ_only_in_given(campaign, next)
    and next.given.make_goods
      == campaign.given.make_goods + replacements.map(item => item.placement)
}

proof fn given_grows(
  campaign: Campaign,
  replacements: [Replacement],
  next: Campaign,
  district: Str,
) {
  require is_extended(campaign, replacements, next)

  claim entitlement.counted_in(next, next.given.make_goods, district)
    == entitlement.counted_in(campaign, campaign.given.make_goods, district)
      + schedule.value_in(replacements, district).units

  none_is_reported(campaign, replacements)
  replacements_count_in_full(next, replacements, district)
}

proof fn none_is_reported(campaign: Campaign, replacements: [Replacement]) {
  require acceptance.reports_are_sound(campaign) and are_new(campaign, replacements)

  claim every item in replacements { not campaign.ran.has(item.placement.id) }
}

proof fn value_is_within_district(replacements: [Replacement], item: Replacement) {
  require replacements.has(item)

  claim item.value <= schedule.value_in(replacements, item.district)
}

proof fn a_shortfall_needs_a_placement(campaign: Campaign, district: Str) {
  claim has_placement(campaign, district) or shortfall_of(campaign, district) == 0
}

proof fn recipients_stay_booked(campaign: Campaign, replacements: [Replacement], next: Campaign) {
  require is_extended(campaign, replacements, next)
  require acceptance.gives_only_where_booked(campaign) and acceptance.values_fit(campaign)
  require every item in replacements { has_placement(campaign, item.district) }
  require every district, _ in next.given.credit { has_placement(campaign, district) }

  claim acceptance.gives_only_where_booked(next) and acceptance.values_fit(next)
  claim acceptance.credits_known_districts(next)

  values_are_unchanged(campaign, next)
}

// Paying what's still owed changes neither the shortfall nor what's overpaid.
proof fn total_is_unchanged(one: Campaign, other: Campaign) {
  require differ_only_in_given(one, other)
  require every district: Text {
    shortfall_of(other, district) == shortfall_of(one, district)
      and given_to(other, district) == max(given_to(one, district), shortfall_of(one, district))
  }

  claim entitlement.shortfall_plus_overpaid(other) == entitlement.shortfall_plus_overpaid(one)

  prove entitlement.booked_districts(other) == entitlement.booked_districts(one)
}

proof fn make_goods_stay_sound(campaign: Campaign, replacements: [Replacement], next: Campaign) {
  require is_extended(campaign, replacements, next)

  claim acceptance.make_goods_are_sound(next)

  none_is_reported(campaign, replacements)
  prove every item in replacements {
    every slot in campaign.open_space {
      if look_alike(slot.id, item.placement.id) { acceptance.is_same_space(slot, item.placement) }
    }
  }

  prove every at, item in replacements {
    every earlier in 0..at { replacements[earlier].placement.id != item.placement.id }
  }

  prove acceptance.ids_differ(replacements.map(item => item.placement))
  prove acceptance.ids_differ(next.given.make_goods)
  prove acceptance.only_taken_slots_repeat_ids(next)
  prove acceptance.names_are_known(next, next.given.make_goods)
}

proof fn stays_well_formed(campaign: Campaign, replacements: [Replacement], next: Campaign) {
  require is_extended(campaign, replacements, next)
  require acceptance.make_goods_are_sound(next) and acceptance.credits_known_districts(next)
  require next.given.order == campaign.order.id

  claim acceptance.is_well_formed(next)
}

proof fn nothing_owed_gets_nothing(campaign: Campaign) {
  require acceptance.is_acceptable(campaign)
  require every district: Text {
    shortfall_of(campaign, district) <= given_to(campaign, district)
  }

  claim settle(campaign) returns again
    and again.replacements.is_empty()
    and again.credit_note.by_district.is_empty()

  if settle(campaign) returns again {
    prove every district: Text {
      schedule.value_in(again.replacements, district)
          + amount_for(again.credit_note.by_district, district)
        == 0
    }

    if again.replacements.first() is some(item) {
      value_is_within_district(again.replacements, item)
    }

    if again.credit_note.by_district.keys().first() is some(district) {
      prove amount_for(again.credit_note.by_district, district) > 0
    }
  }
}

// The figures that ads are valued and judged by are the same.
spec fn differ_only_in_given(one: Campaign, other: Campaign) -> Bool {
  identical(other, Campaign { ..one, given: other.given })
}

proof fn values_are_unchanged(one: Campaign, other: Campaign) {
  require differ_only_in_given(one, other)

  claim every ad: Placement {
    pricing.paise_at_package_rate(other, ad) == pricing.paise_at_package_rate(one, ad)
  }

  claim every ad: Placement {
    entitlement.lost_percent(other, ad) == entitlement.lost_percent(one, ad)
  }

  claim every at: Int { pricing.share_at(other, at) == pricing.share_at(one, at) }
}

// A replacement has no report yet, so it's still to come, and counts in full.
proof fn replacements_count_in_full(
  campaign: Campaign,
  replacements: [Replacement],
  district: Str,
) {
  require every item in replacements {
    not campaign.ran.has(item.placement.id)
      and item.district == entitlement.district_of(campaign, item.placement)
      and item.value.units == pricing.paise_at_package_rate(campaign, item.placement)
  }

  claim entitlement.counted_in(campaign, replacements.map(item => item.placement), district)
    == schedule.value_in(replacements, district).units
}
