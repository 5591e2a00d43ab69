// The library's entry point: `settle` turns what the bureaus supply into a Settlement.

pub module

import json { Json }
import time { Date }
import ./src/acceptance
import ./src/accounts
import ./src/compensation
import ./src/entitlement
import ./src/faults
import ./src/inputs { amount_for }
import ./src/make_goods
import ./src/names
import ./src/pricing { RateCard }
import ./src/schedule
import ./src/shortfalls { shortfall_in }
import ./src/validation

// What the bureaus supply.
pub type Campaign = inputs.Campaign
pub type Order = inputs.Order
pub type Placement = inputs.Placement
pub type AdSize = inputs.AdSize
pub type Edition = inputs.Edition
pub type Outcome = inputs.Outcome
pub type Printed = inputs.Printed
pub type FaultRule = inputs.FaultRule
pub type FaultKind = inputs.FaultKind
pub type Given = inputs.Given

// Amounts and measures.
pub type Rupees = inputs.Rupees
pub type Price = inputs.Price
pub type Percent = inputs.Percent
pub type Cm = inputs.Cm
pub type Length = inputs.Length
pub type Copies = inputs.Copies
pub type PageWeight = inputs.PageWeight
pub type Degree = inputs.Degree

// The parts of a settlement, and the reasons for a refusal.
pub type Assessment = faults.Assessment
pub type Status = faults.Status
pub type DaysEarly = faults.DaysEarly
pub type Fault = faults.Fault
pub type MakeGood = make_goods.MakeGood
pub type Balance = accounts.Balance
pub type Replacement = schedule.Replacement
pub type Problem = validation.Problem

// A district that's due no credit is left out.
pub data CreditNote { by_district: Map<Text, Price>, total: Rupees }

pub data Settlement {
  order: Text,
  advertiser: Text,
  as_of: Date,
  package_price: Price,
  assessments: List<Assessment>,  // one for each booked placement, in the order of the booking
  shortfall: Rupees,
  make_goods: List<MakeGood>,     // the earlier ones, in the order of the input
  districts: Map<Text, Balance>,  // each that has a shortfall or has been given anything
  already_given: Rupees,
  overpaid: Map<Text, Price>,  // by district, without zeros
  overpaid_total: Rupees,
  replacements: List<Replacement>,  // the new ones, in order of date
  replacement_value: Rupees,
  credit_note: CreditNote,  // only the new credit
  carry_forward: Given,     // the next run's `given`, if this settlement is accepted whole
}

pub Settlement is Json

// Fails with a Problem if the input is incomplete or contradicts itself, or if a make-good's value
// or the settlement's total is too large to hold.
pub fn settle(campaign: Campaign) -> Settlement fails Problem uses nothing {
  // ---- The brief's three rules ----

  // 1. The shares make up the price, and no placement is compensated beyond its share.
  claim if succeeds {
    result.assessments.sum(item => item.share) == campaign.order.package_price
      and every item in result.assessments { item.shortfall <= item.share }
  }

  // 2. A replacement reaches a district that was missed, in open space, and runs no later than the
  // event or the campaign's end.
  claim if succeeds {
    every item in result.replacements {
      schedule.is_sound(campaign, item) and shortfall_in(result.assessments, item.district) > 0
    }
  }

  // 3. What was already given, plus new replacement value and credit, equals the shortfall plus
  // what's overpaid, in all and in each district.
  claim if succeeds {
    result.shortfall == result.assessments.sum(item => item.shortfall)
      and result.already_given
        == campaign.given.credit.values().sum() + result.make_goods.sum(item => item.counts_for)
      and result.overpaid_total == result.overpaid.values().sum()
      and result.replacement_value == result.replacements.sum(item => item.value)
      and result.credit_note.total == result.credit_note.by_district.values().sum()
      and result.already_given + result.replacement_value + result.credit_note.total
        == result.shortfall + result.overpaid_total
  }

  claim if succeeds {
    every district: Text {
      entitlement.given_to(campaign, district) + newly_given(result, district).units
        == shortfall_in(result.assessments, district).units
          + amount_for(result.overpaid, district).units
    }
  }

  // ---- Which campaigns are settled ----

  // A campaign is refused only for one of the listed reasons, and always for those.
  claim succeeds == acceptance.is_acceptable(campaign)

  // What was given for another order is refused with both ids, whatever else is wrong.
  claim if campaign.given.order is some(id) and id != campaign.order.id {
    fails :given_for_another_order(given_for, order)
      and given_for == id
      and order == campaign.order.id
  }

  // If a well-formed campaign has given to a district with no placement, the refusal names one.
  claim if acceptance.is_well_formed(campaign)
      and not acceptance.gives_only_where_booked(campaign) {
    fails :given_without_placement(district)
      and acceptance.is_given_without_placement(campaign, district)
  }

  // No campaign can make it crash or hang.
  claim never panics
  claim terminates

  // The settlement is headed by this order's own particulars.
  claim if succeeds {
    result.order == campaign.order.id
      and result.advertiser == campaign.order.advertiser
      and result.as_of == campaign.as_of
      and result.package_price == campaign.order.package_price
  }

  // ---- Shares and shortfalls ----

  // Each booked placement is assessed once, in its own district and at its fair share.
  claim if succeeds { shortfalls.covers_the_order(campaign, result.assessments) }

  // Nothing is owed to a district with no name, which could stand for several.
  claim if succeeds {
    every item in result.assessments { not names.key(item.district).is_empty() }
  }

  // Each shortfall is what's due for the way that its ad ran.
  claim if succeeds { shortfalls.follows_what_ran(campaign, result.assessments) }

  // An ad that was wasted is made good in full, and nothing is owed for one that's blameless.
  claim if succeeds {
    every at, booked in campaign.order.placements {
      if entitlement.was_wasted(campaign, booked) {
        result.assessments[at].shortfall == result.assessments[at].share
      }
    }
  }

  claim if succeeds {
    every at, booked in campaign.order.placements {
      if entitlement.is_blameless(campaign, booked) { result.assessments[at].shortfall == 0 }
    }
  }

  // A booking that loses 0% is owed nothing, and any other gets the minimum, as far as its share.
  claim if succeeds {
    every item in result.assessments {
      shortfalls.honors_minimum(
        campaign.order, item.lost_percent, item.share, item.shortfall, item.top_up,
      )
    }
  }

  // Without a minimum, nothing is topped up.
  claim if succeeds and campaign.order.minimum_compensation == 0 {
    every item in result.assessments { item.top_up == 0 }
  }

  // The shortfalls never come to more than the paper was paid.
  claim if succeeds { 0 <= result.shortfall <= campaign.order.package_price }

  // ---- Earlier make-goods ----

  // Each is listed, valued as a replacement is and judged as a booking is.
  claim if succeeds {
    result.make_goods.size == campaign.given.make_goods.size
      and every at, ad in campaign.given.make_goods {
        make_goods.describes(campaign, ad, result.make_goods[at])
      }
  }

  // It counts for all its value but what its faults cost, to the nearest paisa, so one fault can't
  // be paid for over and over.
  claim if succeeds {
    every item in result.make_goods {
      -50 <= item.counts_for.units * 100 - item.value.units * (100 - item.lost_percent) < 50
    }
  }

  // One that was wasted counts for nothing, and one that's blameless counts in full.
  claim if succeeds {
    every at, ad in campaign.given.make_goods {
      if entitlement.was_wasted(campaign, ad) { result.make_goods[at].counts_for == 0 }
    }
  }

  claim if succeeds {
    every at, ad in campaign.given.make_goods {
      if entitlement.is_blameless(campaign, ad) {
        result.make_goods[at].counts_for == result.make_goods[at].value
      }
    }
  }

  // ---- Districts ----

  // A district's shortfall is the sum of its placements' shortfalls.
  claim if succeeds { shortfalls.is_pooled(campaign, result.assessments) }

  // Each district that has a shortfall, or has been given anything, is listed with its balance.
  claim if succeeds {
    every district: Text {
      accounts.lists(
        result.districts,
        district,
        entitlement.shortfall_of(campaign, district),
        entitlement.given_to(campaign, district),
      )
    }
  }

  // An overpaid district gets nothing new, so its excess can't be another's loss.
  claim if succeeds {
    every district, excess in result.overpaid { excess > 0 and newly_given(result, district) == 0 }
  }

  // Nothing new takes a district above its shortfall.
  claim if succeeds {
    every district: Text {
      newly_given(result, district) == 0
        or entitlement.given_to(campaign, district) + newly_given(result, district).units
          <= entitlement.shortfall_of(campaign, district)
    }
  }

  // ---- New replacements and credit ----

  // The schedule is in order of date, and the credit note has no empty line.
  claim if succeeds { schedule.is_in_date_order(result.replacements) }
  claim if succeeds {
    every _, credit in result.credit_note.by_district { credit > 0 }
  }

  // No slot is given twice.
  claim if succeeds {
    every id: Text {
      result.replacements.count(item => item.placement.id == id) <= 1
    }
  }

  // The advertiser is never offered one of their own bookings as compensation.
  claim if succeeds {
    every item in result.replacements {
      every booked in campaign.order.placements {
        not acceptance.look_alike(item.placement.id, booked.id)
      }
    }
  }

  // Nor an earlier make-good, or any part of its slot.
  claim if succeeds {
    every item in result.replacements {
      every ad in campaign.given.make_goods { not acceptance.look_alike(item.placement.id, ad.id) }
    }
  }

  // No slot that isn't taken is left unused if its district's credit would pay for an ad there, at
  // the slot's width or at the smallest.
  claim if succeeds {
    every slot in campaign.open_space {
      schedule.takes(result.replacements, slot)
        or acceptance.is_taken(campaign, slot)
        or not schedule.could_run(campaign, slot, result.credit_note.by_district)
    }
  }

  // Nor is a replacement cut shorter than it has to be, or narrowed if it needn't be.
  claim if succeeds {
    every item in result.replacements {
      schedule.is_as_large_as_it_can_be(campaign, item, result.credit_note.by_district)
    }
  }

  // All that's been given, old and new, is carried forward under the order's id.
  claim if succeeds { result.carry_forward.order == campaign.order.id }
  claim if succeeds {
    compensation.carries(
      result.carry_forward, campaign.given, result.replacements, result.credit_note.by_district,
    )
  }

  // ---- The work ----

  validation.validate(campaign)
  card = RateCard(campaign)
  validation.validate_given_amounts(card)

  assessments = shortfalls.assess_all(campaign)
  earlier = make_goods.assess_all(card)
  districts = accounts.reckon(campaign, assessments, earlier) else fail Problem.total_too_large

  // Each total fits, since none is more than the shortfall plus what's overpaid.
  prove accounts.adds_up(districts)
  prove districts.values().sum(item => item.still_owed) <= assessments.sum(item => item.shortfall)
  prove districts.values().sum(item => item.given).units <= Int.max_value()

  overpaid = accounts.column(districts, balance => balance.overpaid)
  (replacements, credit) = compensation.compensate(card, districts)

  // A district is overpaid or still owed, and never both, by the gap between what it's been given
  // and its shortfall. The claims on each district follow from these two steps.
  prove every district: Text {
    amount_for(overpaid, district).units == max(
      entitlement.given_to(campaign, district) - entitlement.shortfall_of(campaign, district),
      0,
    )
  }

  prove every district: Text {
    compensation.owed_to(districts, district).units == max(
      entitlement.shortfall_of(campaign, district) - entitlement.given_to(campaign, district),
      0,
    )
  }

  // Old credit is part of what's been given, so adding the new credit to it can't overflow.
  prove every district: Text {
    0
      <= amount_for(campaign.given.credit, district).units
      <= entitlement.given_to(campaign, district)
  }

  Settlement {
    order: campaign.order.id,
    advertiser: campaign.order.advertiser,
    as_of: campaign.as_of,
    package_price: campaign.order.package_price,
    shortfall: total(assessments, item => item.shortfall),
    assessments,
    make_goods: earlier,
    already_given: total(districts.values(), balance => balance.given),
    districts,
    overpaid_total: total(overpaid.values(), excess => excess),
    overpaid,
    replacement_value: total(replacements, item => item.value),
    carry_forward: compensation.carry_forward(
      campaign.order.id, campaign.given, replacements, credit,
    ),
    replacements,
    credit_note: CreditNote {
      total: total(credit.values(), amount => amount),
      by_district: credit,
    },
  }
}

spec fn newly_given(settlement: Settlement, district: Str) -> Rupees {
  schedule.value_in(settlement.replacements, district)
    + amount_for(settlement.credit_note.by_district, district)
}

// No amount is negative, so if the total fits, so does each step on the way to it.
fn total<T>(items: [T], amount: pure fn(T) -> Price) -> Rupees {
  proved require items.sum(item => amount(item).units) <= Int.max_value()

  claim never panics
  claim result == items.sum(amount)

  items.sum(amount)
}
