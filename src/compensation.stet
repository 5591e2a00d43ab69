// Gives each district what it's still owed, as replacements and then credit.
import ./acceptance
import ./accounts { Balance }
import ./inputs { Given, Price, Rupees, amount_for }
import ./pricing { RateCard }
import ./schedule { Replacement }

pub spec fn owed_to(districts: Map<Text, Balance>, district: Str) -> Rupees {
  districts.get(district)?.still_owed else 0
}

// Returns the replacements for what's still owed, and each district's credit for the rest.
pub fn compensate(
  card: RateCard,
  districts: Map<Text, Balance>,
) -> (List<Replacement>, Map<Text, Price>) {
  spec campaign = card.campaign

  proved require acceptance.can_be_priced(campaign) and acceptance.offers_no_booking(campaign)
  proved require acceptance.only_taken_slots_repeat_ids(campaign)

  claim result.0.sum(item => item.value) + result.1.values().sum()
    == districts.values().sum(item => item.still_owed)
  claim every district: Text {
    schedule.value_in(result.0, district) + amount_for(result.1, district)
      == owed_to(districts, district)
  }

  claim every item in result.0 {
    schedule.is_sound(campaign, item) and owed_to(districts, item.district) > 0
  }

  claim schedule.is_in_date_order(result.0)
  claim every _, credit in result.1 { credit > 0 }
  claim every id: Text {
    result.0.count(item => item.placement.id == id)
      <= campaign.open_space.count(slot => slot.id == id)
  }

  claim every item in result.0 {
    every booked in campaign.order.placements {
      not acceptance.look_alike(item.placement.id, booked.id)
    }
  }

  claim every item in result.0 {
    every ad in campaign.given.make_goods { not acceptance.look_alike(item.placement.id, ad.id) }
  }

  claim every slot in campaign.open_space {
    schedule.takes(result.0, slot)
      or acceptance.is_taken(campaign, slot)
      or not schedule.could_run(campaign, slot, result.1)
  }

  claim every item in result.0 { schedule.is_as_large_as_it_can_be(campaign, item, result.1) }

  var owed = accounts.column(districts, balance => balance.still_owed)
  replacements = schedule.plan(card, edit owed)
  owed.retain((_, amount) => amount > 0)
  (replacements, owed)
}

// Whether `next` is what was given, with the new replacements and credit added.
pub spec fn carries(
  next: Given,
  given: Given,
  replacements: [Replacement],
  new_credit: Map<Text, Price>,
) -> Bool {
  next.make_goods == given.make_goods + replacements.map(item => item.placement)
    and (every _, amount in next.credit { amount > 0 })
    and every district: Text {
      amount_for(next.credit, district)
        == amount_for(given.credit, district) + amount_for(new_credit, district)
    }
}

// Returns all that's been given, old and new, for the next run.
pub fn carry_forward(
  order: Str,
  given: Given,
  replacements: [Replacement],
  new_credit: Map<Text, Price>,
) -> Given {
  proved require every district: Text {
    amount_for(given.credit, district).units + amount_for(new_credit, district).units
      <= Int.max_value()
  }

  claim result.order == order
  claim carries(result, given, replacements, new_credit)

  var credit = copy given.credit
  for district, amount in new_credit {
    invariant every name: Text {
      amount_for(credit, name)
        == amount_for(given.credit, name)
          + if _rest.has(name) { 0 } else { amount_for(new_credit, name) }
    }

    credit.get_or_insert(district, 0) += amount
  }

  credit.retain((_, amount) => amount > 0)
  Given { order, make_goods: given.make_goods + replacements.map(item => item.placement), credit }
}
