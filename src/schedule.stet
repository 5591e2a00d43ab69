// Picks replacement ads from the open space.
import ./acceptance
import ./inputs { Campaign, Cm, Placement, Price, Rupees, amount_for }
import ./pricing { RateCard }

pub data Replacement {
  placement: Placement,  // the open slot with this id, or a part of it
  district: Text,
  value: Price,
}

pub spec fn value_in(replacements: [Replacement], district: Str) -> Rupees {
  replacements.sum(item => if item.district == district { item.value } else { 0 })
}

// Whether the ad is in this slot, and no larger than it.
pub spec fn is_within(ad: Placement, slot: Placement) -> Bool {
  ad.id == slot.id
    and ad.edition == slot.edition
    and ad.date == slot.date
    and ad.page == slot.page
    and ad.width_cm <= slot.width_cm
    and ad.height_cm <= slot.height_cm
}

// Whether the replacement is in time and in open space, and has the right district and value.
pub spec fn is_sound(campaign: Campaign, item: Replacement) -> Bool {
  ad = item.placement
  campaign.as_of < ad.date
    and ad.date <= campaign.order.event
    and ad.date <= campaign.order.campaign_ends
    and campaign.circulation.get(ad.edition) is some(edition)
    and edition.district == item.district
    and item.value > 0
    and item.value.units == pricing.paise_at_package_rate(campaign, ad)
    and ad.width_cm >= campaign.order.smallest_replacement.width_cm
    and ad.height_cm >= campaign.order.smallest_replacement.height_cm
    and any slot in campaign.open_space { is_within(ad, slot) }
}

// Whether an ad of any acceptable height could run in this slot, in time, for its district's
// credit, at the slot's width or at the smallest.
pub spec fn could_run(campaign: Campaign, slot: Placement, credit: Map<Text, Price>) -> Bool {
  campaign.as_of < slot.date
    and slot.date <= campaign.order.event
    and slot.date <= campaign.order.campaign_ends
    and slot.width_cm >= campaign.order.smallest_replacement.width_cm
    and (is_paid_for(campaign, slot, credit)
      or is_paid_for(campaign, at_smallest_width(campaign, slot), credit))
}

spec fn is_paid_for(campaign: Campaign, slot: Placement, credit: Map<Text, Price>) -> Bool {
  campaign.circulation.get(slot.edition) is some(edition)
    and pays_for_a_cut(campaign, slot, amount_for(credit, edition.district).units)
}

spec fn at_smallest_width(campaign: Campaign, slot: Placement) -> Placement {
  Placement { ..slot, width_cm: campaign.order.smallest_replacement.width_cm }
}

spec fn pays_for_a_cut(campaign: Campaign, slot: Placement, paise: Int) -> Bool {
  any millimetres in campaign.order.smallest_replacement.height_cm.units..=slot.height_cm.units {
    0 < pricing.paise_at_height(campaign, slot, millimetres) <= paise
  }
}

// Whether the replacement is only cut short because its district's credit wouldn't pay for another
// millimetre. It takes all of its slot's width, or the smallest width if the credit wouldn't pay
// for any ad across the slot.
pub spec fn is_as_large_as_it_can_be(
  campaign: Campaign,
  item: Replacement,
  credit: Map<Text, Price>,
) -> Bool {
  paise = item.value.units + amount_for(credit, item.district).units
  any slot in campaign.open_space {
    is_tallest_cut(campaign, item.placement, slot, paise)
      or (is_tallest_cut(campaign, item.placement, at_smallest_width(campaign, slot), paise)
        and not pays_for_a_cut(campaign, slot, paise))
  }
}

spec fn is_tallest_cut(campaign: Campaign, ad: Placement, slot: Placement, paise: Int) -> Bool {
  is_within(ad, slot)
    and ad.width_cm == slot.width_cm
    and (ad.height_cm == slot.height_cm
      or pricing.paise_at_height(campaign, slot, ad.height_cm.units + 1) > paise)
}

pub spec fn takes(replacements: [Replacement], slot: Placement) -> Bool {
  any item in replacements { item.placement.id == slot.id }
}

pub spec fn has_a_make_goods_id(campaign: Campaign, slot: Placement) -> Bool {
  any ad in campaign.given.make_goods { ad.id == slot.id }
}

pub spec fn is_in_date_order(replacements: [Replacement]) -> Bool {
  every at in 1..replacements.size {
    replacements[at - 1].placement.date <= replacements[at].placement.date
  }
}

// Spends what each district is owed on that district's open space, and leaves the rest in `owed`.
// Returns the replacements in order of date.
pub fn plan(card: RateCard, edit owed: Map<Text, Price>) -> List<Replacement> {
  spec campaign = card.campaign

  proved require acceptance.can_be_priced(campaign)

  claim result.sum(item => item.value) + owed.values().sum() == (old owed).values().sum()
  claim every district: Text {
    value_in(result, district) + amount_for(owed, district) == amount_for(old owed, district)
  }

  claim is_in_date_order(result)
  claim every item in result { is_sound(campaign, item) }
  claim every item in result { amount_for(old owed, item.district) > 0 }
  claim every id: Text {
    result.count(item => item.placement.id == id)
      <= campaign.open_space.count(slot => slot.id == id)
  }

  claim every item in result { not has_a_make_goods_id(campaign, item.placement) }
  claim every slot in campaign.open_space {
    takes(result, slot)
      or has_a_make_goods_id(campaign, slot)
      or not could_run(campaign, slot, owed)
  }

  claim every item in result { is_as_large_as_it_can_be(campaign, item, owed) }

  (full_width, unused) = fill(card, candidates(card, owed), edit owed)

  // Pages are made up in columns, so no width between the two is tried.
  width_cm = card.campaign.order.smallest_replacement.width_cm
  narrow_slots = unused.map(slot => Placement { ..slot, width_cm })
  prove every narrow in narrow_slots {
    any slot in unused { narrow == at_smallest_width(campaign, slot) }
  }

  prove every slot in campaign.open_space {
    if is_offered(campaign, slot) { takes(full_width, slot) or unused.has(slot) }
  }

  (narrowed, _) = fill(card, narrow_slots, edit owed)

  // Credit only falls, so what it couldn't pay for in either pass, it still can't.
  prove every slot in campaign.open_space {
    takes(full_width, slot)
      or takes(narrowed, slot)
      or has_a_make_goods_id(campaign, slot)
      or not could_run(campaign, slot, owed)
  }

  prove every item in full_width { is_as_large_as_it_can_be(campaign, item, owed) }
  prove every item in narrowed { is_as_large_as_it_can_be(campaign, item, owed) }

  var replacements = full_width + narrowed
  replacements.sort_by(item => (item.placement.date, item.placement.id[..]))
  replacements
}

// Gives each space in turn the tallest ad of its width that its district is still owed. Returns
// those ads, and the spaces that were passed over.
fn fill(
  card: RateCard,
  spaces: [Placement],
  edit owed: Map<Text, Price>,
) -> (List<Replacement>, List<Placement>) {
  proved require acceptance.can_be_priced(card.campaign)
  proved require every space in spaces { is_open(card.campaign, space) }

  claim result.0.sum(item => item.value) + owed.values().sum() == (old owed).values().sum()
  claim every name: Text {
    value_in(result.0, name) + amount_for(owed, name) == amount_for(old owed, name)
  }

  claim every name: Text { amount_for(owed, name) <= amount_for(old owed, name) }
  claim every item in result.0 {
    is_sound(card.campaign, item) and spends(item, old owed, owed)
  }

  claim every item in result.0 { not has_a_make_goods_id(card.campaign, item.placement) }
  claim every item in result.0 { fills_one_of(card.campaign, item, spaces, owed) }
  claim every space in spaces { takes(result.0, space) or result.1.has(space) }
  claim every space in result.1 {
    spaces.has(space) and not is_paid_for(card.campaign, space, owed)
  }

  claim every id: Text {
    result.0.count(item => item.placement.id == id) + result.1.count(space => space.id == id)
      == spaces.count(space => space.id == id)
  }

  var replacements = List<Replacement>(), unused = List<Placement>()
  for at, space in spaces {
    invariant replacements.sum(item => item.value) + owed.values().sum()
      == (old owed).values().sum()
    invariant every name: Text {
      value_in(replacements, name) + amount_for(owed, name) == amount_for(old owed, name)
    }

    invariant every name: Text { amount_for(owed, name) <= amount_for(old owed, name) }
    invariant every item in replacements { is_sound(card.campaign, item) }
    invariant every item in replacements { not has_a_make_goods_id(card.campaign, item.placement) }
    invariant every item in replacements { spends(item, old owed, owed) }
    invariant every item in replacements { fills_one_of(card.campaign, item, spaces, owed) }
    invariant every done in spaces[..at] { takes(replacements, done) or unused.has(done) }
    invariant every done in unused {
      spaces.has(done) and not is_paid_for(card.campaign, done, owed)
    }

    invariant every id: Text {
      replacements.count(item => item.placement.id == id) + unused.count(done => done.id == id)
        == spaces[..at].count(done => done.id == id)
    }

    district = card.campaign.edition(space.edition).district
    if edit owed.get(district) is some(left)
        and fit(card, space, left) is some((placement, value)) {
      left -= value
      replacements.push(Replacement { placement, district, value })
    } else {
      unused.push(space)
    }
  }

  (replacements, unused)
}

spec fn is_open(campaign: Campaign, space: Placement) -> Bool {
  is_offered(campaign, space) and any slot in campaign.open_space { is_within(space, slot) }
}

spec fn is_offered(campaign: Campaign, slot: Placement) -> Bool {
  is_usable(campaign, slot) and not has_a_make_goods_id(campaign, slot)
}

// Whether the replacement's value has been taken off what its district was owed.
spec fn spends(item: Replacement, before: Map<Text, Price>, after: Map<Text, Price>) -> Bool {
  item.value + amount_for(after, item.district) <= amount_for(before, item.district)
}

spec fn fills_one_of(
  campaign: Campaign,
  item: Replacement,
  spaces: [Placement],
  credit: Map<Text, Price>,
) -> Bool {
  paise = item.value.units + amount_for(credit, item.district).units
  any space in spaces { is_tallest_cut(campaign, item.placement, space, paise) }
}

fn is_usable(campaign: Campaign, slot: Placement) -> Bool {
  order = campaign.order
  campaign.as_of < slot.date <= min(order.event, order.campaign_ends)
    and slot.width_cm >= order.smallest_replacement.width_cm
    and slot.height_cm >= order.smallest_replacement.height_cm
}

// The slots that are nearest in worth to what their district is owed come first. So a district's
// only missed ad is replaced by its like if there's one, and a large shortfall isn't frittered away
// on small ads.
fn candidates(card: RateCard, owed: Map<Text, Price>) -> List<Placement> {
  proved require acceptance.can_be_priced(card.campaign)

  claim every slot in card.campaign.open_space {
    if is_offered(card.campaign, slot) { result.has(slot) }
  }

  claim every slot in result {
    is_offered(card.campaign, slot) and card.campaign.open_space.has(slot)
  }

  claim every id: Text {
    result.count(slot => slot.id == id) <= card.campaign.open_space.count(slot => slot.id == id)
  }

  // In a validated campaign, a slot with a make-good's id is that make-good's own space.
  taken = Set.of(card.campaign.given.make_goods.map(ad => ad.id))
  var slots = card.campaign.open_space.filter(slot => {
    is_usable(card.campaign, slot) and not taken.has(slot.id)
  })

  slots.sort_by(slot => (mismatch(card, owed, slot), slot.date, slot.id[..]))
  slots
}

fn mismatch(card: RateCard, owed: Map<Text, Price>, slot: Placement) -> i128 {
  proved require acceptance.is_known(card.campaign, slot)

  amount = owed.get(card.campaign.edition(slot.edition).district) else 0
  difference = card.paise(slot) - amount.units
  max(difference, -difference)
}

// Returns the tallest ad of the slot's width that it holds and the budget pays for, and its value.
fn fit(card: RateCard, slot: Placement, budget: Price) -> (Placement, Price)? {
  proved require acceptance.is_known(card.campaign, slot)

  claim if result is none { not pays_for_a_cut(card.campaign, slot, budget.units) }
  claim if result is some((ad, value)) {
    is_tallest_cut(card.campaign, ad, slot, budget.units)
      and ad.height_cm >= card.campaign.order.smallest_replacement.height_cm
      and 0 < value <= budget
      and value.units == pricing.paise_at_package_rate(card.campaign, ad)
  }

  // This is why no taller cut is tried if the shortest costs too much.
  proof pricing.taller_never_costs_less(card.campaign, slot)

  shortest = card.campaign.order.smallest_replacement.height_cm
  var ad = Placement { ..slot, height_cm: shortest }
  if card.paise(ad) > budget.units { return none }  // This spares most slots the search below.

  for millimetres in reverse shortest.units..=slot.height_cm.units {
    ad.height_cm = Cm.units(millimetres)
    paise = card.paise(ad)
    if 0 < paise <= budget.units { return (ad, Price.units(Int(paise))) }
  }

  none
}
