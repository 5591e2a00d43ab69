// Refuses input that can't be valued without a guess.
import time { Date }
import ./acceptance
import ./entitlement
import ./inputs { Campaign, Placement, largest_amount }
import ./money { rupees }
import ./names
import ./pricing { RateCard }

const most_days_early = 30

// This file raises all of these but total_too_large. `settle` raises that one, since it can only be
// told once each district's account has been added up.
pub type Problem =
  | no_placements
  | repeated_id(id: Text)
  | booked_slot(id: Text)
  | unknown_edition(id: Text, edition: Text)
  | unknown_page(id: Text, page: Text)
  | booked_after_campaign(id: Text)
  | no_district(edition: Text)
  | district_spelled_twice(first: Text, second: Text)
  | page_spelled_twice(first: Text, second: Text)
  | unreported(id: Text)
  | unbooked(id: Text)
  | printed_in_future(id: Text)
  | printed_too_early(id: Text, printed: Date, booked: Date)
  | event_before_bookings(event: Date)
  | given_for_another_order(given_for: Text, order: Text)
  | make_good_after_event(id: Text)
  | make_good_too_large(id: Text)
  | slot_unlike_make_good(slot: Text, make_good: Text)
  | unknown_district(district: Text)
  | given_without_placement(district: Text)
  | total_too_large

pub fn Problem.message(self) -> Text {
  match self {
    :no_placements => "the order has no placements"
    :repeated_id(id) => "the id '{id}' is used twice"
    :booked_slot(id) => "the open slot '{id}' has the id of a booked placement"
    :unknown_edition(id, edition) => "{id}: the edition '{edition}' has no circulation figure"
    :unknown_page(id, page) => "{id}: the page '{page}' has no weight in the order"
    :booked_after_campaign(id) => "{id}: it's booked for after the campaign ends"
    :no_district(edition) => "the edition '{edition}' has no district"
    :district_spelled_twice(first, second) => "'{first}' and '{second}' spell one district two ways"
    :page_spelled_twice(first, second) => "'{first}' and '{second}' spell one page two ways"
    :unreported(id) => "{id}: it was due by as_of, but nothing says whether it ran"
    :unbooked(id) => "{id}: it's reported on, but isn't in the order"
    :printed_in_future(id) => "{id}: it's reported as printed after as_of"
    :printed_too_early(id, printed, booked) =>
      "{id}: it's reported as printed on {printed}, more than {most_days_early} days before "
        + "its booked date, {booked}"
    :event_before_bookings(event) =>
      "the event, {event}, is earlier than every placement (9999-12-31 stands for no event)"
    :given_for_another_order(given_for, order) =>
      "what's given is for the order '{given_for}', but this order is '{order}'"
    :make_good_after_event(id) => "{id}: it's a make-good that's dated after the event"
    :make_good_too_large(id) => "{id}: its value is too large: the most is {rupees(largest_amount)}"
    :slot_unlike_make_good(slot, make_good) =>
      "the open slot '{slot}' repeats the id of the make-good '{make_good}', but doesn't have "
        + "exactly its id, edition, date and page"
    :unknown_district(district) =>
      "credit is listed for '{district}', which is no edition's district"
    :given_without_placement(district) =>
      "the district '{district}' has been given credit or a make-good, but has no placement"
    :total_too_large =>
      "the shortfall plus what's overpaid is too large: the most is {rupees(largest_amount)}"
  }
}

spec fn has_unique_ids(placements: [Placement]) -> Bool {
  every id: Text { placements.count(placement => placement.id == id) <= 1 }
}

// Fails with the first Problem that it finds.
pub fn validate(campaign: Campaign) {
  claim succeeds == acceptance.is_well_formed(campaign)
  claim if succeeds { has_unique_ids(campaign.open_space) }
  claim if campaign.given.order is some(id) and id != campaign.order.id {
    fails :given_for_another_order(given_for, order)
      and given_for == id
      and order == campaign.order.id
  }

  // This comes first, since another order's make-goods and credit may be wrong in other ways too.
  if campaign.given.order is some(id) and id != campaign.order.id {
    fail Problem.given_for_another_order(id, campaign.order.id)
  }

  if campaign.order.placements.is_empty() { fail Problem.no_placements }
  validate_placements(campaign, campaign.order.placements)
  validate_placements(campaign, campaign.open_space)
  validate_slots_are_unbooked(campaign)
  validate_booked_in_time(campaign, campaign.order.placements)

  // Editions with no district would be pooled as one, and make good for each other.
  for name, edition in campaign.circulation {
    if names.key(edition.district).is_empty() { fail Problem.no_district(name) }
  }

  validate_districts(campaign)
  validate_page_weights(campaign)
  validate_reports(campaign)
  validate_reported(campaign, campaign.order.placements)
  validate_early_reports(campaign, campaign.order.placements)
  validate_event(campaign)
  validate_make_goods(campaign)
  validate_credit(campaign)
}

// Refuses what's been given for its value, which only a well-formed campaign's rate card can tell.
pub fn validate_given_amounts(card: RateCard) {
  spec campaign = card.campaign

  proved require acceptance.can_be_priced(campaign)
  proved require acceptance.names_are_known(campaign, campaign.given.make_goods)

  claim succeeds
    == (acceptance.gives_only_where_booked(campaign) and acceptance.values_fit(campaign))
  claim if not acceptance.gives_only_where_booked(campaign) {
    fails :given_without_placement(district)
      and acceptance.is_given_without_placement(campaign, district)
  }

  validate_recipients(card)

  // A make-good's value has to be held, even if it counts for less.
  for ad in card.campaign.given.make_goods {
    if card.paise(ad) > largest_amount.units { fail Problem.make_good_too_large(ad.id) }
  }
}

// Nothing could have been owed to a district with no placement, so what it's been given is a slip.
fn validate_recipients(card: RateCard) {
  proved require acceptance.can_be_priced(card.campaign)
  proved require acceptance.names_are_known(card.campaign, card.campaign.given.make_goods)

  claim succeeds == acceptance.gives_only_where_booked(card.campaign)
  claim if fails {
    fails :given_without_placement(name)
      and acceptance.is_given_without_placement(card.campaign, name)
  }

  campaign = card.campaign

  // A first settlement needn't go through the placements.
  if campaign.given.credit.is_empty() and campaign.given.make_goods.is_empty() { return }

  booked = districts_with_placements(campaign)
  for district, amount in campaign.given.credit {
    if not booked.has(district) and amount > 0 { fail Problem.given_without_placement(district) }
  }

  for ad in campaign.given.make_goods {
    district = campaign.edition(ad.edition).district
    if not booked.has(district) and card.paise(ad) > 0 {
      fail Problem.given_without_placement(district)
    }
  }
}

fn districts_with_placements(campaign: Campaign) -> Set<Str> {
  proved require acceptance.names_are_known(campaign, campaign.order.placements)

  claim every name: Text {
    result.has(name) == entitlement.has_placement(campaign, name)
  }

  var districts = Set<Str>()
  for at, booked in campaign.order.placements {
    invariant every name: Text {
      districts.has(name) == any done in campaign.order.placements[..at] {
        entitlement.district_of(campaign, done) == name
      }
    }

    districts.add(campaign.edition(booked.edition).district)
  }

  districts
}

fn validate_make_goods(campaign: Campaign) {
  claim succeeds == acceptance.make_goods_are_sound(campaign)

  make_goods = campaign.given.make_goods
  validate_placements(campaign, make_goods)
  validate_make_good_ids(campaign)
  validate_booked_in_time(campaign, make_goods)
  for ad in make_goods {
    if ad.date > campaign.order.event { fail Problem.make_good_after_event(ad.id) }
  }

  validate_reported(campaign, make_goods)
  validate_early_reports(campaign, make_goods)
}

fn validate_make_good_ids(campaign: Campaign) {
  proved require acceptance.ids_differ(campaign.given.make_goods)

  claim succeeds == acceptance.only_taken_slots_repeat_ids(campaign)

  // Keys are slow to work out, and a first settlement needs none of these.
  if campaign.given.make_goods.is_empty() { return }

  by_key = Map.of(campaign.given.make_goods, ad => (names.key(ad.id), ad))
  for booked in campaign.order.placements {
    if by_key.get(names.key(booked.id)) is some(ad) { fail Problem.repeated_id(ad.id) }
  }

  // A stale list may still have the slot that a make-good was cut from, at any size.
  for slot in campaign.open_space {
    ad = by_key.get(names.key(slot.id)) else continue
    if slot.id != ad.id
        or slot.edition != ad.edition
        or slot.date != ad.date
        or slot.page != ad.page {
      fail Problem.slot_unlike_make_good(slot.id, ad.id)
    }
  }
}

// One of the dates is wrong, and if it's the campaign's, replacements would be ruled out.
fn validate_booked_in_time(campaign: Campaign, ads: [Placement]) {
  claim succeeds == acceptance.is_booked_in_time(campaign, ads)

  for ad in ads {
    if ad.date > campaign.order.campaign_ends { fail Problem.booked_after_campaign(ad.id) }
  }
}

// Credit under a misspelled name wouldn't be taken off, and its district would be paid twice.
fn validate_credit(campaign: Campaign) {
  claim succeeds == acceptance.credits_known_districts(campaign)

  districts = Set.of(campaign.circulation.values().map(edition => edition.district))
  for district, _ in campaign.given.credit {
    if not districts.has(district) { fail Problem.unknown_district(district) }
  }
}

// A booking that's copied into the open space would be offered to the advertiser who paid for it.
fn validate_slots_are_unbooked(campaign: Campaign) {
  claim succeeds == acceptance.offers_no_booking(campaign)

  booked_keys = Set.of(campaign.order.placements.map(booked => names.key(booked.id)))
  for slot in campaign.open_space {
    if booked_keys.has(names.key(slot.id)) { fail Problem.booked_slot(slot.id) }
  }
}

// Two spellings would split a district, and keep its editions from making good for each other. They
// can look alike, since a Devanagari letter with a nukta can be typed in two ways.
fn validate_districts(campaign: Campaign) {
  claim succeeds == acceptance.spells_districts_one_way(campaign)

  districts = campaign.circulation.values().map(edition => edition.district)
  if two_spellings(districts) is some((first, second)) {
    fail Problem.district_spelled_twice(first, second)
  }
}

// An ad that was booked under one spelling and reported under the other would be on a wrong page.
fn validate_page_weights(campaign: Campaign) {
  claim succeeds == acceptance.spells_pages_one_way(campaign)

  if two_spellings(campaign.order.page_weights.keys()) is some((first, second)) {
    fail Problem.page_spelled_twice(first, second)
  }
}

// Returns the first two of these that are one name, typed in different ways.
fn two_spellings(typed: [Text]) -> (Text, Text)? {
  claim (result is none) == every one in typed {
    every other in typed {
      if acceptance.look_alike(one, other) { one == other }
    }
  }

  var spellings = Map<Text, Text>()
  for at, name in typed {
    invariant every done in typed[..at] { spellings.get(names.key(done)) == done }
    invariant every key, spelling in spellings {
      names.key(spelling) == key and typed.has(spelling)
    }

    first = spellings.get_or_insert(names.key(name), name)
    if first != name { return (first, name) }
  }

  none
}

fn validate_reports(campaign: Campaign) {
  claim succeeds == acceptance.reports_are_sound(campaign)

  var known_ids = Set.of(campaign.order.placements.map(placement => placement.id))
  known_ids.extend(campaign.given.make_goods.map(ad => ad.id))
  for id, outcome in campaign.ran {
    if not known_ids.has(id) { fail Problem.unbooked(id) }
    :printed(printed) = outcome else continue
    if printed.date > campaign.as_of { fail Problem.printed_in_future(id) }
    validate_page(campaign, id, printed.page)
  }
}

// Silence could mean that the ad ran, or that it didn't, and either guess could cheat someone.
fn validate_reported(campaign: Campaign, ads: [Placement]) {
  claim succeeds == acceptance.reports_are_complete(campaign, ads)

  for ad in ads {
    if ad.date <= campaign.as_of and not campaign.ran.has(ad.id) { fail Problem.unreported(ad.id) }
  }
}

// Such a report is likely to have the wrong year, and would clear a late ad of its fault.
fn validate_early_reports(campaign: Campaign, ads: [Placement]) {
  claim succeeds == acceptance.no_report_is_far_ahead(campaign, ads)

  for ad in ads {
    some(:printed(printed)) = campaign.ran.get(ad.id) else continue
    if time.days_between(printed.date, ad.date) > most_days_early {
      fail Problem.printed_too_early(ad.id, printed.date, ad.date)
    }
  }
}

// Such an event is likely to have the wrong year, and would turn every make-good into credit.
fn validate_event(campaign: Campaign) {
  claim succeeds == acceptance.announces_the_event(campaign)

  event = campaign.order.event
  if campaign.order.placements.all(booked => event < booked.date) {
    fail Problem.event_before_bookings(event)
  }
}

fn validate_placements(campaign: Campaign, placements: [Placement]) {
  claim succeeds
    == (acceptance.names_are_known(campaign, placements) and acceptance.ids_differ(placements))
  claim if succeeds { has_unique_ids(placements) }

  var seen = Set<Text>()
  for at, placement in placements {
    invariant every key in seen {
      any earlier in 0..at { names.key(placements[earlier].id) == key }
    }

    // With the one above, this says that `seen` is exactly the keys of the earlier ids.
    invariant every earlier in 0..at { seen.has(names.key(placements[earlier].id)) }

    if not seen.add(names.key(placement.id)) { fail Problem.repeated_id(placement.id) }
    if not campaign.circulation.has(placement.edition) {
      fail Problem.unknown_edition(placement.id, placement.edition)
    }

    validate_page(campaign, placement.id, placement.page)
  }
}

fn validate_page(campaign: Campaign, id: Str, page: Str) {
  if not campaign.order.page_weights.has(page) { fail Problem.unknown_page(id, page) }
}
