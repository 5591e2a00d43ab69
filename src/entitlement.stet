// What the advertiser is entitled to for each placement and district, worked out from the campaign
// alone. Only claims use this. It calls nothing that works out a settlement's shortfalls,
// make-goods or accounts, so that one slip can't change both.
//
// Here `ad` is the space that was agreed for a booking or a make-good, and `booked` is only ever a
// booking.
import time
import ./acceptance
import ./faults { Assessment, Fault, Status }
import ./inputs { Campaign, FaultKind, FaultRule, Placement, Printed, amount_for }
import ./pricing

// Whether the assessment tells what became of the placement, and gives what's due for that. Before
// its top-up, the shortfall is the nearest paisa, and half a paisa goes to the advertiser.
pub spec fn is_met(campaign: Campaign, booked: Placement, item: Assessment) -> Bool {
  item.status == status(campaign, booked)
    and item.days_early == days_early(campaign, booked)
    and item.lost_percent == lost_percent(campaign, booked)
    and -50
      < (item.shortfall - item.top_up).units * 100 - item.share.units * item.lost_percent
      <= 50
    and item.top_up.units == top_up(campaign, booked, item.share.units)
    and lists_the_faults(campaign, booked, item.faults)
}

pub spec fn status(campaign: Campaign, ad: Placement) -> Status {
  match campaign.ran.get(ad.id) {
    none => :pending
    some(:missed) => :missed
    some(:printed(printed)) => if ad.date <= campaign.order.event
        and printed.date > campaign.order.event {
      :after_event
    } else {
      :printed
    }
  }
}

pub spec fn days_early(campaign: Campaign, ad: Placement) -> Int {
  some(:printed(printed)) = campaign.ran.get(ad.id) else return 0
  if printed.date < ad.date { time.days_between(printed.date, ad.date) } else { 0 }
}

pub spec fn lost_percent(campaign: Campaign, ad: Placement) -> Int {
  outcome = campaign.ran.get(ad.id) else return 0
  :printed(printed) = outcome else return 100
  if status(campaign, ad) == :after_event { return 100 }

  late = cost(campaign, ad, printed, :late)
  small = cost(campaign, ad, printed, :small)
  wrong_page = cost(campaign, ad, printed, :wrong_page)
  min(late + small + wrong_page, 100)
}

// Whether these are the faults of an ad that's judged by the table, each once, and there are no
// others.
pub spec fn lists_the_faults(campaign: Campaign, ad: Placement, listed: [Fault]) -> Bool {
  if status(campaign, ad) != :printed { return listed.is_empty() }

  campaign.ran.get(ad.id) is some(:printed(printed))
    and every kind: FaultKind {
      listed.count(fault => fault.kind == kind)
        == if has_fault(campaign, ad, printed, kind) { 1 } else { 0 }
    }
    and every fault in listed {
      fault.degree == degree(campaign, ad, printed, fault.kind)
        and fault.percent == cost(campaign, ad, printed, fault.kind)
    }
}

pub spec fn has_fault(
  campaign: Campaign,
  ad: Placement,
  printed: Printed,
  kind: FaultKind,
) -> Bool {
  match kind {
    :late => printed.date > ad.date
    :small =>
      printed.width_cm.units * printed.height_cm.units < ad.width_cm.units * ad.height_cm.units
    :wrong_page =>
      printed.page != ad.page and weight(campaign, printed.page) <= weight(campaign, ad.page)
  }
}

// Whole days, or whole percent.
pub spec fn degree(campaign: Campaign, ad: Placement, printed: Printed, kind: FaultKind) -> Int {
  match kind {
    :late => time.days_between(ad.date, printed.date)
    :small => percent_below(
      ad.width_cm.units * ad.height_cm.units,
      printed.width_cm.units * printed.height_cm.units,
    )
    :wrong_page => percent_below(weight(campaign, ad.page), weight(campaign, printed.page))
  }
}

pub spec fn cost(campaign: Campaign, ad: Placement, printed: Printed, kind: FaultKind) -> Int {
  if not has_fault(campaign, ad, printed, kind) { return 0 }
  dearest_row(campaign.fault_table, kind, degree(campaign, ad, printed, kind))
}

// The highest percentage among the rows that a fault reaches, or 0 if it reaches none.
pub spec fn dearest_row(rows: [FaultRule], kind: FaultKind, reached: Int) -> Int {
  claim 0 <= result <= 100
  claim every row in rows {
    if row.fault == kind and row.at_least <= reached { row.percent <= result }
  }

  claim result == 0 or any row in rows {
    row.fault == kind and row.at_least <= reached and row.percent == result
  }

  last = rows.last() else return 0
  others = dearest_row(rows[..rows.size - 1], kind, reached)
  if last.fault == kind and last.at_least <= reached { max(others, last.percent) } else { others }
}

pub spec fn percent_below(due: Int, given: Int) -> Int {
  if due <= 0 { 0 } else { (due - given) * 100 / due }
}

spec fn weight(campaign: Campaign, page: Str) -> Int {
  campaign.order.page_weights.get(page) else 0
}

// What's owed for a booking whose share is this many paise. The amounts below are in paise too.
pub spec fn loss(campaign: Campaign, booked: Placement, paise: Int) -> Int {
  loss_by_faults(campaign, booked, paise) + top_up(campaign, booked, paise)
}

pub spec fn loss_by_faults(campaign: Campaign, ad: Placement, paise: Int) -> Int {
  (paise * lost_percent(campaign, ad) + 50) / 100
}

// What a spoiled booking's loss lacks of the minimum, or of its whole share if that's less.
pub spec fn top_up(campaign: Campaign, booked: Placement, paise: Int) -> Int {
  if lost_percent(campaign, booked) == 0 { return 0 }
  max(
    min(campaign.order.minimum_compensation.units, paise) - loss_by_faults(campaign, booked, paise),
    0,
  )
}

pub spec fn district_of(campaign: Campaign, ad: Placement) -> Text {
  campaign.circulation.get(ad.edition)?.district else ""
}

pub spec fn is_booked_in(campaign: Campaign, at: Int, district: Str) -> Bool {
  campaign.order.placements.get(at) is some(booked) and district_of(campaign, booked) == district
}

pub spec fn shortfall_at(campaign: Campaign, at: Int) -> Int {
  booked = campaign.order.placements.get(at) else return 0
  loss(campaign, booked, pricing.share_at(campaign, at))
}

pub spec fn shortfall_of(campaign: Campaign, district: Str) -> Int {
  range_list(0, campaign.order.placements.size)
    .sum(at => if is_booked_in(campaign, at, district) { shortfall_at(campaign, at) } else { 0 })
}

pub spec fn counts_for(campaign: Campaign, make_good: Placement) -> Int {
  value = pricing.paise_at_package_rate(campaign, make_good)
  value - loss_by_faults(campaign, make_good, value)
}

pub spec fn counted_in(campaign: Campaign, make_goods: [Placement], district: Str) -> Int {
  make_goods.sum(ad => if district_of(campaign, ad) == district {
    counts_for(campaign, ad)
  } else {
    0
  })
}

pub spec fn given_to(campaign: Campaign, district: Str) -> Int {
  amount_for(campaign.given.credit, district).units
    + counted_in(campaign, campaign.given.make_goods, district)
}

pub spec fn has_placement(campaign: Campaign, district: Str) -> Bool {
  any booked in campaign.order.placements { district_of(campaign, booked) == district }
}

// Each district that has a placement, once.
pub spec fn booked_districts(campaign: Campaign) -> [Text] {
  without_repeats(campaign.order.placements.map(booked => district_of(campaign, booked)))
}

spec fn without_repeats(names: [Text]) -> [Text] {
  claim result.all_distinct(name => name)
  claim every name in names { result.has(name) }
  claim every name in result { names.has(name) }

  last = names.last() else return []
  others = without_repeats(names[..names.size - 1])
  if others.has(last) { others } else { others + [last] }
}

pub spec fn overpaid_to(campaign: Campaign, district: Str) -> Int {
  max(given_to(campaign, district) - shortfall_of(campaign, district), 0)
}

pub spec fn shortfall_plus_overpaid(campaign: Campaign) -> Int {
  booked_districts(campaign)
    .sum(district => shortfall_of(campaign, district) + overpaid_to(campaign, district))
}

// The rest of this file doesn't restate the rules. It rules out what would hurt either side.

// The advertiser never pays for an ad that nobody saw, or that was due by the event and came after.
pub spec fn was_wasted(campaign: Campaign, ad: Placement) -> Bool {
  match campaign.ran.get(ad.id) {
    none => false
    some(:missed) => true
    some(:printed(printed)) => ad.date <= campaign.order.event < printed.date
  }
}

// The paper never pays for an ad that's still to come, or that was all that was agreed, or better,
// however its page was typed.
pub spec fn is_blameless(campaign: Campaign, ad: Placement) -> Bool {
  match campaign.ran.get(ad.id) {
    none => true
    some(:missed) => false
    some(:printed(printed)) => printed.date <= ad.date
      and printed.width_cm >= ad.width_cm
      and printed.height_cm >= ad.height_cm
      and (acceptance.look_alike(printed.page, ad.page)
        or weight(campaign, printed.page) > weight(campaign, ad.page))
  }
}

pub proof fn blameless_loses_nothing(campaign: Campaign, ad: Placement) {
  require acceptance.is_known(campaign, ad) and acceptance.reports_are_sound(campaign)
  require acceptance.spells_pages_one_way(campaign)

  claim if is_blameless(campaign, ad) { lost_percent(campaign, ad) == 0 }
}

// The paper never saves by printing an ad later, smaller or on a lesser page, whatever the table.
pub proof fn a_worse_ad_never_loses_less(
  one: Campaign,
  other: Campaign,
  ad: Placement,
  printed: Printed,
  worse: Printed,
) {
  require identical(other, Campaign { ..one, ran: other.ran })
  require one.ran.get(ad.id) == :printed(printed) and other.ran.get(ad.id) == :printed(worse)
  require worse.date >= printed.date
    and worse.width_cm <= printed.width_cm
    and worse.height_cm <= printed.height_cm
  require worse.page == printed.page or weight(one, worse.page) < weight(one, printed.page)

  claim lost_percent(other, ad) >= lost_percent(one, ad)

  // A fault's degree only grows, so it still reaches every row that it did.
  area = printed.width_cm.units * printed.height_cm.units
  worse_area = worse.width_cm.units * worse.height_cm.units
  less_is_further_below(ad.width_cm.units * ad.height_cm.units, area, worse_area)
  less_is_further_below(weight(one, ad.page), weight(one, printed.page), weight(one, worse.page))
}

proof fn less_is_further_below(due: Int, given: Int, less: Int) {
  require less <= given

  claim percent_below(due, less) >= percent_below(due, given)
}
