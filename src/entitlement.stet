// What the advertiser is entitled to for each placement and district, worked out from the campaign
// alone. Only claims use this. It calls nothing in faults.stet or accounts.stet, so that one slip
// can't change both.
import time
import ./acceptance
import ./faults { Assessment, Fault, Status }
import ./inputs { Campaign, FaultKind, FaultRule, Placement, Printed, amount_for }
import ./pricing

// Whether the assessment tells what became of the placement, and gives what's due for that. Before
// its top-up, the shortfall is the nearest paisa, and half a paisa goes to the advertiser.
pub spec fn is_met(campaign: Campaign, booked: Placement, item: Assessment) -> Bool {
  item.status == status(campaign, booked)
    and item.days_early == days_early(campaign, booked)
    and item.lost_percent == lost_percent(campaign, booked)
    and -50
      < (item.shortfall - item.top_up).units * 100 - item.share.units * item.lost_percent
      <= 50
    and item.top_up.units == top_up(campaign, booked, item.share.units)
    and lists_the_faults(campaign, booked, item.faults)
}

pub spec fn status(campaign: Campaign, booked: Placement) -> Status {
  match campaign.ran.get(booked.id) {
    none => :pending
    some(:missed) => :missed
    some(:printed(ad)) => if booked.date <= campaign.order.event
        and ad.date > campaign.order.event {
      :after_event
    } else {
      :printed
    }
  }
}

pub spec fn days_early(campaign: Campaign, booked: Placement) -> Int {
  some(:printed(ad)) = campaign.ran.get(booked.id) else return 0
  if ad.date < booked.date { time.days_between(ad.date, booked.date) } else { 0 }
}

pub spec fn lost_percent(campaign: Campaign, booked: Placement) -> Int {
  outcome = campaign.ran.get(booked.id) else return 0
  :printed(ad) = outcome else return 100
  if status(campaign, booked) == :after_event { return 100 }

  late = cost(campaign, booked, ad, :late)
  small = cost(campaign, booked, ad, :small)
  wrong_page = cost(campaign, booked, ad, :wrong_page)
  min(late + small + wrong_page, 100)
}

// Whether these are the faults of an ad that's judged by the table, each once, and there are no
// others.
pub spec fn lists_the_faults(campaign: Campaign, booked: Placement, listed: [Fault]) -> Bool {
  if status(campaign, booked) != :printed { return listed.is_empty() }

  campaign.ran.get(booked.id) is some(:printed(ad))
    and every kind: FaultKind {
      listed.count(fault => fault.kind == kind)
        == if has_fault(campaign, booked, ad, kind) { 1 } else { 0 }
    }
    and every fault in listed {
      fault.degree == degree(campaign, booked, ad, fault.kind)
        and fault.percent == cost(campaign, booked, ad, fault.kind)
    }
}

pub spec fn has_fault(campaign: Campaign, booked: Placement, ad: Printed, kind: FaultKind) -> Bool {
  match kind {
    :late => ad.date > booked.date
    :small =>
      ad.width_cm.units * ad.height_cm.units < booked.width_cm.units * booked.height_cm.units
    :wrong_page =>
      ad.page != booked.page and weight(campaign, ad.page) <= weight(campaign, booked.page)
  }
}

// Whole days, or whole percent.
pub spec fn degree(campaign: Campaign, booked: Placement, ad: Printed, kind: FaultKind) -> Int {
  match kind {
    :late => time.days_between(booked.date, ad.date)
    :small => percent_below(
      booked.width_cm.units * booked.height_cm.units,
      ad.width_cm.units * ad.height_cm.units,
    )
    :wrong_page => percent_below(weight(campaign, booked.page), weight(campaign, ad.page))
  }
}

pub spec fn cost(campaign: Campaign, booked: Placement, ad: Printed, kind: FaultKind) -> Int {
  if not has_fault(campaign, booked, ad, kind) { return 0 }
  dearest_row(campaign.fault_table, kind, degree(campaign, booked, ad, kind))
}

// The highest percentage among the rows that a fault reaches, or 0 if it reaches none.
pub spec fn dearest_row(rows: [FaultRule], kind: FaultKind, reached: Int) -> Int {
  claim 0 <= result <= 100
  claim every row in rows {
    if row.fault == kind and row.at_least <= reached { row.percent <= result }
  }

  claim result == 0 or any row in rows {
    row.fault == kind and row.at_least <= reached and row.percent == result
  }

  last = rows.last() else return 0
  others = dearest_row(rows[..rows.size - 1], kind, reached)
  if last.fault == kind and last.at_least <= reached { max(others, last.percent) } else { others }
}

pub spec fn percent_below(due: Int, given: Int) -> Int {
  if due <= 0 { 0 } else { (due - given) * 100 / due }
}

spec fn weight(campaign: Campaign, page: Str) -> Int {
  campaign.order.page_weights.get(page) else 0
}

// What's owed for a booking whose share is this many paise. The amounts below are in paise too.
pub spec fn loss(campaign: Campaign, ad: Placement, paise: Int) -> Int {
  loss_by_faults(campaign, ad, paise) + top_up(campaign, ad, paise)
}

pub spec fn loss_by_faults(campaign: Campaign, ad: Placement, paise: Int) -> Int {
  (paise * lost_percent(campaign, ad) + 50) / 100
}

// What a spoiled booking's loss lacks of the minimum, or of its whole share if that's less.
pub spec fn top_up(campaign: Campaign, ad: Placement, paise: Int) -> Int {
  if lost_percent(campaign, ad) == 0 { return 0 }
  max(
    min(campaign.order.minimum_compensation.units, paise) - loss_by_faults(campaign, ad, paise),
    0,
  )
}

pub spec fn district_of(campaign: Campaign, ad: Placement) -> Text {
  campaign.circulation.get(ad.edition)?.district else ""
}

pub spec fn is_booked_in(campaign: Campaign, at: Int, district: Str) -> Bool {
  campaign.order.placements.get(at) is some(booked) and district_of(campaign, booked) == district
}

pub spec fn shortfall_at(campaign: Campaign, at: Int) -> Int {
  booked = campaign.order.placements.get(at) else return 0
  loss(campaign, booked, pricing.share_at(campaign, at))
}

pub spec fn shortfall_of(campaign: Campaign, district: Str) -> Int {
  range_list(0, campaign.order.placements.size)
    .sum(at => if is_booked_in(campaign, at, district) { shortfall_at(campaign, at) } else { 0 })
}

pub spec fn counts_for(campaign: Campaign, make_good: Placement) -> Int {
  value = pricing.paise_at_package_rate(campaign, make_good)
  value - loss_by_faults(campaign, make_good, value)
}

pub spec fn counted_in(campaign: Campaign, make_goods: [Placement], district: Str) -> Int {
  make_goods.sum(ad => if district_of(campaign, ad) == district {
    counts_for(campaign, ad)
  } else {
    0
  })
}

pub spec fn given_to(campaign: Campaign, district: Str) -> Int {
  amount_for(campaign.given.credit, district).units
    + counted_in(campaign, campaign.given.make_goods, district)
}

pub spec fn has_placement(campaign: Campaign, district: Str) -> Bool {
  any booked in campaign.order.placements { district_of(campaign, booked) == district }
}

// Each district that has a placement, once.
pub spec fn booked_districts(campaign: Campaign) -> [Text] {
  without_repeats(campaign.order.placements.map(booked => district_of(campaign, booked)))
}

spec fn without_repeats(names: [Text]) -> [Text] {
  claim result.all_distinct(name => name)
  claim every name in names { result.has(name) }
  claim every name in result { names.has(name) }

  last = names.last() else return []
  others = without_repeats(names[..names.size - 1])
  if others.has(last) { others } else { others + [last] }
}

pub spec fn overpaid_to(campaign: Campaign, district: Str) -> Int {
  max(given_to(campaign, district) - shortfall_of(campaign, district), 0)
}

pub spec fn shortfall_plus_overpaid(campaign: Campaign) -> Int {
  booked_districts(campaign)
    .sum(district => shortfall_of(campaign, district) + overpaid_to(campaign, district))
}

// The rest of this file doesn't restate the rules. It rules out what would hurt either side.

// The advertiser never pays for an ad that nobody saw, or that was due by the event and came after.
pub spec fn was_wasted(campaign: Campaign, booked: Placement) -> Bool {
  match campaign.ran.get(booked.id) {
    none => false
    some(:missed) => true
    some(:printed(ad)) => booked.date <= campaign.order.event < ad.date
  }
}

// The paper never pays for an ad that's still to come, or that was all that was booked, or better,
// however its page was typed.
pub spec fn is_blameless(campaign: Campaign, booked: Placement) -> Bool {
  match campaign.ran.get(booked.id) {
    none => true
    some(:missed) => false
    some(:printed(ad)) => ad.date <= booked.date
      and ad.width_cm >= booked.width_cm
      and ad.height_cm >= booked.height_cm
      and (acceptance.look_alike(ad.page, booked.page)
        or weight(campaign, ad.page) > weight(campaign, booked.page))
  }
}

pub proof fn blameless_loses_nothing(campaign: Campaign, booked: Placement) {
  require acceptance.is_known(campaign, booked) and acceptance.reports_are_sound(campaign)
  require acceptance.spells_pages_one_way(campaign)

  claim if is_blameless(campaign, booked) { lost_percent(campaign, booked) == 0 }
}

// The paper never saves by printing an ad later, smaller or on a lesser page, whatever the table.
pub proof fn a_worse_ad_never_loses_less(
  one: Campaign,
  other: Campaign,
  booked: Placement,
  ad: Printed,
  worse: Printed,
) {
  require identical(other, Campaign { ..one, ran: other.ran })
  require one.ran.get(booked.id) == :printed(ad) and other.ran.get(booked.id) == :printed(worse)
  require worse.date >= ad.date
    and worse.width_cm <= ad.width_cm
    and worse.height_cm <= ad.height_cm
  require worse.page == ad.page or weight(one, worse.page) < weight(one, ad.page)

  claim lost_percent(other, booked) >= lost_percent(one, booked)

  // A fault's degree only grows, so it still reaches every row that it did.
  area = ad.width_cm.units * ad.height_cm.units
  worse_area = worse.width_cm.units * worse.height_cm.units
  less_is_further_below(booked.width_cm.units * booked.height_cm.units, area, worse_area)
  less_is_further_below(weight(one, booked.page), weight(one, ad.page), weight(one, worse.page))
}

proof fn less_is_further_below(due: Int, given: Int, less: Int) {
  require less <= given

  claim percent_below(due, less) >= percent_below(due, given)
}
