// What the advertiser is entitled to for one placement, worked out from the campaign alone. Only
// claims use this. It calls nothing in faults.stet, so that one slip can't change both.
import time
import ./faults { Assessment, Fault, Status }
import ./inputs { Campaign, FaultKind, FaultRule, Placement, Printed }

// Whether the assessment tells what became of the placement, and gives what's due for that. The
// shortfall is the nearest paisa, and half a paisa goes to the advertiser.
pub spec fn is_met(campaign: Campaign, booked: Placement, item: Assessment) -> Bool {
  item.status == status(campaign, booked)
    and item.lost_percent == lost_percent(campaign, booked)
    and -50 < item.shortfall.units * 100 - item.share.units * item.lost_percent <= 50
    and lists_the_faults(campaign, booked, item.faults)
}

pub spec fn status(campaign: Campaign, booked: Placement) -> Status {
  match campaign.ran.get(booked.id) {
    none => :pending
    some(:missed) => :missed
    some(:printed(ad)) => if booked.date <= campaign.order.event
        and ad.date > campaign.order.event {
      :after_event
    } else {
      :printed
    }
  }
}

pub spec fn lost_percent(campaign: Campaign, booked: Placement) -> Int {
  outcome = campaign.ran.get(booked.id) else return 0
  :printed(ad) = outcome else return 100
  if status(campaign, booked) == :after_event { return 100 }

  late = cost(campaign, booked, ad, :late)
  small = cost(campaign, booked, ad, :small)
  wrong_page = cost(campaign, booked, ad, :wrong_page)
  min(late + small + wrong_page, 100)
}

// Whether these are the faults of an ad that's judged by the table, each once, and there are no
// others.
pub spec fn lists_the_faults(campaign: Campaign, booked: Placement, listed: [Fault]) -> Bool {
  if status(campaign, booked) != :printed { return listed.is_empty() }

  campaign.ran.get(booked.id) is some(:printed(ad))
    and every kind: FaultKind {
      listed.count(fault => fault.kind == kind)
        == if has_fault(campaign, booked, ad, kind) { 1 } else { 0 }
    }
    and every fault in listed {
      fault.degree == degree(campaign, booked, ad, fault.kind)
        and fault.percent == cost(campaign, booked, ad, fault.kind)
    }
}

pub spec fn has_fault(campaign: Campaign, booked: Placement, ad: Printed, kind: FaultKind) -> Bool {
  match kind {
    :late => ad.date > booked.date
    :small =>
      ad.width_cm.units * ad.height_cm.units < booked.width_cm.units * booked.height_cm.units
    :wrong_page =>
      ad.page != booked.page and weight(campaign, ad.page) <= weight(campaign, booked.page)
  }
}

// Whole days, or whole percent.
pub spec fn degree(campaign: Campaign, booked: Placement, ad: Printed, kind: FaultKind) -> Int {
  match kind {
    :late => time.days_between(booked.date, ad.date)
    :small => percent_below(
      booked.width_cm.units * booked.height_cm.units,
      ad.width_cm.units * ad.height_cm.units,
    )
    :wrong_page => percent_below(weight(campaign, booked.page), weight(campaign, ad.page))
  }
}

pub spec fn cost(campaign: Campaign, booked: Placement, ad: Printed, kind: FaultKind) -> Int {
  if not has_fault(campaign, booked, ad, kind) { return 0 }
  dearest_row(campaign.fault_table, kind, degree(campaign, booked, ad, kind))
}

// The highest percentage among the rows that a fault reaches, or 0 if it reaches none.
pub spec fn dearest_row(rows: [FaultRule], kind: FaultKind, reached: Int) -> Int {
  claim 0 <= result <= 100
  claim every row in rows {
    if row.fault == kind and row.at_least <= reached { row.percent <= result }
  }

  claim result == 0 or any row in rows {
    row.fault == kind and row.at_least <= reached and row.percent == result
  }

  last = rows.last() else return 0
  others = dearest_row(rows[..rows.size - 1], kind, reached)
  if last.fault == kind and last.at_least <= reached { max(others, last.percent) } else { others }
}

pub spec fn percent_below(due: Int, given: Int) -> Int {
  if due <= 0 { 0 } else { (due - given) * 100 / due }
}

spec fn weight(campaign: Campaign, page: Str) -> Int {
  campaign.order.page_weights.get(page) else 0
}
