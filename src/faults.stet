// Compares what ran with what was agreed, for a booking or a make-good, and values the difference.
import time
import ./acceptance
import ./entitlement
import ./inputs { Campaign, Degree, FaultKind, FaultRule, Percent, Placement, Price, Printed, area }

pub type Status =
  | pending      // its day hasn't come
  | printed      // with or without faults
  | missed       // it never ran, so it's wholly lost
  | after_event  // it ran too late for any reader to act on it, so it's wholly lost

// The days by which an ad was printed before its date, or 0. It's no fault, but may show a slip.
pub type DaysEarly = Int where it >= 0

pub data Fault { kind: FaultKind, degree: Degree, percent: Percent }

// What became of a booked placement or a make-good.
pub data Verdict {
  status: Status,
  days_early: DaysEarly,
  faults: List<Fault>,
  lost_percent: Percent,
  cost: Price,  // that percentage of the ad's worth
}

pub data Assessment {
  placement: Text,
  edition: Text,
  district: Text,
  status: Status,
  days_early: DaysEarly,
  faults: List<Fault>,
  lost_percent: Percent,
  share: Price,
  shortfall: Price,  // the compensation that's due for this placement
  top_up: Price,     // the part of the shortfall that was added for the order's minimum
}

pub fn assess(campaign: Campaign, booked: Placement, share: Price) -> Assessment {
  proved require can_be_assessed(campaign, booked)

  claim result.placement == booked.id and result.share == share
  claim result.district == campaign.circulation[booked.edition].district
  claim result.edition == booked.edition
  claim entitlement.is_met(campaign, booked, result)
  claim result.shortfall <= share

  Verdict { status, days_early, faults, lost_percent, cost } = judge(campaign, booked, share)

  // No ad is compensated beyond its share, even if the minimum is more.
  least = if lost_percent > 0 { min(campaign.order.minimum_compensation, share) } else { 0 }
  shortfall = max(cost, least)

  Assessment {
    placement: booked.id,
    edition: booked.edition,
    district: campaign.edition(booked.edition).district,
    status,
    days_early,
    faults,
    lost_percent,
    share,
    shortfall,
    top_up: shortfall - cost,
  }
}

pub fn judge(campaign: Campaign, ad: Placement, worth: Price) -> Verdict {
  proved require can_be_assessed(campaign, ad)

  claim result.status == entitlement.status(campaign, ad)
  claim result.days_early == entitlement.days_early(campaign, ad)
  claim entitlement.lists_the_faults(campaign, ad, result.faults)
  claim result.lost_percent == entitlement.lost_percent(campaign, ad)
  claim result.cost.units == entitlement.loss_by_faults(campaign, ad, worth.units)
  claim result.cost <= worth

  (status, faults) = inspect(campaign, ad)
  lost_percent: Percent = match status {
    :missed | :after_event => 100
    :pending | :printed => min(faults.sum(fault => fault.percent), 100)
  }

  days_early = match campaign.ran.get(ad.id) {
    some(:printed(printed)) => max(time.days_between(printed.date, ad.date), 0)
    else => 0
  }

  Verdict { status, days_early, faults, lost_percent, cost: percent_of(worth, lost_percent) }
}

spec fn can_be_assessed(campaign: Campaign, ad: Placement) -> Bool {
  acceptance.is_known(campaign, ad)
    and if campaign.ran.get(ad.id) is some(:printed(printed)) {
      campaign.order.page_weights.has(printed.page)
    }
}

// Half a paisa goes to the advertiser.
fn percent_of(worth: Price, percent: Percent) -> Price {
  claim -50 < result.units * 100 - worth.units * percent <= 50

  worth.mul_div(percent, 100, :half_up) else never
}

fn inspect(campaign: Campaign, ad: Placement) -> (Status, List<Fault>) {
  proved require can_be_assessed(campaign, ad)

  claim result.0 == entitlement.status(campaign, ad)
  claim entitlement.lists_the_faults(campaign, ad, result.1)
  claim if result.0 == :printed {
    min(result.1.sum(fault => fault.percent), 100) == entitlement.lost_percent(campaign, ad)
  }

  outcome = campaign.ran.get(ad.id) else return (:pending, [])
  :printed(printed) = outcome else return (:missed, [])
  if ad.date <= campaign.order.event < printed.date { return (:after_event, []) }

  var faults = List<Fault>()
  for at, kind in FaultKind.all {
    // Each kind that's been tried is listed once if the ad has it, and no other kind is listed.
    invariant every other: FaultKind {
      faults.count(fault => fault.kind == other)
        == if Int(other) < at and entitlement.has_fault(campaign, ad, printed, other) {
          1
        } else {
          0
        }
    }

    degree = degree_of(kind, campaign, ad, printed) else continue
    faults.push(Fault { kind, degree, percent: look_up(campaign.fault_table, kind, degree) })
  }

  (:printed, faults)
}

// Returns none if the ad doesn't have this kind of fault.
fn degree_of(kind: FaultKind, campaign: Campaign, ad: Placement, printed: Printed) -> Degree? {
  proved require campaign.order.page_weights.has(ad.page)
  proved require campaign.order.page_weights.has(printed.page)

  claim (result is not none) == entitlement.has_fault(campaign, ad, printed, kind)
  claim if result is some(degree) { degree == entitlement.degree(campaign, ad, printed, kind) }

  match kind {
    :late => {
      days = time.days_between(ad.date, printed.date)
      if days > 0 { days } else { none }
    }
    :small => {
      due = area(ad.width_cm, ad.height_cm)
      given = area(printed.width_cm, printed.height_cm)
      if given < due { percent_lost(due, given) } else { none }
    }
    :wrong_page => {
      due = campaign.order.page_weight(ad.page)
      given = campaign.order.page_weight(printed.page)
      if printed.page != ad.page and given <= due { percent_lost(due, given) } else { none }
    }
  }
}

// This rounds down, so that a loss reaches a row of the table only if it's really that large.
fn percent_lost(due: Int, given: Int) -> Degree {
  require 1 <= given <= due

  (due - given) * 100 / due
}

// The dearest row that the fault reaches counts, so the order of the rows doesn't matter. A fault
// that reaches no row is within the paper's tolerance.
fn look_up(rules: [FaultRule], kind: FaultKind, degree: Degree) -> Percent {
  claim result == entitlement.dearest_row(rules, kind, degree)

  var percent: Percent = 0
  for rule in rules {
    if rule.fault == kind and rule.at_least <= degree { percent = max(percent, rule.percent) }
  }

  percent
}
