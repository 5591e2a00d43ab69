// Sets what each district has already been given against its shortfall.
import time { Date }
import ./acceptance
import ./entitlement
import ./faults { Assessment, Fault, Status }
import ./inputs { Campaign, Percent, Placement, Price, Rupees }
import ./pricing { RateCard }
import ./validation { Problem }

// A replacement that an earlier settlement gave, and what became of it.
pub data MakeGood {
  id: Text,
  edition: Text,
  district: Text,
  date: Date,
  status: Status,
  faults: List<Fault>,
  lost_percent: Percent,
  value: Price,
  counts_for: Price,  // its value, less what its faults cost
}

// Where a district stands before this settlement gives it anything.
pub data Balance { shortfall: Price, given: Price, still_owed: Price, overpaid: Price }

// A district's `share` is its placements' shares together.
data Account { share: Price = 0, shortfall: Price = 0, given: Price = 0 }

// An account for each district, in the order of the booking.
type Accounts = Map<Text, Account>

pub spec fn share_in(assessments: [Assessment], district: Str) -> Rupees {
  assessments.sum(item => if item.district == district { item.share } else { 0 })
}

pub spec fn shortfall_in(assessments: [Assessment], district: Str) -> Rupees {
  assessments.sum(item => if item.district == district { item.shortfall } else { 0 })
}

spec fn counted_in(make_goods: [MakeGood], district: Str) -> Rupees {
  make_goods.sum(item => if item.district == district { item.counts_for } else { 0 })
}

pub spec fn amount_for(amounts: Map<Text, Price>, district: Str) -> Rupees {
  amounts.get(district) else 0
}

spec fn account_of(accounts: Accounts, district: Str) -> Account {
  accounts.get(district) else Account {}
}

// Whether the make-good is this ad, valued as a replacement is and judged as a booking is.
pub spec fn describes(campaign: Campaign, ad: Placement, item: MakeGood) -> Bool {
  item.id == ad.id
    and item.edition == ad.edition
    and item.date == ad.date
    and item.district == entitlement.district_of(campaign, ad)
    and item.value.units == pricing.paise_at_package_rate(campaign, ad)
    and item.status == entitlement.status(campaign, ad)
    and entitlement.lists_the_faults(campaign, ad, item.faults)
    and item.lost_percent == entitlement.lost_percent(campaign, ad)
    and item.counts_for.units == entitlement.counts_for(campaign, ad)
}

// Whether the district is listed with these amounts in paise, or they're both 0 and it's left out.
pub spec fn lists(
  districts: Map<Text, Balance>,
  district: Str,
  shortfall: Int,
  given: Int,
) -> Bool {
  item = districts.get(district) else return shortfall == 0 and given == 0
  shortfall + given > 0
    and item.shortfall.units == shortfall
    and item.given.units == given
    and item.still_owed.units == max(shortfall - given, 0)
    and item.overpaid.units == max(given - shortfall, 0)
}

// Whether each district's share and shortfall are those that follow from the campaign's bookings.
pub spec fn is_pooled(campaign: Campaign, assessments: [Assessment]) -> Bool {
  every district: Text {
    share_in(assessments, district).units == entitlement.share_of(campaign, district)
      and shortfall_in(assessments, district).units == entitlement.shortfall_of(campaign, district)
  }
}

pub proof fn pools_by_position(campaign: Campaign, assessments: [Assessment]) {
  require assessments.size == campaign.order.placements.size
  require every at, item in assessments {
    item.share.units == pricing.share_at(campaign, at)
      and item.shortfall.units == entitlement.shortfall_at(campaign, at)
      and item.district == entitlement.district_of(campaign, campaign.order.placements[at])
  }

  claim is_pooled(campaign, assessments)
}

// Returns the earlier make-goods and each district's balance. Fails if a district has been given
// more than its placements' shares together, or has one make-good valued above that.
pub fn reckon(
  campaign: Campaign,
  assessments: [Assessment],
) -> (List<MakeGood>, Map<Text, Balance>) {
  proved require acceptance.can_be_priced(campaign) and acceptance.reports_are_sound(campaign)
  proved require acceptance.names_are_known(campaign, campaign.given.make_goods)
  proved require acceptance.spells_pages_one_way(campaign)
  proved require is_pooled(campaign, assessments)
  proved require assessments.sum(item => item.share) == campaign.order.package_price
  proved require every item in assessments { item.shortfall <= item.share }

  claim succeeds
    == (acceptance.values_are_within_shares(campaign)
      and acceptance.given_is_within_shares(campaign))
  claim if fails :given_above_shares(district, excess) {
    excess == entitlement.given_to(campaign, district) - entitlement.share_of(campaign, district)
  }

  claim if succeeds {
    result.0.size == campaign.given.make_goods.size
      and every at, ad in campaign.given.make_goods { describes(campaign, ad, result.0[at]) }
  }

  claim if succeeds {
    every at, ad in campaign.given.make_goods {
      if entitlement.is_blameless(campaign, ad) { result.0[at].counts_for == result.0[at].value }
    }
  }

  claim if succeeds {
    every district: Text {
      lists(
        result.1,
        district,
        entitlement.shortfall_of(campaign, district),
        entitlement.given_to(campaign, district),
      )
    }
  }

  claim if succeeds {
    result.1.values().sum(item => item.shortfall) == assessments.sum(item => item.shortfall)
      and result.1.values().sum(item => item.given)
        == campaign.given.credit.values().sum() + result.0.sum(item => item.counts_for)
      and result.1.values().sum(item => item.given) <= campaign.order.package_price
      and adds_up(result.1)
  }

  var accounts = pool_by_district(assessments)
  make_goods = assess_make_goods(campaign, accounts)
  prove every at, ad in campaign.given.make_goods {
    if entitlement.is_blameless(campaign, ad) { make_goods[at].counts_for == make_goods[at].value }
  } by {
    entitlement.blameless_loses_nothing(campaign, ad)
  }

  enter_given(edit accounts, campaign.given.credit, make_goods)
  prove every account in accounts.values() { account.given <= account.share }
  prove accounts.values().sum(account => account.given)
    <= accounts.values().sum(account => account.share)
  (make_goods, balances(accounts))
}

pub spec fn adds_up(districts: Map<Text, Balance>) -> Bool {
  items = districts.values()
  items.sum(item => item.given) + items.sum(item => item.still_owed)
      == items.sum(item => item.shortfall) + items.sum(item => item.overpaid)
    and items.sum(item => item.overpaid) <= items.sum(item => item.given)
}

fn pool_by_district(assessments: [Assessment]) -> Accounts {
  proved require assessments.sum(item => item.share.units) <= Int.max_value()
  proved require every item in assessments { item.shortfall <= item.share }

  claim result.values().sum(account => account.share) == assessments.sum(item => item.share)
  claim result.values().sum(account => account.shortfall) == assessments.sum(item => item.shortfall)
  claim result.values().sum(account => account.given) == 0
  claim every district: Text {
    account_of(result, district).share == share_in(assessments, district)
      and account_of(result, district).shortfall == shortfall_in(assessments, district)
      and account_of(result, district).given == 0
  }

  var accounts = Map<Text, Account>()
  for at, item in assessments {
    invariant every name: Text {
      account_of(accounts, name).share == share_in(assessments[..at], name)
    }

    invariant every name: Text {
      account_of(accounts, name).shortfall == shortfall_in(assessments[..at], name)
    }

    edit account = accounts.get_or_insert(item.district, Account {})
    account.share += item.share
    account.shortfall += item.shortfall
  }

  accounts
}

// Fails if a make-good is valued above its district's share, even if it counts for less.
fn assess_make_goods(campaign: Campaign, accounts: Accounts) -> List<MakeGood> {
  proved require acceptance.can_be_priced(campaign) and acceptance.reports_are_sound(campaign)
  proved require acceptance.names_are_known(campaign, campaign.given.make_goods)
  proved require every district: Text {
    account_of(accounts, district).share.units == entitlement.share_of(campaign, district)
  }

  claim succeeds == acceptance.values_are_within_shares(campaign)
  claim never fails :given_above_shares(_, _)
  claim if succeeds {
    result.size == campaign.given.make_goods.size
      and every at, ad in campaign.given.make_goods { describes(campaign, ad, result[at]) }
  }

  claim if succeeds {
    every district: Text {
      counted_in(result, district).units
        == entitlement.counted_in(campaign, campaign.given.make_goods, district)
    }
  }

  card = RateCard(campaign)
  var make_goods = List<MakeGood>()
  for ad in campaign.given.make_goods {
    district = campaign.edition(ad.edition).district
    share = accounts.get(district)?.share else 0
    paise = card.paise(ad)
    if paise > share.units { fail Problem.make_good_above_shares(ad.id, district) }
    make_goods.push(assess(campaign, ad, Price.units(Int(paise))))
  }

  make_goods
}

// A make-good is judged as a booking is, with its value in place of a share. It isn't topped up,
// since the placement that it makes good already was.
fn assess(campaign: Campaign, ad: Placement, value: Price) -> MakeGood {
  proved require acceptance.is_known(campaign, ad) and acceptance.reports_are_sound(campaign)
  proved require value.units == pricing.paise_at_package_rate(campaign, ad)

  claim describes(campaign, ad, result)

  judged = faults.judge(campaign, ad, value)
  MakeGood {
    id: ad.id,
    edition: ad.edition,
    district: campaign.edition(ad.edition).district,
    date: ad.date,
    status: judged.status,
    faults: judged.faults,
    lost_percent: judged.lost_percent,
    value,
    counts_for: value - judged.cost,
  }
}

// Fails if a district has been given more than its share.
fn enter_given(edit accounts: Accounts, credit: Map<Text, Price>, make_goods: [MakeGood]) {
  proved require every name: Text { account_of(accounts, name).given == 0 }

  claim succeeds == every name: Text {
    amount_for(credit, name) + counted_in(make_goods, name) <= account_of(old accounts, name).share
  }

  claim if fails :given_above_shares(name, excess) {
    excess == excess_in(old accounts, credit, make_goods, name)
  }

  claim keeps_shares_and_shortfalls(old accounts, accounts)
  claim if succeeds {
    every name: Text {
      account_of(accounts, name).given == amount_for(credit, name) + counted_in(make_goods, name)
    }
  }

  claim if succeeds {
    accounts.values().sum(account => account.given)
      == (old accounts).values().sum(account => account.given)
        + credit.values().sum()
        + make_goods.sum(item => item.counts_for)
  }

  for district, amount in credit {
    invariant keeps_shares_and_shortfalls(old accounts, accounts)
    invariant every name: Text {
      account_of(accounts, name).given == if _rest.has(name) { 0 } else { amount_for(credit, name) }
    }

    invariant every name: Text {
      account_of(accounts, name).given <= account_of(accounts, name).share
    }

    invariant accounts.values().sum(account => account.given)
        + _rest.entry_list().sum(left => left.value)
      == (old accounts).values().sum(account => account.given) + credit.values().sum()

    if not enter(edit accounts, district, amount) {
      fail too_much(accounts, credit, make_goods, district)
    }
  }

  for at, item in make_goods {
    invariant keeps_shares_and_shortfalls(old accounts, accounts)
    invariant every name: Text {
      account_of(accounts, name).given
        == amount_for(credit, name) + counted_in(make_goods[..at], name)
    }

    invariant accounts.values().sum(account => account.given)
      == (old accounts).values().sum(account => account.given)
        + credit.values().sum()
        + make_goods[..at].sum(done => done.counts_for)

    if not enter(edit accounts, item.district, item.counts_for) {
      fail too_much(accounts, credit, make_goods, item.district)
    }
  }
}

// The excess covers all that the district has been given, even what's yet to be entered.
fn too_much(
  accounts: Accounts,
  credit: Map<Text, Price>,
  make_goods: [MakeGood],
  district: Str,
) -> Problem {
  proved require excess_in(accounts, credit, make_goods, district) > 0

  claim result is :given_above_shares(name, excess)
    and name == district
    and excess == excess_in(accounts, credit, make_goods, district)

  var given = i128((credit.get(district) else 0).units)
  for item in make_goods {
    if item.district == district { given += item.counts_for.units }
  }

  share = accounts.get(district)?.share else 0
  Problem.given_above_shares(district, given - share.units)
}

spec fn excess_in(
  accounts: Accounts,
  credit: Map<Text, Price>,
  make_goods: [MakeGood],
  district: Str,
) -> Int {
  amount_for(credit, district).units
    + counted_in(make_goods, district).units
    - account_of(accounts, district).share.units
}

spec fn keeps_shares_and_shortfalls(before: Accounts, after: Accounts) -> Bool {
  after.values().sum(account => account.share) == before.values().sum(account => account.share)
    and after.values().sum(account => account.shortfall)
      == before.values().sum(account => account.shortfall)
    and every name: Text {
      account_of(after, name).share == account_of(before, name).share
        and account_of(after, name).shortfall == account_of(before, name).shortfall
    }
}

// Returns false if the amount would take the district above its share.
fn enter(edit accounts: Accounts, district: Str, amount: Price) -> Bool {
  spec before = account_of(old accounts, district)

  claim result == (before.given + amount <= before.share)
  claim keeps_shares_and_shortfalls(old accounts, accounts)
  claim if result {
    every name: Text {
      account_of(accounts, name).given
        == account_of(old accounts, name).given + if name == district { amount } else { 0 }
    }
  }

  claim if result {
    accounts.values().sum(account => account.given)
      == (old accounts).values().sum(account => account.given) + amount
  }

  edit account = accounts.get_or_insert(district, Account {})
  if amount > account.share - account.given { return false }
  account.given += amount
  true
}

// Leaves out a district that has no shortfall and has been given nothing.
fn balances(accounts: Accounts) -> Map<Text, Balance> {
  claim every name: Text {
    lists(
      result,
      name,
      account_of(accounts, name).shortfall.units,
      account_of(accounts, name).given.units,
    )
  }

  claim result.values().sum(item => item.shortfall)
    == accounts.values().sum(account => account.shortfall)
  claim result.values().sum(item => item.given) == accounts.values().sum(account => account.given)
  claim adds_up(result)

  var listed = Map<Text, Balance>()
  for district, account in accounts {
    invariant every name, _ in listed { not _rest.has(name) }
    invariant listed.values().sum(item => item.shortfall)
        + _rest.entry_list().sum(left => left.value.shortfall)
      == accounts.values().sum(each => each.shortfall)
    invariant listed.values().sum(item => item.given)
        + _rest.entry_list().sum(left => left.value.given)
      == accounts.values().sum(each => each.given)
    invariant adds_up(listed)

    if account.shortfall > 0 or account.given > 0 { listed[district] = balance(account) }
  }

  listed
}

fn balance(account: Account) -> Balance {
  Balance {
    shortfall: account.shortfall,
    given: account.given,
    still_owed: max(account.shortfall - account.given, 0),
    overpaid: max(account.given - account.shortfall, 0),
  }
}

// Returns one of the amounts in each district's balance, without zeros.
pub fn column(
  districts: Map<Text, Balance>,
  amount: pure fn(Balance) -> Price,
) -> Map<Text, Price> {
  claim every name: Text {
    amount_for(result, name) == if districts.get(name) is some(item) { amount(item) } else { 0 }
  }

  claim every _, listed in result { listed > 0 }
  claim result.values().sum() == districts.values().sum(amount)

  var amounts = Map<Text, Price>()
  for district, item in districts {
    if amount(item) > 0 { amounts[district] = amount(item) }
  }

  amounts
}
