// Sets what each district has already been given against its shortfall.
part lemmas/accounts

import ./acceptance
import ./entitlement
import ./faults { Assessment }
import ./inputs { Campaign, Price, amount_for, largest_amount }
import ./lemmas/lists { differ_only_in_order }
import ./make_goods { MakeGood, are_counted, counted_in }
import ./shortfalls

// Where a district stands before this settlement gives it anything.
pub data Balance { shortfall: Price, given: Price, still_owed: Price, overpaid: Price }

// What's been given is added up in wide paise, so it needn't be tested for size until the end.
type WidePaise = i128 where it >= 0

data Account { shortfall: Price = 0, given: WidePaise = 0 }

// An account for each district that has a placement, in the order of the booking.
type Accounts = Map<Text, Account>

spec fn account_of(accounts: Accounts, district: Str) -> Account {
  accounts.get(district) else Account {}
}

// The shortfall plus what's overpaid, in paise.
spec fn total_of(accounts: Accounts) -> Int {
  accounts.values().sum(account => max(account.shortfall.units, account.given))
}

// Whether the district is listed with these amounts in paise, or they're both 0 and it's left out.
pub spec fn lists(
  districts: Map<Text, Balance>,
  district: Str,
  shortfall: Int,
  given: Int,
) -> Bool {
  item = districts.get(district) else return shortfall == 0 and given == 0
  shortfall + given > 0
    and item.shortfall.units == shortfall
    and item.given.units == given
    and item.still_owed.units == max(shortfall - given, 0)
    and item.overpaid.units == max(given - shortfall, 0)
}

// What's been given plus what's still owed is the shortfall plus what's overpaid.
pub spec fn adds_up(districts: Map<Text, Balance>) -> Bool {
  items = districts.values()
  items.sum(item => item.given) + items.sum(item => item.still_owed)
      == items.sum(item => item.shortfall) + items.sum(item => item.overpaid)
    and items.sum(item => item.still_owed) <= items.sum(item => item.shortfall)
}

// Returns each district's balance. Returns none if the shortfall plus what's overpaid is too large
// to hold.
pub fn reckon(
  campaign: Campaign,
  assessments: [Assessment],
  make_goods: [MakeGood],
) -> Map<Text, Balance>? {
  proved require acceptance.gives_only_where_booked(campaign)
  proved require shortfalls.is_pooled(campaign, assessments) and are_counted(campaign, make_goods)
  proved require assessments.map(item => item.district)
    == campaign.order.placements.map(booked => entitlement.district_of(campaign, booked))
  proved require assessments.sum(item => item.share) == campaign.order.package_price
  proved require every item in assessments { item.shortfall <= item.share }
  proved require every item in make_goods {
    item.counts_for == 0 or entitlement.has_placement(campaign, item.district)
  }

  claim (result is not none) == (entitlement.shortfall_plus_overpaid(campaign) <= Int.max_value())
  claim if result is some(districts) {
    every district: Text {
      lists(
        districts,
        district,
        entitlement.shortfall_of(campaign, district),
        entitlement.given_to(campaign, district),
      )
    }
  }

  claim if result is some(districts) {
    districts.values().sum(item => item.shortfall) == assessments.sum(item => item.shortfall)
      and districts.values().sum(item => item.given)
        == campaign.given.credit.values().sum() + make_goods.sum(item => item.counts_for)
      and districts.values().sum(item => item.shortfall).units
          + districts.values().sum(item => item.overpaid).units
        == entitlement.shortfall_plus_overpaid(campaign)
      and adds_up(districts)
  }

  var accounts = pool_by_district(assessments)
  enter_given(edit accounts, campaign.given.credit, make_goods)
  proof totals_by_district(campaign, accounts)
  if total_fits(accounts) { balances(accounts) } else { none }
}

fn pool_by_district(assessments: [Assessment]) -> Accounts {
  proved require assessments.sum(item => item.share.units) <= Int.max_value()
  proved require every item in assessments { item.shortfall <= item.share }

  claim every district: Text {
    result.has(district) == any item in assessments { item.district == district }
  }

  claim result.values().sum(account => account.shortfall) == assessments.sum(item => item.shortfall)
  claim result.values().sum(account => account.given) == 0
  claim every district: Text {
    account_of(result, district).shortfall == shortfalls.shortfall_in(assessments, district)
      and account_of(result, district).given == 0
  }

  var accounts = Map<Text, Account>()
  for at, item in assessments {
    invariant every name: Text {
      account_of(accounts, name).shortfall == shortfalls.shortfall_in(assessments[..at], name)
    }

    accounts.get_or_insert(item.district, Account {}).shortfall += item.shortfall
  }

  accounts
}

fn enter_given(edit accounts: Accounts, credit: Map<Text, Price>, make_goods: [MakeGood]) {
  proved require every name: Text { account_of(accounts, name).given == 0 }
  proved require every name, amount in credit { amount == 0 or accounts.has(name) }
  proved require every item in make_goods { item.counts_for == 0 or accounts.has(item.district) }

  claim keeps_shortfalls(old accounts, accounts)
  claim every name: Text {
    account_of(accounts, name).given
      == amount_for(credit, name).units + counted_in(make_goods, name).units
  }

  claim accounts.values().sum(account => account.given)
    == (old accounts).values().sum(account => account.given)
      + credit.values().sum().units
      + make_goods.sum(item => item.counts_for).units

  for district, amount in credit {
    invariant every name: Text {
      account_of(accounts, name).given
        == if _rest.has(name) { 0 } else { amount_for(credit, name).units }
    }

    invariant accounts.values().sum(account => account.given)
        + _rest.entry_list().sum(left => left.value).units
      == (old accounts).values().sum(account => account.given) + credit.values().sum().units

    enter(edit accounts, district, amount)
  }

  for at, item in make_goods {
    invariant keeps_shortfalls(old accounts, accounts)

    // Each account has all its credit, and its make-goods so far.
    invariant every name: Text {
      account_of(accounts, name).given
        == amount_for(credit, name).units + counted_in(make_goods[..at], name).units
    }

    invariant accounts.values().sum(account => account.given)
      == (old accounts).values().sum(account => account.given)
        + credit.values().sum().units
        + make_goods[..at].sum(done => done.counts_for).units

    // No list is long enough for its amounts to overflow an account.
    invariant every name: Text {
      account_of(accounts, name).given <= (at + 1) * Int.max_value()
    }

    enter(edit accounts, item.district, item.counts_for)
  }
}

spec fn keeps_shortfalls(before: Accounts, after: Accounts) -> Bool {
  after.values().sum(account => account.shortfall)
      == before.values().sum(account => account.shortfall)
    and every name: Text {
      after.has(name) == before.has(name)
        and account_of(after, name).shortfall == account_of(before, name).shortfall
    }
}

fn enter(edit accounts: Accounts, district: Str, amount: Price) {
  proved require amount == 0 or accounts.has(district)
  proved require account_of(accounts, district).given + amount.units <= i128.max_value()

  claim keeps_shortfalls(old accounts, accounts)
  claim every name: Text {
    account_of(accounts, name).given
      == account_of(old accounts, name).given + if name == district { amount.units } else { 0 }
  }

  claim accounts.values().sum(account => account.given)
    == (old accounts).values().sum(account => account.given) + amount.units

  if amount == 0 { return }
  edit account = accounts[district]
  account.given += amount.units
}

// No amount in a settlement's accounts is more than the shortfall plus what's overpaid.
fn total_fits(accounts: Accounts) -> Bool {
  claim result == (total_of(accounts) <= Int.max_value())

  var room = largest_amount.units
  for _, account in accounts {
    invariant room >= 0
    invariant Int.max_value()
        - room
        + _rest.entry_list().sum(left => max(left.value.shortfall.units, left.value.given))
      == total_of(accounts)

    paise = max(i128(account.shortfall.units), account.given)
    if paise > room { return false }
    room -= Int(paise)
  }

  true
}

// Leaves out a district that has no shortfall and has been given nothing.
fn balances(accounts: Accounts) -> Map<Text, Balance> {
  proved require total_of(accounts) <= Int.max_value()

  claim every name: Text {
    lists(
      result,
      name,
      account_of(accounts, name).shortfall.units,
      account_of(accounts, name).given,
    )
  }

  claim result.values().sum(item => item.shortfall)
    == accounts.values().sum(account => account.shortfall)
  claim result.values().sum(item => item.given).units
    == accounts.values().sum(account => account.given)
  claim result.values().sum(item => item.shortfall).units
      + result.values().sum(item => item.overpaid).units
    == total_of(accounts)
  claim adds_up(result)

  var listed = Map<Text, Balance>()
  for district, account in accounts {
    invariant every name, _ in listed { not _rest.has(name) }
    invariant listed.values().sum(item => item.shortfall)
        + _rest.entry_list().sum(left => left.value.shortfall)
      == accounts.values().sum(each => each.shortfall)
    invariant listed.values().sum(item => item.given).units
        + _rest.entry_list().sum(left => left.value.given)
      == accounts.values().sum(each => each.given)
    invariant listed.values().sum(item => item.shortfall).units
        + listed.values().sum(item => item.overpaid).units
        + _rest.entry_list().sum(left => max(left.value.shortfall.units, left.value.given))
      == total_of(accounts)
    invariant adds_up(listed)

    if account.shortfall > 0 or account.given > 0 {
      listed[district] = balance(account.shortfall, Price.units(Int(account.given)))
    }
  }

  listed
}

fn balance(shortfall: Price, given: Price) -> Balance {
  Balance {
    shortfall,
    given,
    still_owed: max(shortfall - given, 0),
    overpaid: max(given - shortfall, 0),
  }
}

// Returns one of the amounts in each district's balance, without zeros.
pub fn column(
  districts: Map<Text, Balance>,
  amount: pure fn(Balance) -> Price,
) -> Map<Text, Price> {
  claim every name: Text {
    amount_for(result, name) == if districts.get(name) is some(item) { amount(item) } else { 0 }
  }

  claim every _, listed in result { listed > 0 }
  claim result.values().sum() == districts.values().sum(amount)

  var amounts = Map<Text, Price>()
  for district, item in districts {
    if amount(item) > 0 { amounts[district] = amount(item) }
  }

  amounts
}
