// Sets what each district has already been given against its shortfall.
import time { Date }
import ./faults { Assessment, Fault, Status }
import ./inputs { Campaign, Percent, Placement, Price }
import ./pricing { RateCard }
import ./validation { Problem }

// A replacement that an earlier settlement gave, and what became of it.
pub data MakeGood {
  id: Text,
  edition: Text,
  district: Text,
  date: Date,
  status: Status,
  faults: List<Fault>,
  lost_percent: Percent,
  value: Price,
  counts_for: Price,  // its value, less what it lost
}

// Where a district stands before this settlement gives it anything.
pub data Balance { shortfall: Price, given: Price, still_owed: Price, overpaid: Price }

// A district's `share` is its placements' shares together.
pub data Account { share: Price = 0, shortfall: Price = 0, given: Price = 0 }

// An account for each district, in the order of the booking.
pub type Accounts = Map<Text, Account>

pub fn pool_by_district(assessments: [Assessment]) -> Accounts {
  var accounts = Map<Text, Account>()
  for item in assessments {
    edit account = accounts.get_or_insert(item.district, Account {})
    account.share += item.share
    account.shortfall += item.shortfall
  }

  accounts
}

// Fails if a make-good is valued above its district's share, even if it counts for less.
pub fn assess_make_goods(campaign: Campaign, accounts: Accounts) -> List<MakeGood> {
  card = RateCard(campaign)
  var make_goods = List<MakeGood>()
  for ad in campaign.given.make_goods {
    district = campaign.edition(ad.edition).district
    share = accounts.get(district)?.share else 0
    paise = card.paise(ad)
    if paise > share.units { fail Problem.make_good_above_shares(ad.id, district) }
    make_goods.push(assess(campaign, ad, Price.units(Int(paise))))
  }

  make_goods
}

// A make-good is judged as a booking is, with its value in place of a share.
fn assess(campaign: Campaign, ad: Placement, value: Price) -> MakeGood {
  judged = faults.assess(campaign, ad, value)
  MakeGood {
    id: ad.id,
    edition: ad.edition,
    district: judged.district,
    date: ad.date,
    status: judged.status,
    faults: judged.faults,
    lost_percent: judged.lost_percent,
    value,
    counts_for: value - judged.shortfall,
  }
}

// Fails if a district has been given more than its share.
pub fn enter_given(edit accounts: Accounts, credit: Map<Text, Price>, make_goods: [MakeGood]) {
  for district, amount in credit { enter(edit accounts, district, amount) }
  for item in make_goods { enter(edit accounts, item.district, item.counts_for) }
}

fn enter(edit accounts: Accounts, district: Str, amount: Price) {
  edit account = accounts.get_or_insert(district, Account {})
  if amount > account.share - account.given { fail Problem.given_above_shares(district) }
  account.given += amount
}

// Leaves out a district that has no shortfall and has been given nothing.
pub fn balances(accounts: Accounts) -> Map<Text, Balance> {
  var listed = Map<Text, Balance>()
  for district, account in accounts {
    if account.shortfall > 0 or account.given > 0 { listed[district] = balance(account) }
  }

  listed
}

fn balance(account: Account) -> Balance {
  Balance {
    shortfall: account.shortfall,
    given: account.given,
    still_owed: max(account.shortfall - account.given, 0),
    overpaid: max(account.given - account.shortfall, 0),
  }
}

// Returns one of the amounts in each district's balance, without zeros.
pub fn column(
  districts: Map<Text, Balance>,
  amount: pure fn(Balance) -> Price,
) -> Map<Text, Price> {
  var amounts = Map<Text, Price>()
  for district, item in districts {
    if amount(item) > 0 { amounts[district] = amount(item) }
  }

  amounts
}
