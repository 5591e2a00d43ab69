// Sets what each district has already been given against its shortfall.
import ./faults { Assessment }
import ./inputs { Campaign, Price }
import ./validation { Problem }

// Where a district stands before this settlement gives it anything.
pub data Balance { shortfall: Price, given: Price, still_owed: Price, overpaid: Price }

// A district's `share` is its placements' shares together.
pub data Account { share: Price = 0, shortfall: Price = 0, given: Price = 0 }

// An account for each district, in the order of the booking.
pub type Accounts = Map<Text, Account>

pub fn pool_by_district(assessments: [Assessment]) -> Accounts {
  var accounts = Map<Text, Account>()
  for item in assessments {
    edit account = accounts.get_or_insert(item.district, Account {})
    account.share += item.share
    account.shortfall += item.shortfall
  }

  accounts
}

// Fails if a district has been given more than its share.
pub fn enter_given(edit accounts: Accounts, campaign: Campaign) {
  for district, credit in campaign.given.credit { enter(edit accounts, district, credit) }
}

fn enter(edit accounts: Accounts, district: Str, amount: Price) {
  edit account = accounts.get_or_insert(district, Account {})
  if amount > account.share - account.given { fail Problem.given_above_shares(district) }
  account.given += amount
}

// Leaves out a district that has no shortfall and has been given nothing.
pub fn balances(accounts: Accounts) -> Map<Text, Balance> {
  var listed = Map<Text, Balance>()
  for district, account in accounts {
    if account.shortfall > 0 or account.given > 0 { listed[district] = balance(account) }
  }

  listed
}

fn balance(account: Account) -> Balance {
  Balance {
    shortfall: account.shortfall,
    given: account.given,
    still_owed: max(account.shortfall - account.given, 0),
    overpaid: max(account.given - account.shortfall, 0),
  }
}

// Returns one of the amounts in each district's balance, without zeros.
pub fn column(
  districts: Map<Text, Balance>,
  amount: pure fn(Balance) -> Price,
) -> Map<Text, Price> {
  var amounts = Map<Text, Price>()
  for district, item in districts {
    if amount(item) > 0 { amounts[district] = amount(item) }
  }

  amounts
}
