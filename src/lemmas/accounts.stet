// The lemmas that src/accounts.stet uses.
part of accounts

// Adding up the accounts gives the same total as adding up the campaign's districts.
proof fn totals_by_district(campaign: Campaign, accounts: Accounts) {
  require every name: Text {
    accounts.has(name) == entitlement.has_placement(campaign, name)
  }

  require every name: Text {
    account_of(accounts, name).shortfall.units == entitlement.shortfall_of(campaign, name)
      and account_of(accounts, name).given == entitlement.given_to(campaign, name)
  }

  claim total_of(accounts) == entitlement.shortfall_plus_overpaid(campaign)

  districts = entitlement.booked_districts(campaign)
  prove every name: Text { districts.has(name) == accounts.keys().has(name) }
  differ_only_in_order(accounts.keys(), districts)
  prove accounts.values().map(account => max(account.shortfall.units, account.given))
    == accounts.keys().map(
      name => entitlement.shortfall_of(campaign, name) + entitlement.overpaid_to(campaign, name)
    )
  permutation_sum(
    accounts.keys(),
    districts,
    name => entitlement.shortfall_of(campaign, name) + entitlement.overpaid_to(campaign, name),
  )
}
