// Districts that have been given more than their shortfalls.
import makegood { Given }
import ./helpers { Summary, gaya_campaign, settled, statement_of }

test "overpaid districts are listed in the order of the booking, and not of their credit" {
  var campaign = gaya_campaign()
  campaign.given.credit = Map.of_pairs([("Ara", 100), ("Gaya", 60_000)])
  expect settled(campaign)
    == Summary { already_given: 60_100, overpaid: Map.of_pairs([("Gaya", 10_000), ("Ara", 100)]) }
  expect statement_of(campaign).contains("""
    Districts
    District   Shortfall       Given  Still owed    Overpaid
    Gaya      ₹50,000.00  ₹60,000.00       ₹0.00  ₹10,000.00
    Ara            ₹0.00     ₹100.00       ₹0.00     ₹100.00
    """)
  expect statement_of(campaign).ends_with("Overpaid             ₹10,100.00\n")
}
