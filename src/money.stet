// Writes amounts of money for people to read, in the statement and in refusals.
import ./inputs { Rupees }

// Groups the digits in thousands, lakhs and crores, as in ₹12,34,567.89.
pub fn rupees(amount: Rupees) -> Text {
  require amount >= 0

  var digits = amount.text()
  var comma_at = digits.size - "000.00".size
  while comma_at > 0 {
    digits.insert(comma_at, ",")
    comma_at -= 2
  }

  "₹{digits}"
}
