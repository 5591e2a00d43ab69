// Writes amounts of money for people to read, in the statement and in refusals.
import ./inputs { Rupees }

pub fn rupees(amount: Rupees) -> Text {
  require amount >= 0

  grouped(amount.text())
}

// For a sum that may be too large for Rupees.
pub fn rupees_of(paise: i128) -> Text {
  require paise >= 0

  grouped("{paise / 100}.{Int(paise % 100).zero_pad(2)}")
}

// Groups the digits in thousands, lakhs and crores, as in ₹12,34,567.89.
fn grouped(take digits: Text) -> Text {
  var comma_at = digits.size - "000.00".size
  while comma_at > 0 {
    digits.insert(comma_at, ",")
    comma_at -= 2
  }

  "₹{digits}"
}

test "an amount is written the same from its paise" (amount: inputs.Price) {
  expect rupees_of(amount.units) == rupees(amount)
}
