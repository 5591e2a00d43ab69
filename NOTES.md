# Notes

## Rules that must always hold
- The placements' shares add up to exactly what the advertiser paid, so faults are valued at the
  discounted price, and so are replacements.
- Compensation for a placement never exceeds its share of the package price, however many faults it
  has, and whatever the minimum.
- A shortfall is what the placement's faults cost plus its top-up, in whole paise, and no top-up is
  negative. A placement that loses 0% is owed nothing. Any other is owed at least the minimum, or its
  whole share if that's less. With no minimum, or one of 0, nothing is topped up.
- Every replacement, narrowed or not, reaches the district that was missed. It runs no later than the
  event or the campaign's last day, and never on a day that's already gone to press.
- A replacement only uses space that's really open, and no slot is given twice. It never has the id of
  a placement or an earlier make-good.
- No slot that's in time and isn't taken is left unused if its district's new credit would pay for an
  acceptable ad there, worth at least a paisa, at the slot's width or at the smallest width.
- What was already given, plus new replacement value and credit, equals the shortfall plus what's
  overpaid, in whole paise, in all and in each district, even one that's above its shares. So an excess
  is never set against another district.
- Nothing new takes a district above its shortfall, counting each earlier make-good at its value less
  only what its faults cost. So an overpaid district gets nothing new.
- A campaign that's settled again with its `carry_forward`, and nothing else changed, is accepted, and
  gets no new replacement or credit.
- A campaign is refused for these reasons, and no others:
  - A field is missing or unknown, or a number is out of its range, as a negative minimum or credit is.
  - `given` has an `order` that isn't exactly this order's id. The refusal names both, and comes ahead of
    any other `Problem`. An `order` of null is refused too, and isn't taken as left out.
  - The order has no placements, or its event is earlier than every one of them. Make-goods don't count
    as placements here.
  - An edition's district is blank, or two districts, or two pages that the order weighs, are one name
    typed in two ways.
  - Two placements, make-goods or slots have one id, however it's typed. The only exception is one slot
    with exactly a make-good's id, edition, date and page.
  - A placement, a make-good or a slot has an unknown edition or page.
  - A placement or a make-good is dated after the campaign ends, or is due but unreported. Or a make-good
    is dated after the event.
  - A report is for no placement or make-good, has an unknown page, or is dated after `as_of` or more
    than 30 days before its ad's date.
  - Credit is listed for a district that no edition has.
  - A district with no placement has been given credit, or a make-good, that's valued at a paisa or more,
    even if the make-good was missed. The refusal names one such district. A placement with a share of 0
    still counts as one.
  - One make-good's value, or the total shortfall plus all that's overpaid, is above the largest price.

## Other rules

### Shares and faults
- The paise that are left over when the price is split go to the shares that lost most by rounding, and
  on a tie to the one that's listed first.
- What an ad's faults cost is rounded to the nearest paisa, and half a paisa goes to the advertiser. An
  ad that loses more than 0% is topped up even if that rounds to nothing.
- A fault that reaches no row of the table is listed, and costs nothing, even if its kind has no row.
- Size is judged by area alone, so a 16 x 25 cm ad that's printed 8 x 50 cm isn't at fault.
- A larger ad, or one on a page of higher weight, is no fault. Another page of the same weight is a
  wrong page, of degree 0.
- An ad that's booked for after the event is judged by the fault table, even if the event was brought
  forward. So is one that runs after the campaign's end, unless it slipped past the event.
- An ad that's dated after `as_of` loses nothing, unless it's already reported as missed, or as printed
  early with a fault.
- Each run goes by its own figures. So a new minimum also applies to faults that were settled before it
  was set, and a corrected circulation changes what a make-good counts for.

### Replacements and make-goods
- Of two slots that are equally near in worth, the earlier is tried first, and then the lower id. Ids
  are compared as text, so S10 comes before S2.
- A slot carries at most one replacement, whose height is cut by millimetres. No part of a taken slot
  is used again, whatever its size, and even if its make-good was missed.
- Space that's worth less than a paisa isn't offered. Replacing a missed ad by its like can leave a
  paisa of credit.
- A replacement may share an issue with another ad of the same campaign. A bureau that doesn't want
  that leaves the slot out of the open space.
- An earlier make-good may be smaller than the smallest replacement.

### Names
- Districts and pages go by their names, with no fixed list, and a name is looked up exactly as it's
  typed. So "Patna" and "पटना" are two districts, the Hamirpurs of two states are one unless they're
  named apart, and "Gaya" and "gaya" are two editions.
- For a refusal, two names are one if they differ only in case, the kind or number of their spaces,
  invisible characters, or how a letter is encoded. That includes the common ways of building a Hindi
  vowel from its parts, as in अ + ा for आ.

### What's listed
- Placements and earlier make-goods are listed in the order of the input.
- A district is listed among the balances if its shortfall, or what it's been given, is above zero.
  They're in the order of the booking.
- The statement only has its parts about what's been given if `given` lists a make-good or a credit,
  even one of 0. An `order` alone doesn't add them.
