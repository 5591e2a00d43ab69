# Notes

## Rules that must always hold
1. The placements' shares add up to exactly what the advertiser paid, so faults are valued at the
   discounted price, and so are replacements.
2. Compensation for a placement never exceeds its share of the package price, however many faults
   it has, and whatever the minimum.
3. A replacement reaches the district that was missed.
4. A replacement never runs after the advertised event or the campaign's end, or on a day that's
   already gone to press.
5. What was already given, plus new replacement value and credit, equals the shortfall plus what's
   overpaid, in whole paise, in all and in each district, even one that's above its shares. An
   overpaid district gets nothing new.
6. A replacement only uses space that's really open, and no slot is given twice. It never has the id
   of an earlier make-good.
7. No slot that's in time and isn't taken is left unused if its district's new credit would pay for
   an acceptable ad there, worth at least a paisa, at the slot's width or at the smallest width.
8. A narrowed ad keeps every rule that a replacement has, apart from filling its slot's width.
9. A campaign is refused exactly for the reasons that are listed below.
10. A campaign that's settled again with its `carry_forward`, and nothing else changed, is accepted,
    and gets no new replacement or credit. Any order with another id refuses that `carry_forward`.
11. An ad that loses 0% is owed nothing, whatever the minimum.
12. A shortfall is what the placement's faults cost plus its top-up, in whole paise, and no top-up is
    negative. A placement that loses more than 0% is owed at least the minimum, or its whole share if
    that's less.
13. With no minimum, or a minimum of 0, nothing is topped up.
14. A settlement never gives anything that takes a district above its shortfall, counting each earlier
    make-good at its value less only what its faults cost.

## Other rules
- The paise that are left over when the price is split go to the shares that lost most by rounding,
  and on a tie to the one that's listed first.
- What an ad's faults cost is rounded to the nearest paisa, and half a paisa goes to the advertiser.
  An ad that loses more than 0% is topped up even if that rounds to nothing.
- The minimum is that of each run, so it also applies to faults that were settled before it was set.
- A replacement's value is rounded down, so replacing a missed ad by its like can leave 1 paisa of
  credit. Space that's worth less than a paisa isn't offered.
- A fault that reaches no row of the table is listed, and costs nothing.
- A larger ad, or one on a page of higher weight, is no fault. Another page of the same weight is a
  wrong page, of degree 0.
- An ad that's booked for after the event is judged by the fault table, even if the event was brought
  forward.
- A placement that's booked for after `as_of` is owed nothing, unless it's already reported as
  missed, or as printed early with a fault.
- A slot carries at most one replacement, whose height is cut by millimetres.
- Of two slots that are equally near in worth, the earlier is tried first, and then the lower id.
- The credit note leaves out a district that's due no credit.
- A campaign is refused if it has no placements, a negative minimum, an unknown field, edition or
  page, an edition whose district is blank, a placement that's due but unreported or is booked after
  the campaign ends, an event that's earlier than every placement, or a report that's for no placement
  or make-good, or is dated after `as_of` or more than 30 days before its booked date.
- It's also refused for a make-good, or its report, that would be refused in a booking, a make-good
  that's dated after the event, credit that's negative or is for a district that no edition has, or
  as decisions 20 and 21 say. A make-good doesn't count as a placement in the refusals for having none,
  or for an event before all of them.
- A make-good is refused under decision 20 for its value, even if it was missed. If several districts
  with no placement have been given something, the refusal names one of them. A district whose
  placements have a share of 0 does have a placement, so it's only overpaid.
- Names have to match exactly. Two ids among the placements, make-goods and slots, two districts'
  names, or two pages that the order weighs, are refused if they differ only in case, the kind or
  number of their spaces, invisible characters, or how a letter is encoded. That includes the common
  ways of building a Hindi vowel from its parts, as in अ + ा for आ.
- The only id that may be repeated is a make-good's, by one slot with exactly its id, edition, date
  and page. That slot is taken, whatever its size, and even if the make-good was missed.
- A make-good is valued afresh from the figures of each run, so a corrected circulation changes what
  it counts for. It may be smaller than the smallest replacement.
- A district is listed among the balances if its shortfall, or what it's been given, is above zero.
  They're in the order of the booking.
- A credit of 0 in `given` counts as listing something, so the statement gains its three parts. An
  `order` alone doesn't.
- A `given` that's for another order is refused for that ahead of any other `Problem`. An `order` of
  null is refused, and isn't taken as left out.

### Decided by the owner
1. There's no rate card. The package price is split by area × copies × page weight, and the order
   gives the weight of each page.
2. Several faults add up, to at most 100%.
3. An ad that slipped past the event is wholly lost, whatever the fault table says.
4. An ad that ran up to 30 days early isn't at fault, but the settlement and the statement say how early
   it was. A report that's earlier still is refused.
5. Make-goods are owed to a district, whose shortfalls are pooled, and not to each placement.
6. An edition serves one district. A district may have several editions, and any of them may carry
   its make-goods.
7. A make-good may run on the day of the event, or on the campaign's last day.
8. A make-good may share an issue with another ad of the same campaign. A bureau that doesn't want
   that leaves the slot out of the open space.
9. An order is settled again with what it's been `given`. A make-good is valued as a replacement is,
   is judged as a booking is, and counts towards its district for its value less what it lost. Only
   the rest of a district's shortfall is replaced or credited. An excess is overpaid, and is never set
   against another district.
10. Slots are tried one at a time, and not chosen to leave the least credit. So more open space can
    mean more credit.
11. A replacement may be narrower than its slot, at the width of the smallest replacement and no
    other, once every slot has been tried at its full width.
12. A slot with the id of a placement is refused. Space that's repeated under another id is used,
    since it can't be told from real space.
13. Districts and pages go by their names, with no fixed list. "Patna" and "पटना" are two districts,
    and the Hamirpurs of two states are one unless they're named apart. An order that weighs both
    "front" and "Front" is refused.
14. An event that's earlier than every placement's booked date is refused. A fault table with no row
    for a kind of fault isn't, and makes that kind free.
15. Size is judged by area alone, so a 16 x 25 cm ad that's printed 8 x 50 cm isn't at fault.
16. A slip in the year of any other date, such as a booking's or a slot's, isn't caught.
17. Editions' names are taken as they're typed, so "Gaya" and "gaya" are two editions.
18. An order may promise a minimum for each spoiled placement. It's topped up once, however many faults
    it has, and before its district's shortfalls are pooled. A make-good is never topped up, and loses
    just what its faults cost.
19. A district that's been given more than its shares is settled like any overpaid one. Nor is a
    make-good refused for being valued above those shares.
20. Credit or a make-good, valued at a paisa or more, is refused in a district with no placement, and
    the refusal names the district. A campaign is also refused if one make-good's value, or the total
    shortfall plus all that's overpaid, is above the largest package price.
21. `carry_forward` always has the order's id. A `given` whose `order` isn't exactly this order's id is
    refused, naming both. One with no `order` is accepted.
22. A top-up stops at the placement's share, even if the minimum is more.
23. An ad that runs after the campaign's end is judged by the fault table, unless it slipped past the
    event.
24. The rest of a taken slot isn't used.
25. Not every look-alike spelling of a district is caught.
