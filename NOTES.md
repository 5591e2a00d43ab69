# Notes

## Open questions about the spec
SPEC.md is a short brief, so these were decided without the owner.

1. **Is a placement's share set by a rate card?** The bureaus supply none. So the package price is
   split by area × copies × page weight, and the order gives the weight of each page.
2. **Do several faults add up, or does only the worst count?** They add up, to at most 100%.
3. **Is an ad that ran after the event merely late?** It's treated as wholly lost, whatever the fault
   table says, since nobody who read it could still go.
4. **Is an ad that ran early at fault?** No. The spec names only late, small and wrong page. But a
   report that's more than 30 days early is refused.
5. **Is a make-good owed for each placement, or for each district?** For each district. Its
   shortfalls are pooled, so that several small faults can earn one ad of a useful size.
6. **Can an edition serve several districts?** No. Each serves one, and a district may have several
   editions, such as city and rural. Any of them may carry that district's make-goods.
7. **May a make-good run on the day of the event, or on the campaign's last day?** Yes, both.
8. **May a make-good share an issue with another ad of the same campaign?** Yes. A bureau that
   doesn't want that leaves the slot out of the open space.
9. **Is an order settled more than once?** Nothing is remembered between runs. A settlement covers
   the whole order so far, so a later one replaces an earlier one, and mustn't be added to it.
   But a make-good that has run can't be reported, so a later settlement pays for its fault again.
   The example as of 25 October credits the ₹1,01,410.46 that S1 and S2 had already made good. Should
   the input list the make-goods that were given?
10. **Should the slots be chosen to leave the least credit?** They're tried one at a time, so more
    open space can mean more credit. Two missed 25 cm ads of ₹50,000 each get two like slots, but
    add a 41 cm slot and they get that one and ₹18,000, if the smallest replacement is 10 cm tall.
11. **May a replacement be narrower than its slot?** Yes, at the width of the smallest replacement
    and no other, once every slot has been tried at its full width.
12. **Can the open space list the same space twice, or space that's booked?** A slot with the id
    of a placement is refused. Space that's repeated under another id is used, since it can't be told
    from real space.
13. **Is there a fixed list of districts and pages?** No, they go by their names. "Patna" and "पटना"
    are two districts, and the Hamirpurs of two states are one unless they're named apart. An order
    that weighs both "front" and "Front" is refused.
14. **Should figures that look like slips be refused?** An event that's earlier than every
    placement's booked date is. A fault table with no row for a kind of fault isn't, and makes it free.
15. **Is an ad of the wrong shape at fault?** No. A 16 x 25 cm ad that's printed 8 x 50 cm has lost no
    area.

## Rules that must always hold
1. The placements' shares add up to exactly what the advertiser paid, so faults are valued at the
   discounted price, and so are replacements.
2. Compensation for a placement never exceeds its share of the package price, however many faults
   it has.
3. A replacement reaches the district that was missed.
4. A replacement never runs after the advertised event or the campaign's end, or on a day that's
   already gone to press.
5. Replacement value plus credit equals the shortfall in whole paise, in each district and in all.
6. A replacement only uses space that's really open, and no slot is given twice.
7. No slot that's in time is left unused if its district's credit would pay for an acceptable ad
   there, worth at least a paisa, at the slot's width or at the smallest width.
8. A narrowed ad keeps every rule that a replacement has, apart from filling its slot's width.

## Other rules
- The paise that are left over when the price is split go to the shares that lost most by rounding,
  and on a tie to the one that's listed first.
- A shortfall is rounded to the nearest paisa, and half a paisa goes to the advertiser.
- A replacement's value is rounded down, so replacing a missed ad by its like can leave 1 paisa of
  credit. Space that's worth less than a paisa isn't offered.
- A fault that reaches no row of the table is listed, and costs nothing.
- Size is judged by area alone. A larger ad, or one on a page of higher weight, is no fault. Another
  page of the same weight is a wrong page, of degree 0.
- An ad that was booked for after the event is judged by the table like any other.
- A placement that's booked for after `as_of` is owed nothing, unless it's already reported as
  missed, or as printed early with a fault.
- A slot carries at most one replacement, whose height is cut by millimetres.
- Of two slots that are equally near in worth, the earlier is tried first, and then the lower id.
- The credit note leaves out a district that's due no credit.
- A campaign is refused if it has no placements, an unknown field, edition or page, an edition
  whose district is blank, a placement that's due but unreported or is booked after the campaign ends,
  an event that's earlier than every placement, or a report that's for no placement or is dated after
  `as_of` or more than 30 days before its booked date.
- Names have to match exactly. Two ids among the placements and slots, two districts' names, or two
  pages that the order weighs, are refused if they differ only in case, the kind or number of their
  spaces, invisible characters, or how a letter is encoded. That includes the common ways of building
  a Hindi vowel from its parts, as in अ + ा for आ.
