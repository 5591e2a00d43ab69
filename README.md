# makegood

An advertiser prepays one package across a daily's district editions, and some of them print the ad
late, small, on the wrong page or not at all. This library values each shortfall at the package's
discounted price, picks free replacement ads from the open space, and writes a credit note for the
rest. It can settle an order again as reports come in, without paying twice. A small command drives it.

## The command

    stet build src/makegood/main.stet -o tmp/makegood
    tmp/makegood examples/diwali-sale.json
    tmp/makegood --json < examples/diwali-sale.json

The first run prints this, and the second prints the same settlement as JSON.

```
Order RO-4417 for गंगा ज्वेलर्स, as of 2027-10-20

Placements
Id  Edition             Share  Lost   Shortfall  What ran
P1  Patna City   ₹1,88,528.68   20%  ₹37,705.74  1 day late (20%)
P2  Patna Rural    ₹57,456.36   25%  ₹14,364.09  20% small (25%)
P3  Gaya           ₹49,376.56  100%  ₹49,376.56  never ran
P4  Purnia         ₹36,807.98  100%  ₹36,807.98  3 days late (50%), 25% small (25%), wrong page (40%)
P5  Patna City   ₹1,17,830.42    0%       ₹0.00  not due yet

Replacement schedule
Date        Slot  District  Edition     Page              Size       Value
2027-10-22  S1    Patna     Patna City  inside  16.0 x 13.8 cm  ₹52,033.91
2027-10-23  S2    Gaya      Gaya        page 3  16.0 x 25.0 cm  ₹49,376.55

Credit note
District      Credit
Patna         ₹35.92
Gaya           ₹0.01
Purnia    ₹36,807.98

Package price      ₹4,50,000.00
Shortfall          ₹1,38,254.37
Replacement value  ₹1,01,410.46
Credit               ₹36,843.91
```

It exits with 1 if the campaign is refused, 2 for a wrong option or a file that can't be read, and 3
if the output can't be written.

## A minimum for each spoiled ad

A light fault may be worth too little to buy a replacement. If the order promises a minimum for each
spoiled ad, put it in `order`. With `"minimum_compensation": 20000`, P2's row above becomes:

```
P2  Patna Rural    ₹57,456.36   25%  ₹20,000.00  20% small (25%), topped up by ₹5,635.91
```

- An ad that loses more than 0% is topped up to the minimum, once, however many faults it has. One
  that loses 0% is owed nothing.
- **A top-up stops at the ad's share,** so a spoiled ad whose share is below the minimum gets its share.
- A top-up is replaced or credited with the rest of the shortfall, so don't credit it by hand. If you
  already have, list that credit in `given`.
- The minimum is for booked placements only. A make-good loses just what its faults cost.

In the settlement and its JSON, each placement has `top_up`, the rupees that were added, or 0.

## Settling again

A settlement only knows what it's told of an earlier one. So once one is accepted, copy the
`carry_forward` in its JSON into the campaign as `given`, or the same fault is paid for twice. If only
part of it was agreed, take the rest out of `given`. Then move `as_of` on, and report each make-good
that's due in `ran`, under its id.

`carry_forward` has the order's id as `order`, and a campaign with any other id is refused. A `given`
with no `order`, such as an older one, is still accepted, but **it can't be checked,** so make sure that
it's this order's.

[examples/diwali-sale-again.json](examples/diwali-sale-again.json) settles the example again three days
later, when S1 has run and S2 was missed:

```json
"as_of": "2027-10-23",
"ran": {
  …
  "S1": { "outcome": "printed", "date": "2027-10-22", "page": "inside", "width_cm": 16, "height_cm": 13.8 },
  "S2": { "outcome": "missed" }
},
"given": {
  "order": "RO-4417",
  "make_goods": [
    { "id": "S1", "edition": "Patna City", "date": "2027-10-22", "page": "inside", "width_cm": 16, "height_cm": 13.8 },
    { "id": "S2", "edition": "Gaya", "date": "2027-10-23", "page": "page 3", "width_cm": 16, "height_cm": 25 }
  ],
  "credit": { "Patna": 35.92, "Gaya": 0.01, "Purnia": 36807.98 }
}
```

`tmp/makegood examples/diwali-sale-again.json` prints the same placements, and then this. The schedule
and the credit note hold only what's new.

```
Earlier make-goods
Id  Edition     Date             Value  Lost  Counts for  What ran
S1  Patna City  2027-10-22  ₹52,033.91    0%  ₹52,033.91  no fault
S2  Gaya        2027-10-23  ₹49,376.55  100%       ₹0.00  never ran

Districts
District   Shortfall       Given  Still owed  Overpaid
Patna     ₹52,069.83  ₹52,069.83       ₹0.00     ₹0.00
Gaya      ₹49,376.56       ₹0.01  ₹49,376.55     ₹0.00
Purnia    ₹36,807.98  ₹36,807.98       ₹0.00     ₹0.00

Replacement schedule
Date        Slot  District  Edition  Page              Size       Value
2027-10-24  S3    Gaya      Gaya     inside  32.9 x 15.1 cm  ₹49,059.56

Credit note
District   Credit
Gaya      ₹316.99

Package price      ₹4,50,000.00
Shortfall          ₹1,38,254.37
Already given        ₹88,877.82
Replacement value    ₹49,059.56
Credit                  ₹316.99
Overpaid                  ₹0.00
```

The settlement and its JSON have these facts even if nothing was given, as `make_goods`, `districts`,
`already_given`, `overpaid` (by district) and `overpaid_total`.

A correction can leave a district with more than its placements' shares, as when a make-good that was
credited as missed turns out to have run. It's settled like any overpaid district: all that it's had
above its shortfall is overpaid, it gets nothing new, and other districts are settled as usual. Leave
an ad that has run in `given`, or its district is paid twice.

Credit or a make-good that's valued at a paisa or more is refused in a district with no placement.

## The library

`makegood.settle` takes a `Campaign` and returns a `Settlement`, or fails with a `Problem`, whose
`message()` says what's wrong. It uses no files and no clock. [makegood.stet](makegood.stet) has
every public name. In your own Stet project, run `stet add DIR news/makegood`, where DIR is this
folder, and then write:

```stet
import json
import news/makegood { Campaign, Rupees }

pub fn credit_due(campaign_json: Str) -> Rupees {
  makegood.settle(json.decode_strict<Campaign>(campaign_json)).credit_note.total
}
```

## The input

[examples/diwali-sale-again.json](examples/diwali-sale-again.json) shows every field but the order's
`minimum_compensation`. Only that, `given` and the `order` in `given` may be left out. Money is in
rupees with up to two decimal places, and lengths are in centimetres with up to one.

| Field | What it holds |
|-|-|
| `as_of` | The date of the last issue that has gone to press. |
| `order` | The `package_price`, the booked `placements`, the relative worth of each page (spelled one way), the last days of the campaign and of the advertised `event`, and the `smallest_replacement` that the advertiser accepts. If the ad announces no event, give 9999-12-31. The `minimum_compensation` for each spoiled placement can't be negative, and is 0 if it's left out. |
| `ran` | For each placement or make-good that was due by `as_of`, either how it was `printed` or that it was `missed`. |
| `fault_table` | Rows that say what `percent` of a share is lost by a fault of `at_least` some degree: days for `late`, percent of the area lost for `small`, and percent of the page's weight lost for `wrong_page`. |
| `circulation` | Each edition's district and copies. |
| `open_space` | The slots that are free for replacements. No slot may have the id of a placement. One with exactly a make-good's id, edition, date and page is taken, and is passed over. |
| `given` | What earlier settlements gave: the agreed `make_goods`, each with a placement's fields, and the `credit` by district. It needs both, though either may be empty. Its `order`, if it has one, has to be exactly the order's id. |

A length may be up to 200 cm, an edition's copies up to 100 million, and a page weight up to 10,000.
The price may be up to 92233720368547758.07 rupees. So may each make-good's value, and the total
shortfall plus all that's overpaid.

To catch a slip in the year, a campaign is refused if its event is earlier than every placement's
booked date, or if a report is dated more than 30 days before its booked date. Smaller slips aren't
caught, and nor are most slips in the year of another date.

Running early costs nothing, but may be a slip in the report's date, so check any row whose "What ran"
begins with it, as in "24 days early, no fault". In the settlement and its JSON, each placement and
earlier make-good has `days_early`, the days by which it was printed before its date, or 0.

Spell each district one way. Two spellings that differ only in case, the kind or number of their spaces,
or how a letter is encoded are usually refused, but **not every look-alike spelling is caught.** बाँका and
बॉंका pass as two districts, and so do "East Champaran" and "EastChamparan". A slot under one spelling
isn't used for a shortfall under the other, which is credited instead, with no warning.

Space that repeats a booking, a make-good or a slot under another id can't be told from real space, so it's used.

## How it settles

1. The package price is split among the placements by area × copies × page weight.
2. Each fault costs the highest percentage among the table's rows that it reaches. A placement's
   faults add up, to at most its whole share. An ad that never ran, or that slipped past the event,
   loses its whole share. An ad that loses more than 0% is then topped up to the order's minimum, or
   to its share if that's less.
3. The shortfalls are pooled by district. Open slots and earlier make-goods are valued at the package's
   rate.
4. A make-good is judged as in step 2, with no top-up, and counts for its value less what its faults
   cost. That and the district's earlier credit come off its shortfall. Any excess is overpaid, and is
   only reported.
5. A district's slots are tried in turn, starting with the nearest in worth to what it's still owed. One
   that costs more than is left is cut down in height, or passed over if the ad would be too small.
6. The slots that are still unused are tried again in the same order, at the width of the smallest
   replacement. No other width is tried, since pages are made up in columns.
7. What's left is credited.

## What's proved

These are about `settle`, for every `Campaign`.

- It refuses a campaign exactly when [NOTES.md](NOTES.md) says, and settles every other one. An unknown
  field or a negative amount never reaches it: see "Reading JSON" below.
- It never crashes or hangs, unless memory runs out.
- The settlement carries the order's own id, advertiser and price, and the campaign's `as_of`.

**Shares and shortfalls**

- Each booked placement is assessed once, in its own edition and district.
- The shares add up to the package price, and each is within a paisa of its exact proportion.
- Each placement's status, days early, faults and their degrees are those of what ran. Its shortfall is
  what step 2 above gives: what its faults cost, to the nearest paisa, plus its top-up.
- An ad that loses 0% is owed nothing, whatever the minimum. Any other is owed at least the minimum, or
  else its whole share. No top-up is negative, or takes a shortfall above the minimum.
- With a minimum of 0, no placement is topped up.
- An ad that never ran, or that was due by the event and ran after it, loses its whole share.
- Nothing is owed for an ad that's still to come and has no report. Nor for one that ran by its day, at
  least as wide and as tall as booked, on its own page or one of higher weight.
- Printing an ad later, smaller or on a page of lower weight never lowers the percentage that it
  loses, whatever the fault table says.
- No placement's shortfall exceeds its share, whatever the minimum, so the total never exceeds the
  package price.

**What's already been given**

Here, what a district has been given is its earlier credit plus what its make-goods count for. A
make-good counts for its value less only what its faults cost, whatever the minimum.

- Each make-good is listed in the input's order, valued as a replacement is and judged as a booking
  is. It never loses more than its value. One that never ran, or that slipped past the event, counts
  for nothing. One that's still to come and has no report counts in full.
- A district is listed exactly if it has a shortfall or has been given more than zero, with those two
  amounts and what's still owed or overpaid.
- What was already given, plus new replacement value and credit, equals the shortfall plus what's
  overpaid, to the paisa, in all and in each district, even one that's above its shares. An overpaid
  district gets nothing new.
- Nothing new takes a district above its shortfall.
- If a campaign that's otherwise in order has given a paisa to a district with no placement, the
  `Problem` names such a district.
- `carry_forward` has the order's id, the earlier make-goods and then the new, and each district's old
  and new credit summed, without zeros.
- A campaign that's settled again with its `carry_forward`, and nothing else changed, is accepted, and
  gets no new replacement or credit. Any order with another id refuses it ([proved.stet](proved.stet)).
- If `given` names another order, the `Problem` has both ids, whatever else is wrong.

**New replacements and credit**

- Each replacement is in an edition of a district that has a shortfall.
- Each runs after `as_of`, and no later than the event or the campaign's last day. They're listed in
  order of date.
- Each lies within an open slot and is at least the smallest size, and no slot is given twice.
- None has the id of a booked placement or of an earlier make-good.
- Each has its slot's full width or the smallest width. It's only narrowed if its value and its
  district's new credit together wouldn't pay for an acceptable ad at the full width.
- Each is valued at the package's rate, rounded down to the paisa.
- No slot that's in time and not taken is left unused if its district's new credit would pay for an
  acceptable ad there. That means one of the slot's width or the smallest, worth at least a paisa.
- A replacement is only shorter than its slot if that credit wouldn't pay for another millimetre.
- The credit note lists only districts that are due something.

**Where the proofs stop**

- They begin at a `Campaign` and end at a `Settlement`, so they say nothing of the command, the JSON
  or the statement.
- They take Stet's libraries on trust. That includes counting the days between two dates.
- They don't say which names are blank, or are one name typed in two ways. That's only tested.
- They take the bureaus' figures as true. Two slots with different ids count as different space, and
  editions are in one district only if they give it the same name. `given` is taken as true too, so
  whatever is left out of it is paid for again, and one with no `order` may be another order's.

The rules that the proofs go by are written out in src/acceptance.stet, src/entitlement.stet and the
`spec fn`s beside the code.

## What's only tested

- Which shares get the spare paise, and the order in which slots are tried and narrowed. Whole
  settlements are compared with a plain model, on generated campaigns that include placements not yet
  due, reports ahead of their day, a minimum, and earlier make-goods and credit, both within the
  shares and above them.
- Which problem any other refusal names, and the words of them all. Generated campaigns are spoiled in
  each way.
- Which names count as one (src/names.stet). Generated names are typed in two ways.
- Reading JSON. A missing or unknown field is refused, and a number's range is checked at run time, as
  it's read. That's how a negative minimum or credit is refused. Code that puts such a number in a
  `Campaign` itself panics there, and gets no `Problem`.
- The statement. On generated campaigns it's read back, every row and total is compared with the
  settlement, and its columns are added up. No name can add a line to it.
- Printing the JSON, and the command's exit codes.
- Size. 50,000 placements and as many slots take about 0.3 s and 70 MB, the first time or a later one.

The choice of slots is greedy, so another choice may leave much less credit.
[NOTES.md](NOTES.md) has what the owner has decided.
