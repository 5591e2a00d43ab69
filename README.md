# makegood

An advertiser prepays for one package of ads across a daily newspaper's district editions, and some of
the editions print the ad late, small, on the wrong page or not at all. This library works out what the
paper owes for that, picks free replacement ads, and writes a credit note for the rest. A small command
drives it.

It uses these words:

- A **placement** is one ad that was booked, in one issue of one edition. Each edition serves one
  district, and a district may have several.
- A placement's **share** is its part of the package price. Its **shortfall** is how much of that share
  the paper owes back.
- A **slot** is open space in a later issue.
- A **replacement** is a free ad in a slot. Once it's been agreed, later runs call it a **make-good**.
- A **campaign** is the whole input, and a **settlement** is the answer.

## Settling a campaign

From this folder, build the command and run it on the example:

    stet build src/makegood/main.stet -o tmp/makegood
    tmp/makegood examples/diwali-sale.json

It prints this statement:

```
Order RO-4417 for गंगा ज्वेलर्स, as of 2027-10-20

Placements
Id  Edition             Share  Lost   Shortfall  What ran
P1  Patna City   ₹1,88,528.68   20%  ₹37,705.74  1 day late (20%)
P2  Patna Rural    ₹57,456.36   25%  ₹14,364.09  20% small (25%)
P3  Gaya           ₹49,376.56  100%  ₹49,376.56  never ran
P4  Purnia         ₹36,807.98  100%  ₹36,807.98  3 days late (50%), 25% small (25%), wrong page (40%)
P5  Patna City   ₹1,17,830.42    0%       ₹0.00  not due yet

Replacement schedule
Date        Slot  District  Edition     Page              Size       Value
2027-10-22  S1    Patna     Patna City  inside  16.0 x 13.8 cm  ₹52,033.91
2027-10-23  S2    Gaya      Gaya        page 3  16.0 x 25.0 cm  ₹49,376.55

Credit note
District      Credit
Patna         ₹35.92
Gaya           ₹0.01
Purnia    ₹36,807.98

Package price      ₹4,50,000.00
Shortfall          ₹1,38,254.37
Replacement value  ₹1,01,410.46
Credit               ₹36,843.91
```

Patna's two faults are replaced by one ad, and Gaya's missed ad by another. Purnia's only slot is
after the event, so its whole shortfall is credited.

`tmp/makegood --json examples/diwali-sale.json` prints the same settlement as JSON. With no file, the
command reads standard input. It exits with 1 if the campaign is refused, 2 for a wrong option or a file
that can't be read, and 3 if the output can't be written.

## The input

A campaign is one JSON object, so start from a copy of
[examples/diwali-sale.json](examples/diwali-sale.json). Money is in rupees with up to two decimal places,
and lengths are in centimetres with up to one. A placement, a slot and a make-good each have an `id`, an
`edition`, a `date`, a `page`, a `width_cm` and a `height_cm`.

| Field | What it holds |
|-|-|
| `as_of` | This is the date of the last issue that has gone to press. |
| `order` | It has the order's `id`, the `advertiser`, the `package_price` and the booked `placements`. Its `page_weights` give the relative worth of each page. `campaign_ends` and `event` are the last days of the campaign and of what the ad announces, and if it announces no event, give 9999-12-31. `smallest_replacement` is the least size that the advertiser accepts. |
| `ran` | For each placement or make-good that was due by `as_of`, it says how the ad was `printed`, or that it was `missed`. |
| `fault_table` | Each row says what `percent` of a share is lost by a fault of `at_least` some degree. That's days for `late`, percent of the area lost for `small`, and percent of the page's weight lost for `wrong_page`. |
| `circulation` | It gives each edition's `district` and `copies`. |
| `open_space` | It lists the slots. One with exactly a make-good's id, edition, date and page is taken, and is passed over. |
| `given` | It has what earlier settlements gave: the `make_goods`, and the `credit` by district. It needs both, though either may be empty. It may also name its `order`. |

Only `given`, the `order` in `given` and the order's `minimum_compensation` may be left out. Each is
explained below. A campaign that's incomplete or contradicts itself is refused, with a message that says
what to mend. [NOTES.md](NOTES.md) lists every reason.

### Limits, and slips that aren't caught

A length may be up to 200 cm, an edition's copies up to 100 million, and a page weight up to 10,000.
The price may be up to 92233720368547758.07 rupees. So may each make-good's value, and the total
shortfall plus all that's overpaid, which is what districts have been given above their shortfalls.

To catch a slip in the year, a campaign is refused if its event is earlier than every placement's
booked date, or if a report is dated more than 30 days before its booked date. Smaller slips aren't
caught, and nor are most slips in the year of another date.

Running early costs nothing, but may be a slip in the report's date, so check any row whose "What ran"
begins with it, as in "24 days early, no fault". In the settlement and its JSON, each placement and
earlier make-good has `days_early`, the days by which it was printed before its date, or 0.

Spell each district one way. Two spellings that differ only in case, the kind or number of their spaces,
or how a letter is encoded are usually refused, but **not every look-alike spelling is caught.** बाँका and
बॉंका pass as two districts, and so do "East Champaran" and "EastChamparan". A slot under one spelling
isn't used for a shortfall under the other, which is credited instead, with no warning.

Space that repeats a booking, a make-good or a slot under another id can't be told from real space, so
it's used.

## How it settles

1. The package price is split into shares by area × copies × page weight. There's no list of rates.
2. Each fault costs the highest percentage among the table's rows that it reaches. A placement's
   faults add up, to at most its whole share. An ad that never ran, or that was due by the event and ran
   after it, loses its whole share. If the order promises a minimum, the shortfall is then topped up.
3. The shortfalls are pooled by district, and any of a district's editions may carry its replacements.
   Slots and earlier make-goods are valued at the package's rate, rounded down to the paisa.
4. A make-good is judged as in step 2, with no top-up, and counts for its value less what its faults
   cost. That and the district's earlier credit come off its shortfall. Any excess is overpaid, and is
   only reported.
5. A district's slots are tried in turn, starting with the nearest in worth to what it's still owed. One
   that costs more than is left is cut down in height, or passed over if the ad would be too small.
6. The slots that are still unused are tried again in the same order, at the width of the smallest
   replacement. No other width is tried, since pages are made up in columns.
7. What's left is credited. The schedule lists the replacements by date, and the credit note lists only
   the districts that are due something.

Slots are tried one at a time, so another choice of them may leave much less credit, and more open space
can mean more credit.

## A minimum for each spoiled ad

A light fault may be worth too little to buy a replacement. If the order promises a minimum for each
spoiled ad, put it in `order`. It can't be negative, and is 0 if it's left out. With
`"minimum_compensation": 20000`, P2's row in the example becomes:

```
P2  Patna Rural    ₹57,456.36   25%  ₹20,000.00  20% small (25%), topped up by ₹5,635.91
```

- An ad that loses more than 0% is topped up to the minimum, once, however many faults it has. One
  that loses 0% is owed nothing.
- **A top-up stops at the ad's share,** so a spoiled ad whose share is below the minimum gets its share.
- A top-up is replaced or credited with the rest of the shortfall, so don't credit it by hand. If you
  already have, list that credit in `given`.
- The minimum is for booked placements only. A make-good loses just what its faults cost.

In the settlement and its JSON, each placement has `top_up`, the rupees that were added, or 0.

## Settling again

An order can be settled again as reports come in, but a settlement only knows what it's told of an
earlier one. So once one is accepted, copy the `carry_forward` in its JSON into the campaign as `given`,
or the same fault is paid for twice. If only part of it was agreed, take the rest out of `given`. Then
move `as_of` on, and report each make-good that's due in `ran`, under its id.

`carry_forward` has the earlier make-goods and then the new ones, and each district's old and new credit
summed, without zeros. It has the order's id as `order`, and a campaign with any other id is refused. A
`given` with no `order`, such as an older one, is still accepted, but **it can't be checked,** so make
sure that it's this order's.

[examples/diwali-sale-again.json](examples/diwali-sale-again.json) settles the example again three days
later, when S1 has run and S2 was missed. These are the parts of it that change:

```json
"as_of": "2027-10-23",
"ran": {
  …
  "S1": { "outcome": "printed", "date": "2027-10-22", "page": "inside", "width_cm": 16, "height_cm": 13.8 },
  "S2": { "outcome": "missed" }
},
"given": {
  "order": "RO-4417",
  "make_goods": [
    { "id": "S1", "edition": "Patna City", "date": "2027-10-22", "page": "inside", "width_cm": 16, "height_cm": 13.8 },
    { "id": "S2", "edition": "Gaya", "date": "2027-10-23", "page": "page 3", "width_cm": 16, "height_cm": 25 }
  ],
  "credit": { "Patna": 35.92, "Gaya": 0.01, "Purnia": 36807.98 }
}
```

`tmp/makegood examples/diwali-sale-again.json` prints the same placements, and then this. The schedule
and the credit note hold only what's new.

```
Earlier make-goods
Id  Edition     Date             Value  Lost  Counts for  What ran
S1  Patna City  2027-10-22  ₹52,033.91    0%  ₹52,033.91  no fault
S2  Gaya        2027-10-23  ₹49,376.55  100%       ₹0.00  never ran

Districts
District   Shortfall       Given  Still owed  Overpaid
Patna     ₹52,069.83  ₹52,069.83       ₹0.00     ₹0.00
Gaya      ₹49,376.56       ₹0.01  ₹49,376.55     ₹0.00
Purnia    ₹36,807.98  ₹36,807.98       ₹0.00     ₹0.00

Replacement schedule
Date        Slot  District  Edition  Page              Size       Value
2027-10-24  S3    Gaya      Gaya     inside  32.9 x 15.1 cm  ₹49,059.56

Credit note
District   Credit
Gaya      ₹316.99

Package price      ₹4,50,000.00
Shortfall          ₹1,38,254.37
Already given        ₹88,877.82
Replacement value    ₹49,059.56
Credit                  ₹316.99
Overpaid                  ₹0.00
```

The settlement and its JSON have these facts even if nothing was given, as `make_goods`, `districts`,
`already_given`, `overpaid` (by district) and `overpaid_total`.

A correction can leave a district with more than its placements' shares, as when a make-good that was
credited as missed turns out to have run. It's settled like any overpaid district: all that it's had
above its shortfall is overpaid, it gets nothing new, and other districts are settled as usual. Leave
an ad that has run in `given`, or its district is paid twice.

## The library

`makegood.settle` takes a `Campaign` and returns a `Settlement`, or fails with a `Problem`, whose
`message()` says what's wrong. It uses no files and no clock. [makegood.stet](makegood.stet) has
every public name. In your own Stet project, run `stet add DIR news/makegood`, where DIR is this
folder, and then write:

```stet
import json
import news/makegood { Campaign, Rupees }

pub fn credit_due(campaign_json: Str) -> Rupees {
  makegood.settle(json.decode_strict<Campaign>(campaign_json)).credit_note.total
}
```

## What's proved

The three rules in the brief, [SPEC.md](SPEC.md), are proved for every campaign that `settle` accepts.

1. **No placement is owed more than its share** of the package price, however many faults it has and
   whatever the minimum. The shares add up to that price.
2. **Each replacement reaches a district that has a shortfall, and never runs after the event.** It also
   runs after `as_of`, and by the campaign's last day.
3. **Replacement value plus credit equals the shortfall, to the paisa,** in all and in each district. In a
   later settlement, what was already given is added to the one side, and what's overpaid to the other.

These are proved too. The claims on `settle` in [makegood.stet](makegood.stet) have the details.

- **Refusals.** A campaign is refused exactly for the reasons in NOTES.md, and none makes `settle` crash
  or hang, unless memory runs out. A refusal for another order's `given` has both ids, and one for giving
  to a district with no placement names such a district.
- **Shortfalls.** Each share is within a paisa of its exact proportion. Each placement's faults, days
  early, top-up and shortfall follow from what ran, by step 2 and the rules of the minimum. Nothing is
  owed for an ad that ran by its day, at least as wide and as tall as booked, on its own page or one of
  higher weight. Printing an ad later, smaller or on a page of lower weight never lowers the percentage
  that it loses, whatever the fault table says.
- **What's been given.** Each make-good, each district's balance and `carry_forward` are as described
  above. Nothing new takes a district above its shortfall. A campaign that's settled again with its
  `carry_forward`, and nothing else changed, is accepted and gets nothing new. Any order with another id
  refuses that `carry_forward`.
- **Replacements.** Each lies within a slot that isn't taken, is at least the smallest size, and is valued
  as step 3 says. No slot is given twice. One that's in time and isn't taken is only left unused if its
  district's new credit wouldn't pay for an acceptable ad there, at the slot's width or the smallest. An
  ad is only cut short if that credit wouldn't pay for another millimetre, and only narrowed if its value
  and that credit wouldn't pay for an acceptable ad at the full width.

The proofs have these limits:

- They begin at a `Campaign` and end at a `Settlement`, so they say nothing of the command, the JSON
  or the statement.
- They take Stet's libraries on trust. That includes counting the days between two dates.
- They don't say which names are blank, or are one name typed in two ways. That's only tested.
- They take the bureaus' figures as true. Two slots with different ids count as different space, and
  editions are in one district only if they give it the same name. `given` is taken as true too, so
  whatever is left out of it is paid for again, and one with no `order` may be another order's.

The rules that the proofs go by are written out in src/acceptance.stet, src/entitlement.stet and the
`spec fn`s beside the code. [proved.stet](proved.stet) has the proofs that compare two settlements.

## What's only tested

- Tests check which shares get the spare paise, and the order in which slots are tried and narrowed. They
  compare whole settlements with a plain model (src/model.tests), on generated campaigns.
- They check which problem any other refusal names, by spoiling generated campaigns in each way, and they
  check the words of every refusal.
- They check which names count as one (src/names.stet), by typing generated names in two ways.
- They check how JSON is read. A missing or unknown field is refused, and a number's range is checked at
  run time, as it's read. That's how a negative minimum or credit is refused. Code that puts such a number
  in a `Campaign` itself panics there, and gets no `Problem`.
- They read the statement back on generated campaigns, compare every row and total with the settlement,
  and add up its columns. No name can add a line to it.
- They check the JSON that's printed, and the command's exit codes.
- A script settles 50,000 placements with as many slots. That takes about 0.3 s and 70 MB, or up to 90 MB
  with `--json`, the first time or a later one.

To run the proofs and the tests, use `stet prove --thorough` and then `stet test --thorough --scripts`.
