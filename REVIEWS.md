# Reviews

Each review describes the commit that it names. The bug below has since been fixed, and
[NOTES.md](NOTES.md) has the owner's answers and the one question that's still open.

## 2027-01-07, at 624b6ef

One bug, and it's a small one. No wrong amount, panic in `settle` or slow run was found.

The cases below change the campaign in TICKET.md: ₹1,00,000 for P1 in Gaya and P2 in Ara, each
16 x 25 cm in 80,000 copies, with a minimum of ₹12,000.

### What was tried
- About 90 odd or damaged inputs: repeated keys, nulls, odd numbers and dates, the largest price, a
  byte order mark, UTF-16, a file cut short or doubled, and the program's own output. Also a link, a
  folder and a full disk. Each was read rightly, or refused with the right exit code.
- 1,500 random orders with a minimum, each settled four times through the command with its
  `carry_forward`. Every shortfall and credit agreed with a separate model in exact fractions.
- Corrections after a settlement, control characters in names, districts typed in two ways, and the
  library from another project.
- 50,000 placements and as many slots, all tied: 0.2 s in one district, and 1.4 s in 50,000 districts
  with Hindi names. 200,000 of each, in as many districts, take 5.6 s.

### Bug: a refusal for too much gives no excess if one make-good is the cause

**Input.** P1 is missed, and its share is ₹50,000. A second edition in the district, Gaya Rural, has
80,000 copies, and the first settlement gives its slot S1, worth ₹50,000. S1 runs as agreed. Then
Gaya Rural's copies are corrected to 88,000:

```json
{
  "as_of": "2027-10-23",
  "order": {
    "id": "RO-1", "advertiser": "A", "package_price": 100000, "page_weights": { "inside": 100 },
    "campaign_ends": "2027-10-31", "event": "2027-10-27",
    "smallest_replacement": { "width_cm": 8, "height_cm": 10 },
    "placements": [
      { "id": "P1", "edition": "Gaya", "date": "2027-10-15", "page": "inside", "width_cm": 16, "height_cm": 25 },
      { "id": "P2", "edition": "Ara", "date": "2027-10-15", "page": "inside", "width_cm": 16, "height_cm": 25 }
    ]
  },
  "ran": {
    "P1": { "outcome": "missed" },
    "P2": { "outcome": "printed", "date": "2027-10-15", "page": "inside", "width_cm": 16, "height_cm": 25 },
    "S1": { "outcome": "printed", "date": "2027-10-22", "page": "inside", "width_cm": 16, "height_cm": 25 }
  },
  "fault_table": [],
  "circulation": {
    "Gaya": { "district": "Gaya", "copies": 80000 },
    "Gaya Rural": { "district": "Gaya", "copies": 88000 },
    "Ara": { "district": "Ara", "copies": 80000 }
  },
  "open_space": [],
  "given": {
    "make_goods": [
      { "id": "S1", "edition": "Gaya Rural", "date": "2027-10-22", "page": "inside", "width_cm": 16, "height_cm": 25 }
    ],
    "credit": {}
  }
}
```

**The right answer** is a refusal that names Gaya and an excess of ₹5,000.00, since S1 now counts for
₹55,000 against shares of ₹50,000. Decision 19 in NOTES.md says that when a correction leaves a
district with more than its shares, "the refusal gives the excess", and the ticket asks for that too.
If the same space is listed as two make-goods of 8 x 25 cm, the program does give ₹5,000.00.

**The program** exits with 1 and gives no amount, in the message or in the `Problem`, so the clerk
can't tell how much to take back:

    makegood: S1: it's valued above the shares of all the placements in 'Gaya'

### For the owner to decide

Each of these was seen. They follow the rules as written, but could hurt someone.

1. **How is an excess taken back if it's all in make-goods that have run?** README.md says to lower
   the credit or remove a withdrawn make-good. In the case above there's neither, and a credit of
   -5,000 is refused. Removing S1 and its report gets Gaya a new credit of ₹50,000, so it's paid twice.
2. **Should a make-good that never ran block a settlement?** In the case above, report S1 as missed.
   Gaya has had nothing and is owed ₹50,000, but the whole order gets the same refusal.
3. **Should a spoiled make-good's top-up count against the district's shares?** It doesn't, as in the
   ticket's case 6, and it can recur. P1 is missed, and three make-goods in turn each run a day late
   (10%). They're worth ₹50,000, ₹12,000 and ₹12,000, the last two count for nothing, and ₹12,000 is
   then credited. Even with 10% off each ad, that's ₹78,600 for a share of ₹50,000, and the statement
   shows nothing overpaid. The spec says that compensation never exceeds the share.
4. **Should the minimum be paid in full for an ad whose share is less?** This is the open question in
   NOTES.md. It also affects a clerk who has already credited the minimum by hand. At a price of
   ₹20,000, listing that ₹12,000 in `given`, as README.md says to, gets the order refused for an excess
   of ₹2,000.
5. **Should more look-alike districts be refused?** These pairs pass as two districts: भोजपुर with its
   ो typed as े + ा (ा + े is caught), the same for ौ in औरंगाबाद, बाँका and बॉंका, and "East Champaran"
   with no space or a zero-width one. With P1 missed under one spelling and a matching slot under the
   other, the slot goes unused and ₹50,000 is credited, with no warning.

The gaps that the owner has already decided (NOTES.md, 10 and 12 to 16) are as described there:
- P1 booked in 2026 by a slip, and printed on the right day, is owed ₹25,000 for being late. An event
  in 2028 by a slip lets a replacement run on 30 October, after the real one.
- A slot or a booking that's repeated under another id is handed out as open space.
- An ad that's printed 8 x 50 cm is owed nothing, and so is one of 1 x 1 cm if the fault table is empty.
- With P1 missed and slots of 16 x 21, 16 x 15 and 16 x 10 cm, ₹8,000 is credited, though the last two
  would replace it exactly.

## 2027-01-07, a second review, at d65c387

No new bug was found. The code hasn't changed since the review above, so its bug and questions stand.

### What was tried
- About 50 more inputs: reports that mix `printed` and `missed`, a key repeated as an escape, misspelled
  fields and faults, and amounts as strings, with exponents or in Hindi digits. Each was read rightly
  or refused.
- Ids that are nearly alike, and names with Urdu, joiners, quotes, line separators or 800 characters,
  in the statement, the JSON and refusals.
- The command's options, closed input and output, a slow pipe, and Hindi or invalid file names.
- 1,500 random orders with Hindi names. The statement's replacements, credits and total shortfall
  matched the JSON. Shuffling the slots, reports, editions and fault table changed nothing. Shuffling
  the placements, which decides who gets the spare paise, moved the total credit by at most ₹26.99.
- A second settlement after the event, the minimum, a report or another district's copies had changed.
- A `Campaign` and a `Settlement` written as JSON and read back, from another project.
- 50,000 districts with slots 200 cm tall, 3,000 rows of faults or 50,000 make-goods: each under 2 s.

### For the owner to decide

Each of these was seen, and follows the rules as written. They change the campaign in TICKET.md.

1. **Should a slip in the month clear an ad that ran after the event?** P1 is missed, and its make-good,
   worth ₹50,000, is due on 22 October. It runs on 28 October, after the event, so ₹50,000 is credited.
   Typed as 28 September, it shows "no fault" and nothing is owed, though that's before P1 was even
   due. Decision 4 allows 30 days early, and the statement doesn't say that an ad ran early.
2. **Should the refusal give all that's overpaid?** In the ticket's case 7, P1 turns out to have run as
   booked. The refusal gives an excess of ₹20,000. Once that's taken back, the next run shows another
   ₹50,000 overpaid, so the clerk has to go to the advertiser twice.
3. **Should a tiny correction elsewhere block the order?** P1 is missed and credited ₹50,000. Ara's
   copies are then corrected from 80,000 to 80,001, and the order is refused for ₹0.31 too much in Gaya.
4. **Should bringing the event forward lower what's owed?** P1 is booked for the 27th and runs on the
   28th. With the event on the 27th it's owed ₹50,000, but with the event on the 26th only ₹12,000.
5. **Should an ad that runs after the campaign's end still count?** With no event, it's only late.
   P1, printed on 29 February 2028, is owed just ₹25,000. A make-good of ₹50,000 that slips from
   31 October to 1 November counts for ₹38,000.
6. **Should `given` name its order?** One order's `carry_forward`, pasted into another advertiser's
   order with the same fault, is accepted. That advertiser gets nothing for a shortfall of ₹12,000.
7. **Should the rest of a taken slot be used?** S1 is 8 x 20 cm and has been given as 8 x 12 cm. Before
   it runs, P1 is corrected to 3 days late. All the further ₹13,000 is credited, though S1 has room for
   ₹8,000 more.
