#!/usr/bin/env python3
# Runs the built program on a campaign far larger than a real one, and checks the rules on what it
# prints. An argument sets the number of placements and of slots.
import json
import os
import random
import re
import subprocess
import sys
from collections import Counter
from decimal import Decimal

count = int(sys.argv[1]) if len(sys.argv) > 1 else 50_000
rng = random.Random(1)
pages = {"front": 200, "page 3": 125, "inside": 100}
circulation = {
    f"संस्करण {n}": {"district": f"ज़िला {n // 3}", "copies": rng.randint(5_000, 400_000)}
    for n in range(600)
}
editions = list(circulation)


def ad(first_day, last_day):
    return {
        "date": f"2027-10-{rng.randint(first_day, last_day):02}",
        "page": rng.choice(list(pages)),
        "width_cm": rng.choice([8, 16, 32.9]),
        "height_cm": rng.randint(5, 52),
    }


def placements(prefix, first_day, last_day):
    return [
        {"id": f"{prefix}{n}", "edition": rng.choice(editions), **ad(first_day, last_day)}
        for n in range(count)
    ]


booked, slots = placements("P", 1, 15), placements("S", 14, 31)

# Half of the districts have only the page's full width open, so that some ads have to be narrowed.
wide_only = set(editions[:300])
for slot in slots:
    if slot["edition"] in wide_only:
        slot["width_cm"] = 32.9

campaign = {
    "as_of": "2027-10-15",
    "order": {
        "id": "RO-1",
        "advertiser": "गंगा ज्वेलर्स",
        "package_price": 9_876_543_210,
        "page_weights": pages,
        "campaign_ends": "2027-10-31",
        "event": "2027-10-27",
        "smallest_replacement": {"width_cm": 8, "height_cm": 10},
        "placements": booked,
    },
    "ran": {
        item["id"]: {"outcome": "printed", **ad(1, 15)} if n % 9 else {"outcome": "missed"}
        for n, item in enumerate(booked)
    },
    "fault_table": [
        {"fault": fault, "at_least": degree, "percent": 10 + 3 * degree}
        for fault in ["late", "small", "wrong_page"]
        for degree in [1, 5, 10]
    ],
    "circulation": circulation,
    "open_space": slots,
}


def run(*options):
    command = [os.environ["PROGRAM"], *options]
    given = json.dumps(campaign).encode()
    return subprocess.run(command, input=given, stdout=subprocess.PIPE, check=True).stdout


settlement = json.loads(run("--json"), parse_float=Decimal)
assert sum(item["share"] for item in settlement["assessments"]) == 9_876_543_210

owed = Counter()
for item in settlement["assessments"]:
    assert 0 <= item["shortfall"] <= item["share"], item
    owed[circulation[item["edition"]]["district"]] += item["shortfall"]

unused = {slot["id"]: slot for slot in slots}
narrowed = 0
for item in settlement["replacements"]:
    placement = item["placement"]
    assert "2027-10-15" < placement["date"] <= "2027-10-27", item
    slot = unused.pop(placement["id"])
    assert 10 <= placement["height_cm"] <= slot["height_cm"], item
    if float(placement["width_cm"]) != slot["width_cm"]:
        assert placement["width_cm"] == 8, item
        narrowed += 1
    owed[circulation[placement["edition"]]["district"]] -= item["value"]

assert len(unused) < count, "nothing was replaced"
assert narrowed > 0, "nothing was narrowed"
credit = {district: amount for district, amount in owed.items() if amount != 0}
assert credit == settlement["credit_note"]["by_district"]

statement = run().decode()
assert statement.count("\n") > count + len(settlement["replacements"])

# Every amount in the statement is the settlement's, in the same order.
amounts = [item[key] for item in settlement["assessments"] for key in ["share", "shortfall"]]
amounts += [item["value"] for item in settlement["replacements"]]
amounts += settlement["credit_note"]["by_district"].values()
amounts += [settlement[key] for key in ["package_price", "shortfall", "replacement_value"]]
amounts.append(settlement["credit_note"]["total"])
printed = re.findall(r"₹([\d,.]+)", statement)
assert [Decimal(amount.replace(",", "")) for amount in printed] == amounts
