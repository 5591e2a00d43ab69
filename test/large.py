#!/usr/bin/env python3
# Runs the built program on a campaign far larger than a real one, and checks the rules on what it
# prints. Then it settles that campaign again. An argument sets the number of placements and of
# slots.
import json
import os
import random
import re
import subprocess
import sys
from collections import Counter
from decimal import Decimal

count = int(sys.argv[1]) if len(sys.argv) > 1 else 50_000
rng = random.Random(1)
pages = {"front": 200, "page 3": 125, "inside": 100}
circulation = {
    f"संस्करण {n}": {"district": f"ज़िला {n // 3}", "copies": rng.randint(5_000, 400_000)}
    for n in range(600)
}
editions = list(circulation)


def ad(first_day, last_day):
    return {
        "date": f"2027-10-{rng.randint(first_day, last_day):02}",
        "page": rng.choice(list(pages)),
        "width_cm": rng.choice([8, 16, 32.9]),
        "height_cm": rng.randint(5, 52),
    }


def placements(prefix, first_day, last_day):
    return [
        {"id": f"{prefix}{n}", "edition": rng.choice(editions), **ad(first_day, last_day)}
        for n in range(count)
    ]


booked, slots = placements("P", 1, 15), placements("S", 14, 31)

# Half of the districts have only the page's full width open, so that some ads have to be narrowed.
wide_only = set(editions[:300])
for slot in slots:
    if slot["edition"] in wide_only:
        slot["width_cm"] = 32.9

campaign = {
    "as_of": "2027-10-15",
    "order": {
        "id": "RO-1",
        "advertiser": "गंगा ज्वेलर्स",
        "package_price": 9_876_543_210,
        "page_weights": pages,
        "campaign_ends": "2027-10-31",
        "event": "2027-10-27",
        "smallest_replacement": {"width_cm": 8, "height_cm": 10},
        "placements": booked,
    },
    "ran": {
        item["id"]: {"outcome": "printed", **ad(1, 15)} if n % 9 else {"outcome": "missed"}
        for n, item in enumerate(booked)
    },
    "fault_table": [
        {"fault": fault, "at_least": degree, "percent": 10 + 3 * degree}
        for fault in ["late", "small", "wrong_page"]
        for degree in [1, 5, 10]
    ],
    "circulation": circulation,
    "open_space": slots,
}


def run(*options):
    command = [os.environ["PROGRAM"], *options]
    given = json.dumps(campaign, default=float).encode()
    return subprocess.run(command, input=given, stdout=subprocess.PIPE, check=True).stdout


def district_of(item):
    return circulation[item["edition"]]["district"]


def settle():
    settlement = json.loads(run("--json"), parse_float=Decimal)
    assert sum(item["share"] for item in settlement["assessments"]) == 9_876_543_210

    owed = Counter()
    for item in settlement["assessments"]:
        assert 0 <= item["shortfall"] <= item["share"], item
        owed[district_of(item)] += item["shortfall"]

    given = campaign.get("given", {"make_goods": [], "credit": {}})
    assert [item["id"] for item in settlement["make_goods"]] == [
        item["id"] for item in given["make_goods"]
    ]
    owed.subtract(given["credit"])
    for item in settlement["make_goods"]:
        owed[district_of(item)] -= item["counts_for"]

    assert settlement["overpaid"] == -owed
    owed = +owed

    unused = {slot["id"]: slot for slot in slots}
    for item in given["make_goods"]:
        del unused[item["id"]]

    for item in settlement["replacements"]:
        placement = item["placement"]
        assert campaign["as_of"] < placement["date"] <= "2027-10-27", item
        slot = unused.pop(placement["id"])
        assert 10 <= placement["height_cm"] <= slot["height_cm"], item
        assert float(placement["width_cm"]) in [slot["width_cm"], 8], item
        owed[district_of(placement)] -= item["value"]

    credit = {district: amount for district, amount in owed.items() if amount != 0}
    assert credit == settlement["credit_note"]["by_district"]
    check_statement(settlement, "given" in campaign)
    return settlement


# A row ends with its top-up, if it has one.
def amounts_in(rows, keys):
    return [item[key] for item in rows for key in keys + (["top_up"] if item.get("top_up") else [])]


# Every amount in the statement is the settlement's, in the same order.
def check_statement(settlement, has_given):
    statement = run().decode()
    assert statement.count("\n") > count + len(settlement["replacements"])

    days = [item["days_early"] for item in settlement["assessments"] + settlement["make_goods"]]
    assert re.findall(r"  (\d+) days? early, ", statement) == [str(n) for n in days if n]

    amounts = amounts_in(settlement["assessments"], ["share", "shortfall"])
    if has_given:
        amounts += amounts_in(settlement["make_goods"], ["value", "counts_for"])
        for item in settlement["districts"].values():
            amounts += [item[key] for key in ["shortfall", "given", "still_owed", "overpaid"]]
    amounts += [item["value"] for item in settlement["replacements"]]
    amounts += settlement["credit_note"]["by_district"].values()
    amounts += [settlement["package_price"], settlement["shortfall"]]
    amounts += [settlement["already_given"]] if has_given else []
    amounts += [settlement["replacement_value"], settlement["credit_note"]["total"]]
    amounts += [settlement["overpaid_total"]] if has_given else []
    printed = re.findall(r"₹([\d,.]+)", statement)
    assert [Decimal(amount.replace(",", "")) for amount in printed] == amounts


first = settle()
widths = {slot["id"]: slot["width_cm"] for slot in slots}
ads = [item["placement"] for item in first["replacements"]]
assert ads, "nothing was replaced"
assert any(float(item["width_cm"]) != widths[item["id"]] for item in ads), "nothing was narrowed"

campaign["given"] = first["carry_forward"]
second = settle()
assert second["already_given"] == first["shortfall"]
assert second["replacements"] == [] and second["credit_note"]["total"] == 0
assert second["carry_forward"] == first["carry_forward"]

# Five days on, some make-goods have gone wrong, and some districts' reports have been corrected.
campaign["as_of"] = "2027-10-20"
for n, item in enumerate(ads):
    if item["date"] <= campaign["as_of"]:
        outcome = {"outcome": "printed", **ad(16, 20)} if n % 3 else {"outcome": "missed"}
        campaign["ran"][item["id"]] = outcome

corrected = set(editions[:30])
for item in booked:
    if item["edition"] in corrected:
        as_booked = {key: item[key] for key in ["date", "page", "width_cm", "height_cm"]}
        campaign["ran"][item["id"]] = {"outcome": "printed", **as_booked}

third = settle()
assert third["replacements"] and third["overpaid"]

# The order gains a minimum, which is more than some ads are worth.
minimum = 9_876_543_210 // count // 4
campaign["order"]["minimum_compensation"] = minimum
fourth = settle()
for before, item in zip(third["assessments"], fourth["assessments"], strict=True):
    least = min(minimum, item["share"]) if item["lost_percent"] else 0
    cost = before["shortfall"]
    assert before["top_up"] == 0, before
    assert item["shortfall"] == cost + item["top_up"] == max(cost, least), item

topped_up = [item["shortfall"] for item in fourth["assessments"] if item["top_up"]]
assert minimum in topped_up, "nothing reached the minimum"
assert min(topped_up) < minimum, "nothing stopped at its share"
assert fourth["make_goods"] == third["make_goods"]
assert not any("top_up" in item for item in fourth["make_goods"])

# The copies of one district's editions are corrected so far down that it's above its shares.
campaign["given"] = fourth["carry_forward"]
credited = max(campaign["given"]["credit"], key=campaign["given"]["credit"].get)
for edition in circulation.values():
    if edition["district"] == credited:
        edition["copies"] = 1

fifth = settle()
shares = sum(item["share"] for item in fifth["assessments"] if item["district"] == credited)
assert fifth["districts"][credited]["given"] > shares
