#!/usr/bin/env python3
# Runs the built program on a campaign far larger than a real one, through the five settlements
# that `main` lists, and checks the rules on what each prints. Each change makes a new campaign.
# An argument sets the number of placements and of slots.
import json
import os
import random
import re
import subprocess
import sys
from collections import Counter
from decimal import Decimal

PRICE = 9_876_543_210
EVENT = "2027-10-27"
PAGES = {"front": 200, "page 3": 125, "inside": 100}


def main():
    count = int(sys.argv[1]) if len(sys.argv) > 1 else 50_000
    rng = random.Random(1)

    new_order = draw_campaign(rng, count)
    opening = settle(new_order)
    check_some_ads_are_narrowed(new_order, opening)

    accepted = carried_forward(new_order, opening)
    check_nothing_is_new(opening, settle(accepted))

    reported = five_days_on(rng, accepted)
    without_minimum = settle(reported)
    assert without_minimum["replacements"] and without_minimum["overpaid"]

    # This is more than some ads are worth.
    minimum = PRICE // count // 4
    promised = {**reported, "order": {**reported["order"], "minimum_compensation": minimum}}
    with_minimum = settle(promised)
    check_top_ups(minimum, without_minimum, with_minimum)

    credit = with_minimum["carry_forward"]["credit"]
    most_credited = max(credit, key=credit.get)
    recounted = with_one_copy_each(carried_forward(promised, with_minimum), most_credited)
    check_is_above_its_shares(most_credited, settle(recounted))


# The campaigns.


def draw_ad(rng, first_day, last_day):
    return {
        "date": f"2027-10-{rng.randint(first_day, last_day):02}",
        "page": rng.choice(list(PAGES)),
        "width_cm": rng.choice([8, 16, 32.9]),
        "height_cm": rng.randint(5, 52),
    }


def draw_outcome(rng, was_printed, first_day, last_day):
    if not was_printed:
        return {"outcome": "missed"}
    return {"outcome": "printed", **draw_ad(rng, first_day, last_day)}


def draw_campaign(rng, count):
    circulation = {
        f"संस्करण {n}": {"district": f"ज़िला {n // 3}", "copies": rng.randint(5_000, 400_000)}
        for n in range(600)
    }
    editions = list(circulation)

    def placements(prefix, *days):
        return [
            {"id": f"{prefix}{n}", "edition": rng.choice(editions), **draw_ad(rng, *days)}
            for n in range(count)
        ]

    booked, slots = placements("P", 1, 15), placements("S", 14, 31)

    # Half of the districts have only the page's full width open, so some ads have to be narrowed.
    wide_only = set(editions[:300])
    for slot in slots:
        if slot["edition"] in wide_only:
            slot["width_cm"] = 32.9

    return {
        "as_of": "2027-10-15",
        "order": {
            "id": "RO-1",
            "advertiser": "गंगा ज्वेलर्स",
            "package_price": PRICE,
            "page_weights": PAGES,
            "campaign_ends": "2027-10-31",
            "event": EVENT,
            "smallest_replacement": {"width_cm": 8, "height_cm": 10},
            "placements": booked,
        },
        "ran": {item["id"]: draw_outcome(rng, n % 9 != 0, 1, 15) for n, item in enumerate(booked)},
        "fault_table": [
            {"fault": fault, "at_least": degree, "percent": 10 + 3 * degree}
            for fault in ["late", "small", "wrong_page"]
            for degree in [1, 5, 10]
        ],
        "circulation": circulation,
        "open_space": slots,
    }


def carried_forward(campaign, settlement):
    return {**campaign, "given": settlement["carry_forward"]}


# Some make-goods have gone wrong, and some districts' reports have been corrected.
def five_days_on(rng, campaign):
    as_of, ran = "2027-10-20", dict(campaign["ran"])
    for n, item in enumerate(campaign["given"]["make_goods"]):
        if item["date"] <= as_of:
            ran[item["id"]] = draw_outcome(rng, n % 3 != 0, 16, 20)

    corrected = set(list(campaign["circulation"])[:30])
    for item in campaign["order"]["placements"]:
        if item["edition"] in corrected:
            as_booked = {key: item[key] for key in ["date", "page", "width_cm", "height_cm"]}
            ran[item["id"]] = {"outcome": "printed", **as_booked}

    return {**campaign, "as_of": as_of, "ran": ran}


# The copies of the district's editions are corrected so far down that it's above its shares.
def with_one_copy_each(campaign, district):
    circulation = {
        name: {**edition, "copies": 1} if edition["district"] == district else edition
        for name, edition in campaign["circulation"].items()
    }
    return {**campaign, "circulation": circulation}


# What's checked of every settlement.


def run(campaign, *options):
    command = [os.environ["PROGRAM"], *options]
    given = json.dumps(campaign, default=float).encode()
    return subprocess.run(command, input=given, stdout=subprocess.PIPE, check=True).stdout


def settle(campaign):
    settlement = json.loads(run(campaign, "--json"), parse_float=Decimal)
    check_rules(campaign, settlement)
    check_statement(campaign, settlement)
    return settlement


def check_rules(campaign, settlement):
    def district_of(item):
        return campaign["circulation"][item["edition"]]["district"]

    assert sum(item["share"] for item in settlement["assessments"]) == PRICE

    owed = Counter()
    for item in settlement["assessments"]:
        assert 0 <= item["shortfall"] <= item["share"], item
        owed[district_of(item)] += item["shortfall"]

    given = campaign.get("given", {"make_goods": [], "credit": {}})
    assert [item["id"] for item in settlement["make_goods"]] == [
        item["id"] for item in given["make_goods"]
    ]
    owed.subtract(given["credit"])
    for item in settlement["make_goods"]:
        owed[district_of(item)] -= item["counts_for"]

    assert settlement["overpaid"] == -owed
    owed = +owed

    unused = {slot["id"]: slot for slot in campaign["open_space"]}
    for item in given["make_goods"]:
        del unused[item["id"]]

    for item in settlement["replacements"]:
        placement = item["placement"]
        assert campaign["as_of"] < placement["date"] <= EVENT, item
        slot = unused.pop(placement["id"])
        assert 10 <= placement["height_cm"] <= slot["height_cm"], item
        assert float(placement["width_cm"]) in [slot["width_cm"], 8], item
        owed[district_of(placement)] -= item["value"]

    credit = {district: amount for district, amount in owed.items() if amount != 0}
    assert credit == settlement["credit_note"]["by_district"]


# A row ends with its top-up, if it has one.
def amounts_in(rows, keys):
    return [item[key] for item in rows for key in keys + (["top_up"] if item.get("top_up") else [])]


# Every amount in the statement is the settlement's, in the same order.
def check_statement(campaign, settlement):
    statement = run(campaign).decode()
    rows = len(campaign["order"]["placements"]) + len(settlement["replacements"])
    assert statement.count("\n") > rows

    days = [item["days_early"] for item in settlement["assessments"] + settlement["make_goods"]]
    assert re.findall(r"  (\d+) days? early, ", statement) == [str(n) for n in days if n]

    has_given = "given" in campaign
    amounts = amounts_in(settlement["assessments"], ["share", "shortfall"])
    if has_given:
        amounts += amounts_in(settlement["make_goods"], ["value", "counts_for"])
        for item in settlement["districts"].values():
            amounts += [item[key] for key in ["shortfall", "given", "still_owed", "overpaid"]]
    amounts += [item["value"] for item in settlement["replacements"]]
    amounts += settlement["credit_note"]["by_district"].values()
    amounts += [settlement["package_price"], settlement["shortfall"]]
    amounts += [settlement["already_given"]] if has_given else []
    amounts += [settlement["replacement_value"], settlement["credit_note"]["total"]]
    amounts += [settlement["overpaid_total"]] if has_given else []
    printed = re.findall(r"₹([\d,.]+)", statement)
    assert [Decimal(amount.replace(",", "")) for amount in printed] == amounts


# What's checked of just one.


def check_some_ads_are_narrowed(campaign, settlement):
    widths = {slot["id"]: slot["width_cm"] for slot in campaign["open_space"]}
    ads = [item["placement"] for item in settlement["replacements"]]
    assert ads, "nothing was replaced"
    assert any(float(ad["width_cm"]) != widths[ad["id"]] for ad in ads), "nothing was narrowed"


def check_nothing_is_new(earlier, later):
    assert later["already_given"] == earlier["shortfall"]
    assert later["replacements"] == [] and later["credit_note"]["total"] == 0
    assert later["carry_forward"] == earlier["carry_forward"]


def check_top_ups(minimum, without_minimum, with_minimum):
    pairs = zip(without_minimum["assessments"], with_minimum["assessments"], strict=True)
    for before, item in pairs:
        least = min(minimum, item["share"]) if item["lost_percent"] else 0
        cost = before["shortfall"]
        assert before["top_up"] == 0, before
        assert item["shortfall"] == cost + item["top_up"] == max(cost, least), item

    topped_up = [item["shortfall"] for item in with_minimum["assessments"] if item["top_up"]]
    assert minimum in topped_up, "nothing reached the minimum"
    assert min(topped_up) < minimum, "nothing stopped at its share"
    assert with_minimum["make_goods"] == without_minimum["make_goods"]
    assert not any("top_up" in item for item in with_minimum["make_goods"])


def check_is_above_its_shares(district, settlement):
    rows = [item for item in settlement["assessments"] if item["district"] == district]
    assert settlement["districts"][district]["given"] > sum(item["share"] for item in rows)


main()
