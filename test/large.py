#!/usr/bin/env python3
"""Settles estates far larger than a real fleet's with the built program, and checks the sums."""
import collections
import datetime
import decimal
import fractions
import json
import os
import random
import resource
import subprocess
import time

CLASSES = [
    {"name": "salvage", "order": "newest_first"},
    {"name": "wages"},
    {"name": "mortgage", "order": "oldest_first"},
    {"name": "repairs"},
]


def make_estate(boat_count, claim_count, creditor_count, agreement_count):
    rng = random.Random(1)
    names = [f"boat {n}" for n in range(boat_count)]
    fair_price = 5000 * claim_count // boat_count
    boats = [{"name": name, "price": rng.randrange(fair_price // 2, fair_price), "costs": 100} for name in names]
    claims = [
        {
            "id": f"claim {n}",
            "creditor": f"creditor {n % creditor_count}",
            "class": rng.choice(CLASSES)["name"],
            "amount": rng.randrange(1_000_000) / 100,
            "boats": rng.sample(names, min(boat_count, rng.choice([1, 1, 2, 5]))),
            "date": f"{rng.randrange(2010, 2027)}-{rng.randrange(1, 13):02}-{rng.randrange(1, 29):02}",
        }
        for n in range(claim_count)
    ]
    agreements = []
    for n in range(agreement_count):
        junior, senior = rng.sample(range(creditor_count // 2), 2)
        agreements.append({"id": f"deed {n}", "creditor": f"creditor {junior}", "behind": f"creditor {senior}"})
    return {"classes": CLASSES, "boats": boats, "claims": claims, "agreements": agreements}


def run(estate, *options):
    command = [os.environ["PROGRAM"], *options]
    source = json.dumps(estate)
    return subprocess.run(command, input=source, text=True, stdout=subprocess.PIPE, check=True, timeout=60).stdout


def settle(estate):
    return json.loads(run(estate, "--json"), parse_float=decimal.Decimal)


def check(estate):
    started = time.monotonic()
    report = run(estate)
    assert "run in a circle" in report
    print(f"{len(estate['boats'])} boats, {len(estate['claims'])} claims: {time.monotonic() - started:.1f} s")

    result, without = settle(estate), settle({**estate, "agreements": []})
    assert result["transfers"]
    signers = {deal[role] for deal in estate["agreements"] for role in ("creditor", "behind")}
    by_boat, by_claim = collections.Counter(), collections.Counter()
    for payout, plain in zip(result["payouts"], without["payouts"]):
        by_boat[payout["boat"]] += payout["paid"]
        by_claim[payout["claim_id"]] += payout["paid"]
        assert payout["creditor"] in signers or payout["paid"] == plain["paid"], payout
    for boat, account in zip(estate["boats"], result["boats"]):
        assert account["costs"] + by_boat[boat["name"]] + account["surplus"] == boat["price"], account
    for claim in estate["claims"]:
        assert by_claim[claim["id"]] <= decimal.Decimal(str(claim["amount"])), claim

    to_pay = collections.Counter()
    for payout in result["payouts"]:
        to_pay[payout["creditor"]] += payout["paid"]
    rows = [row.strip().rsplit(maxsplit=1) for row in report.split("\nTo pay\n")[1].splitlines()]
    assert sorted(rows) == sorted([creditor, f"{total:,.2f}"] for creditor, total in to_pay.items())


def check_equals_on_many_boats(estate):
    """All the claims rank equally, and the boats fetch about what's owed, so there are many rounds of offers."""
    boats = [{**boat, "price": boat["price"] * 4 // 3} for boat in estate["boats"]]
    claims = [{**claim, "class": "wages"} for claim in estate["claims"]]
    result = settle({**estate, "boats": boats, "claims": claims})
    backward = settle({**estate, "boats": boats[::-1], "claims": claims[::-1]})
    assert 0.1 < sum(account["unpaid"] > 0 for account in result["claims"]) / len(claims) < 0.9
    for account, other in zip(result["claims"], backward["claims"][::-1]):
        assert abs(account["paid"] - other["paid"]) <= decimal.Decimal("0.25"), (account, other)


def check_pool(estate, rule):
    """Every other boat fetches nothing, and the surpluses of the rest are too little for the short claims."""
    boats = [{**boat, "price": boat["price"] * 2 * (n % 2)} for n, boat in enumerate(estate["boats"])]
    estate = {**estate, "boats": boats, "pool": rule}
    started = time.monotonic()
    assert "\nPool of " in run(estate)
    print(f"a pool {rule}, {len(estate['claims'])} claims: {time.monotonic() - started:.1f} s")

    result, without = settle(estate), settle({**estate, "agreements": []})
    pool = result["pool"]
    assert pool["transfers"] and pool["circles"] and pool["returned"] == 0
    surplus = sum(account["surplus"] for account in result["boats"])
    assert sum(each["paid"] for each in pool["costs"] + pool["dividends"]) == pool["total"] == surplus

    signers = {deal[role] for deal in estate["agreements"] for role in ("creditor", "behind")}
    by_claim = collections.Counter()
    for each in result["payouts"] + pool["dividends"]:
        by_claim[each["claim_id"]] += each["paid"]
    for account, plain in zip(result["claims"], without["claims"]):
        assert by_claim[account["id"]] == account["paid"] <= account["amount"], account
        assert account["creditor"] in signers or account == plain, account

    check_minimum(estate, pool)


def check_minimum(estate, first):
    """`first` is the pool with no minimum. Some of the claims that it pays in part reach this one, and many don't."""
    minimum = int(max(each["ordinary"] for each in first["dividends"] if each["ordinary"] < each["short"]) / 2)
    pool = settle({**estate, "minimum_dividend": minimum})["pool"]
    assert (pool["costs"], pool["returned"]) == (first["costs"], 0)
    assert sum(each["paid"] for each in pool["costs"] + pool["dividends"]) == first["total"]

    before = {each["claim_id"]: each["ordinary"] for each in first["dividends"]}
    paid, owed = collections.Counter(), collections.Counter()
    for each in first["dividends"]:
        paid[each["rank"]] += fractions.Fraction(each["ordinary"])
        owed[each["rank"]] += fractions.Fraction(each["short"])
    exact = {each["claim_id"]: fractions.Fraction(each["short"]) * paid[each["rank"]] / owed[each["rank"]] for each in first["dividends"]}
    small = [each for each in pool["dividends"] if exact[each["claim_id"]] < minimum]
    assert pool["passed_over"] == [each["claim_id"] for each in small if each["ordinary"] < before[each["claim_id"]]]
    assert pool["passed_over"] and sum(before[each["claim_id"]] > 0 for each in small) > 50

    others = [each for each in pool["dividends"] if exact[each["claim_id"]] >= minimum]
    assert all(each["ordinary"] == 0 for each in small) or all(each["ordinary"] == each["short"] for each in others)


def equal_claims(count, price):
    """One boat, and a claim of 1.00 for each of `count` creditors."""
    claims = [{"id": f"c{n}", "creditor": f"c{n}", "class": "wages", "amount": 1, "boats": ["A"]} for n in range(count)]
    return {"classes": CLASSES, "boats": [{"name": "A", "price": price}], "claims": claims}


def check_one_cent_over_or_under(count):
    """These would take minutes if the claims dropped out one at a time."""
    over = settle(equal_claims(count, count + 0.01))
    assert over["boats"][0]["surplus"] == decimal.Decimal("0.01")
    under = settle(equal_claims(count, count - 0.01))
    assert [claim["id"] for claim in under["claims"] if claim["unpaid"]] == [f"c{count - 1}"]


def check_long_chain_and_ring(count):
    chain = [{"id": f"d{n}", "creditor": f"c{n}", "behind": f"c{n + 1}"} for n in range(count - 1)]
    estate = equal_claims(count, count // 2)
    result = settle({**estate, "agreements": chain})
    assert (result["claims"][0]["paid"], result["claims"][-1]["paid"]) == (0, 1)
    assert len(result["transfers"]) == count - 1

    ring = chain + [{"id": "last", "creditor": f"c{count - 1}", "behind": "c0"}]
    result = settle({**estate, "agreements": ring})
    assert result["transfers"] == []
    assert [circle["canceled"] for circle in result["circles"]] == [[deal["id"] for deal in ring]]


def cpu_seconds(estate):
    before = resource.getrusage(resource.RUSAGE_CHILDREN)
    run(estate)
    after = resource.getrusage(resource.RUSAGE_CHILDREN)
    return after.ru_utime + after.ru_stime - before.ru_utime - before.ru_stime


def check_agreements_are_cheap(estate, *pair_lists):
    """Compares with the same estate and no agreements, so the machine's speed doesn't matter."""
    plain = cpu_seconds(estate)
    for pairs in pair_lists:
        deals = [{"id": f"d{n}", "creditor": f"c{junior}", "behind": f"c{senior}"} for n, (junior, senior) in enumerate(pairs)]
        agreed = cpu_seconds({**estate, "agreements": deals})
        assert agreed < 20 * plain, f"{agreed:.1f} s with {pairs[:2]} and so on, and {plain:.1f} s without"


def check_shapes_of_agreements(count):
    """Tries chains, rings, stars and drawn pairs, both ways up, on claims with few ranks or many."""
    rng = random.Random(1)
    chain = [(n, n + 1) for n in range(count - 1)]
    jump = [(count - 1, 0)]
    star = [(n, count - 1) for n in range(count - 1)]
    shapes = [chain, jump + chain, chain + jump, star, chain + star]
    shapes += [[tuple(rng.sample(range(count), 2)) for _ in range(size)] for size in (3, 10, 100, count)]
    shapes += [[(senior, junior) for junior, senior in shape] for shape in shapes]

    for ranks in (1, 4, count):
        estate = equal_claims(count, count // 2)
        for n, claim in enumerate(estate["claims"]):
            claim["class"] = "mortgage"
            claim["date"] = str(datetime.date(1940, 1, 1) + datetime.timedelta(n * ranks // count))
        check_agreements_are_cheap(estate, *shapes)


def check_wide_circle(count):
    """The first claim steps behind the last, around two large classes."""
    estate = equal_claims(count, count // 2)
    for n, claim in enumerate(estate["claims"]):
        claim["date"] = "2026-01-01"
        claim["class"] = "salvage" if n == 0 else "wages" if n < count // 2 else "mortgage" if n < count - 1 else "repairs"
    check_agreements_are_cheap(estate, [(count // 2, 1), (0, count - 1)])


check(make_estate(boat_count=500, claim_count=50_000, creditor_count=2_000, agreement_count=2_000))
check(make_estate(boat_count=1, claim_count=50_000, creditor_count=2_000, agreement_count=500))
check_equals_on_many_boats(make_estate(boat_count=500, claim_count=50_000, creditor_count=2_000, agreement_count=0))
for rule in ("by_rank", "pro_rata"):
    check_pool(make_estate(boat_count=500, claim_count=50_000, creditor_count=2_000, agreement_count=2_000), rule)
check_one_cent_over_or_under(50_000)
check_long_chain_and_ring(20_000)
check_shapes_of_agreements(20_000)
check_wide_circle(50_000)
