#!/usr/bin/env python3
# Plans made-up ponds of the kinds that are hardest for the search, and expects each answer soon.
# That the answer is the best mix is proved, but that it ever comes isn't. The slowest pond takes
# under a second. An argument multiplies the number of ponds.
import copy
import functools
import json
import os
import pathlib
import random
import subprocess
import sys
from concurrent.futures import ThreadPoolExecutor

times = int(sys.argv[1]) if sys.argv[1:] else 1
examples = pathlib.Path(__file__).parent / "../examples"
village = json.loads((examples / "village-pond.json").read_text())
prices = json.loads((examples / "priced-pond.json").read_text())["money"]


def scaled_village(rng, scale):
    pond = copy.deepcopy(village)
    pond["area_m2"] = rng.randint(1500, 3000) * scale
    pond["detritus"]["manure_kg_day"] *= scale
    for feed in pond["feeds"]:
        feed["kg_day"] *= scale
    return pond


def some_carp(rng, count):
    return [dict(rng.choice(village["carp"]), name=f"lot {at}") for at in range(count)]


# The adviser has one rate of breathing and of survival for all, so every lot yields the same for
# its oxygen, and countless mixes come within a gram of the best.
def equal_rates(rng):
    scale = rng.choice([1, 1, 10, 1000, 100_000])
    pond = scaled_village(rng, scale)
    pond["oxygen"]["decay_mg_kg"] = rng.choice([0, 0, 40_000])
    for group in pond["wild"]:
        group["biomass_g_m2"] = {"measured": sum(group["biomass_g_m2"].values())}
    pond["carp"] = some_carp(rng, rng.randint(8, 14))
    for carp in pond["carp"]:
        places = rng.choice([0, 1, 2, 6])
        carp.update(
            batch_size=rng.choice([1, 10, 50, 100]),
            hatchery_fish=rng.choice([200, 500, 1000, 5000]) * scale,
            young_weight_g=round(rng.uniform(10, 500), places),
            growth_g_day=round(rng.uniform(2, 7), places),
            survival_percent=90,
            oxygen_mg_kg_h=250,
        )
    return pond


# Some lots are nearly twins, and others have a figure from anywhere in its range.
def extreme_figures(rng):
    pond = scaled_village(rng, 10 ** rng.randint(0, 9))
    pond["carp"] = some_carp(rng, rng.randint(4, 10))
    for carp in pond["carp"]:
        carp["batch_size"] = rng.choice([1, 1, 20])
        carp["hatchery_fish"] = 10 ** rng.randint(3, 18) - 1
        carp["growth_g_day"] = f"{carp['growth_g_day'] + rng.choice([0, 1e-6, 0.001]):.6f}"
        for field, digits in [
            ("young_weight_g", 12), ("growth_g_day", 12), ("oxygen_mg_kg_h", 12),
            ("survival_percent", 2),
        ]:
            if rng.random() < 0.15:
                carp[field] = f"{10 ** rng.uniform(-6, digits):.6f}"
    return pond


# Half of the lots live on the droppings of the rest, or keep them from rotting, so early losses set
# the limit. There are far too many choices of them to try each.
def scavengers(rng):
    scale = rng.choice([1, 10, 1000])
    pond = scaled_village(rng, scale)
    pond["wild"] = []
    pond["oxygen"]["decay_mg_kg"] = rng.choice([40_000, 1_000_000])
    pond["carp"] = some_carp(rng, 30)
    for at, carp in enumerate(pond["carp"]):
        carp.update(
            hatchery_fish=rng.choice([200, 500, 1000]) * scale,
            growth_g_day=round(rng.uniform(2, 7), 1),
            survival_percent=rng.randint(50, 95),
            feeding=dict(carp["feeding"], diet_percent={"detritus" if at % 2 else "grass": 100}),
        )
    return pond


# Thirty lots have their own prices, or all the same, or half break even. Most have a budget.
def priced(rng):
    pond = scavengers(rng)
    if rng.random() < 0.5:
        pond["wild"] = village["wild"]
        for carp in pond["carp"]:
            carp["feeding"] = rng.choice(village["carp"])["feeding"]
            carp["batch_size"] = rng.choice([1, 10, 50, 100])
    own = [(round(rng.uniform(0.2, 8), 2), round(rng.uniform(4, 20), 1)) for _ in range(100)]
    choices, feed = rng.choice([(own, 0.1), (own, 0.3), ([(1, 10)], 0.1), ([(0, 0), (1, 10)], 0)])
    prices = {carp["name"]: rng.choice(choices) for carp in pond["carp"]}
    pond["money"] = {
        "young_per_fish": {name: young for name, (young, _) in prices.items()},
        "harvest_per_kg": {name: harvest for name, (_, harvest) in prices.items()},
        "feed_per_kg": {"grass": feed, "bran": round(18 * feed, 2)},
    }
    if rng.random() < 0.8:
        pond["money"]["budget"] = round(pond["area_m2"] * rng.uniform(0.1, 2), 2)
    return pond


def extreme_prices(rng):
    def figure():
        return rng.choice([0, 1, 10, f"{10 ** rng.uniform(-6, 12):.6f}"])

    pond = extreme_figures(rng)
    pond["money"] = {
        field: {each["name"]: figure() for each in pond[things]}
        for field, things in [
            ("young_per_fish", "carp"), ("harvest_per_kg", "carp"), ("feed_per_kg", "feeds"),
        ]
    }
    if rng.random() < 0.5:
        pond["money"]["budget"] = 10 ** rng.randint(0, 12)
    return pond


# A few lots of any of those ponds are promised, from a milligram to more than the pond can yield.
def promised(rng, kinds=(equal_rates, extreme_figures, scavengers, priced)):
    pond = rng.choice(kinds)(rng)
    for carp in rng.sample(pond["carp"], rng.randint(1, 4)):
        kg = pond["area_m2"] * rng.choice([0.01, 0.1, 0.3]) * rng.random()
        carp["promised_kg"] = f"{rng.choice([kg, kg, kg, 10 ** rng.uniform(-6, 12)]):.6f}"
    return pond


def promised_for_profit(rng):
    return promised(rng, (priced, extreme_prices))


# The hatchery has each of the village's species in six sizes, which eat the same or nearly so. The
# sizes may be evenly spaced or not, and come in any order. Some ponds have promises.
def sizes(rng):
    scale = rng.choice([1, 1, 2, 3])
    pond = scaled_village(rng, scale)
    pond["oxygen"]["dawn_limit_mg_l"] = rng.choice([3, 4, 4])
    step = rng.choice([5, 10, 20, 30, 50])
    unevenness = rng.choice([1, step])
    batches = rng.choice([[10], [20], [50], [100], [10, 20, 25, 50, 100], range(10, 101)])
    stocks = rng.choice([[200], [300], [500], [200, 500, 1000]])
    faster, hardier = rng.choice([(0, 0), (0, 0), (0, 0), (0.1, 0), (0, 1)])
    pond["carp"] = [
        dict(
            carp,
            name=f"{carp['name']} {at}",
            batch_size=rng.choice(batches),
            hatchery_fish=rng.choice(stocks),
            young_weight_g=carp["young_weight_g"] + step * at + rng.randrange(unevenness),
            growth_g_day=round(carp["growth_g_day"] + faster * at, 1),
            survival_percent=carp["survival_percent"] + hardier * at,
        )
        for carp in village["carp"] for at in range(6)
    ]
    for carp in rng.sample(pond["carp"], rng.choice([0, 0, 0, 1, 3])):
        carp["promised_kg"] = rng.randint(5, 100)
    if rng.random() < 0.5:
        rng.shuffle(pond["carp"])
    return pond


# Young fish are sold by weight, exactly or roughly. Most ponds have a budget.
def priced_sizes(rng):
    pond = sizes(rng)
    per_gram, spread = rng.choice([0.01, 0.014, 0.02]), rng.choice([0, 0, 0.2])
    pond["money"] = dict(prices, young_per_fish={}, harvest_per_kg={})
    for carp in pond["carp"]:
        name, young = carp["name"], carp["young_weight_g"] * rng.uniform(1 - spread, 1 + spread)
        pond["money"]["young_per_fish"][name] = round(young * per_gram, 2)
        pond["money"]["harvest_per_kg"][name] = prices["harvest_per_kg"][name[:-2]]
    pond["money"]["budget"] = 3000 + round(pond["area_m2"] * rng.uniform(1.5, 5))
    if rng.random() < 0.2:
        del pond["money"]["budget"]
    return pond


def expect_answer(kind, options, seed):
    pond = json.dumps(kind(random.Random(seed)))
    command = [os.environ["PROGRAM"], "-", *options]
    try:
        plan = subprocess.run(command, input=pond, text=True, capture_output=True, timeout=10)
    except subprocess.TimeoutExpired:
        sys.exit(f"{kind.__name__}, seed {seed}: no answer")
    assert plan.returncode in (0, 1) and plan.stdout, (kind.__name__, seed, plan.stderr)


with ThreadPoolExecutor(2) as pool:
    for kind, options, count in [
        (equal_rates, [], 150), (extreme_figures, [], 1000), (scavengers, [], 30),
        (priced, [], 60), (priced, ["--profit"], 60), (extreme_prices, ["--profit"], 300),
        (promised, [], 200), (promised_for_profit, ["--profit"], 100),
        (sizes, [], 60), (priced_sizes, [], 80), (priced_sizes, ["--profit"], 60),
    ]:
        list(pool.map(functools.partial(expect_answer, kind, options), range(count * times)))
