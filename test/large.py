#!/usr/bin/env python3
# Plans a reservoir that's far beyond any village pond: 30 kinds of young fish that are sold singly,
# and 20 unmeasured groups that all eat each other. Arguments can set those two numbers.
import json
import os
import re
import subprocess
import sys

species_count, group_count = map(int, sys.argv[1:] or [30, 20])
groups = [f"group {at}" for at in range(group_count)]


def feeding(conversion, diet):
    return {"kg_per_kg_growth": conversion, "droppings_percent": 40, "diet_percent": diet}


def wild(at):
    diet = {name: 0.1 for name in groups}
    diet.update({"algae": round(70 - 0.1 * group_count, 1), "detritus": 30})
    return {
        "name": groups[at],
        "biomass_g_m2": {"at_most": 5 + at % 7},
        "growth_percent_day": 5 + at % 11,
        "edible_percent": 70 + at % 13,
        "oxygen_mg_kg_h": 300 + 10 * at,
        "feeding": feeding(3 + at % 5 / 4, diet),
    }


def carp(at):
    return {
        "name": f"carp {at}",
        "batch_size": 1,
        "hatchery_fish": 10**18 - 1 if at % 3 else 20_000,
        "young_weight_g": 50 + 10 * (at % 17),
        "growth_g_day": 2 + at % 9 / 2,
        "survival_percent": 80 + at % 13,
        "oxygen_mg_kg_h": 220 + 10 * (at % 7),
        "feeding": feeding(8 + at % 5, {groups[at % group_count]: 20, "algae": 50, "grass": 30}),
    }


algae = {
    "name": "algae",
    "biomass_g_m2": {"measured": 100},
    "growth_percent_day": 70,
    "edible_percent": 80,
    "oxygen_mg_kg_h": 3000,
}
pond = {
    "area_m2": 1_000_000,
    "depth_m": 2,
    "season_days": 240,
    "oxygen": {
        "dusk_mg_l": 8,
        "dawn_limit_mg_l": 4,
        "night_hours": 10,
        "mud_mg_m2_h": 120,
        "decay_mg_kg": 40_000,
    },
    "detritus": {"manure_kg_day": 10_000, "recycled_percent": 60},
    "feeds": [{"name": "grass", "kg_day": 40_000}],
    "wild": [algae] + [wild(at) for at in range(group_count)],
    "carp": [carp(at) for at in range(species_count)],
}


def run(*options):
    command = [os.environ["PROGRAM"], "-", *options]
    text = json.dumps(pond)
    return subprocess.run(command, input=text, text=True, capture_output=True, timeout=120)


def judge(mix):
    return run("--try", ",".join(map(str, mix))).returncode


def planned(*options):
    plan = run(*options)
    assert plan.returncode == 0, plan.stderr
    mix = [int(n) for n in re.findall(r"^carp \d+ +(\d+) +\d+ ", plan.stdout, re.MULTILINE)]
    assert len(mix) == species_count and sum(mix) > 100_000, mix
    assert judge(mix) == 0
    return mix, [float(n) for n in re.findall(r"^Expected \w+: (\S+)", plan.stdout, re.MULTILINE)]


mix, [unpriced_kg] = planned()
for at in range(species_count):
    assert judge(mix[:at] + [mix[at] + 1] + mix[at + 1:]) == 1, at

# With prices and a budget, each aim does better than the other by its own measure.
pond["money"] = {
    "young_per_fish": {f"carp {at}": 0.5 + at % 11 / 4 for at in range(species_count)},
    "harvest_per_kg": {f"carp {at}": 2 + at % 14 for at in range(species_count)},
    "feed_per_kg": {"grass": 0.1},
    "budget": 1_000_000,
}
_, [most_kg, its_profit] = planned()
profitable, [its_kg, most_profit] = planned("--profit")
assert its_kg < most_kg < unpriced_kg and its_profit < most_profit

# Every species is promised, even those that the plan for profit left out.
assert 0 in profitable
for each in pond["carp"]:
    each["promised_kg"] = 1000
mix, [_, promised_profit] = planned("--profit")
assert promised_profit < most_profit
for fish, each in zip(mix, pond["carp"]):
    grams = each["young_weight_g"] + each["growth_g_day"] * pond["season_days"]
    assert fish * each["survival_percent"] * grams >= 1000 * 100 * 1000, each["name"]
