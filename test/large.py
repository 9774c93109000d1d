#!/usr/bin/env python3
"""Plans a survey of as many districts as Uganda has, and audits the report from the inputs alone.

To time another size, pass the numbers of regions and indicators.
"""
import math
import os
import random
import re
import subprocess
import sys
from collections import namedtuple
from statistics import NormalDist

Region = namedtuple("Region", "villages households village_cost household_cost nonresponse")

region_count, indicator_count = map(int, sys.argv[1:] or (146, 10))
rng = random.Random(1)


def random_region():
    villages = rng.randint(200, 900)
    return Region(
        villages,
        rng.randint(60 * villages, 200 * villages),
        rng.randint(150, 900) * 1000,
        rng.randint(12, 25) * 1000,
        rng.randint(0, 20),
    )


regions = {f"district{n}": random_region() for n in range(region_count)}
indicators = [f"indicator{n}" for n in range(indicator_count)]
rates = {(i, r): (rng.randint(5, 95), rng.randint(1, 35) / 100) for i in indicators for r in regions}
limits = {key: rng.choice([12, 15, 20]) for key in rates}
limits.update({(i, "national"): round(10 / math.sqrt(region_count), 2) for i in indicators})


def write(name, header, rows):
    with open(name, "w") as file:
        file.write("\n".join([header, *rows]))


write(
    "regions.csv",
    "region," + ",".join(Region._fields),
    [f"{name},{','.join(map(str, region))}%" for name, region in regions.items()],
)
write("rates.csv", "indicator,region,rate,icc", [f"{i},{r},{p}%,{c}" for (i, r), (p, c) in rates.items()])
write("targets.csv", "indicator,region,margin", [f"{i},{r},{m}%" for (i, r), m in limits.items()])

command = [os.environ["PROGRAM"], "regions.csv", "rates.csv", "targets.csv"]


def variance(plan, indicator, area):
    if area == "national":
        total = sum(region.households for region in regions.values())
        return sum((r.households / total) ** 2 * variance(plan, indicator, a) for a, r in regions.items())
    region, (n, m), (percent, icc) = regions[area], plan[area], rates[indicator, area]
    responding = 1 - region.nonresponse / 100
    sampled = (1 + (m - 1) * responding * icc) / (n * m * responding)
    census = (1 + (region.households / region.villages - 1) * icc) / region.households
    return percent / 100 * (1 - percent / 100) * (sampled - census)


def exact_margin(plan, indicator, area):
    return 100 * NormalDist().inv_cdf(0.975) * math.sqrt(variance(plan, indicator, area))


def run(*options):
    """Returns the words of each row, in each section of the report."""
    report = subprocess.check_output([*command, *options], encoding="utf-8")
    return [
        [line.split() for line in section.splitlines()[2:]]
        for section in re.sub("[,±%]", "", report).split("\n\n")
    ]


def audit(sections, limits, min_villages=2):
    """Checks a report against these limits, and returns its total cost."""
    sizes, costs, margins, drivers = sections
    plan = {row[0]: (int(row[1]), int(row[2])) for row in sizes[:-1]}
    assert list(plan) == list(regions)
    for (name, region), row in zip(regions.items(), costs):
        n, m = plan[name]
        assert min_villages <= n <= region.villages and 1 <= m <= region.households / region.villages, name
        travel, interviews = n * region.village_cost, n * m * region.household_cost
        assert row == [name, str(travel), str(interviews), str(travel + interviews)], row
    assert costs[-2] == ["Total", *(str(sum(int(row[c]) for row in costs[:-2])) for c in (1, 2, 3))]

    assert len(margins) == len(limits)
    for indicator, area, margin, limit in margins:
        exact = exact_margin(plan, indicator, area)
        assert float(margin) - 0.01 < exact <= float(margin), (indicator, area, exact)
        assert float(margin) <= float(limit) == limits[indicator, area], (indicator, area)

    excess = float(re.search(r"at most (\S+) above", " ".join(costs[-1]))[1])
    assert 0 <= excess < 1, excess
    assert len(drivers) >= 2
    return int(costs[-2][3])


cost = audit(run(), limits)

# Most districts need fewer than 25 villages.
assert audit(run("--min-villages", "25"), limits, min_villages=25) > cost

# Nine tenths of that cost widens the regional limits, and leaves the firm national ones.
budget = cost * 9 // 10
write(
    "targets.csv",
    "indicator,region,margin,firm",
    [f"{i},{r},{m}%,{'yes' if r == 'national' else 'no'}" for (i, r), m in limits.items()],
)
[summary], *sections = run("--budget", f"{budget:,}")
available, spent, left, scale = map(int, summary)
assert available == budget == spent + left and left >= 0 and scale > 100, summary
for row in sections[2]:
    asked = row.pop()
    assert float(asked) == limits[row[0], row[1]], row
scaled = {(i, r): m if r == "national" else min(m * scale, 9999) / 100 for (i, r), m in limits.items()}
assert audit(sections, scaled) == spent

# The national targets alone need more than three quarters of it.
refusal = subprocess.run([*command, f"--budget={cost * 3 // 4}"], encoding="utf-8", capture_output=True)
assert refusal.returncode == 1 and refusal.stdout == "", refusal.returncode
assert refusal.stderr.startswith("Refused: the budget is too small."), refusal.stderr

# A refusal of this size still names every target that the largest sample misses.
write("targets.csv", "indicator,region,margin", [f"{i},{r},0.01%" for i, r in limits])
refusal = subprocess.run(command, encoding="utf-8", capture_output=True)
assert refusal.returncode == 1 and refusal.stdout == "", refusal.returncode
named = [tuple(line.split()[:2]) for line in refusal.stderr.splitlines()[2:-1]]
largest = {name: (r.villages, r.households // r.villages) for name, r in regions.items()}
assert sorted(named) == sorted(key for key in limits if exact_margin(largest, *key) > 0.01)
