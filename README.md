# Household survey allocation

`allocate` finds an inexpensive number of villages to visit, and of households to approach in each, while meeting regional and national error limits for several indicators at once. It prints sample sizes, costs, margins of error and the targets that drive the budget.

    stet build -o tmp/allocate
    tmp/allocate example/regions.csv example/rates.csv example/targets.csv

Margins are at 95% confidence, unless you add an option such as `--confidence 90`. The example's figures are made up. Here is part of its report:

    Sample sizes
    Region    Villages  Per village  Households  Expected responses
    Kampala         32           10         320                 262
    Central         81            7         567                 515
    ...
    Total          343                    2,856               2,599

    Costs
    Region         Travel  Interviews        Total
    Kampala     5,760,000   7,040,000   12,800,000
    Central    30,780,000  10,206,000   40,986,000
    ...
    Total     162,800,000  52,765,000  215,565,000
    This is at most 0.27% above the cheapest plan that meets the targets.

    Margins of error, in points, at 95% confidence
    Indicator      Area      Margin   Limit
    bed net use    national   ±2.47   ±2.50
    bed net use    Kampala    ±7.42   ±7.50
    ...

    Targets that drive the budget
    Indicator      Area       Limit  Share of cost  Widened to  Would save
    clean water    national   ±3.00          69.0%       ±3.30  20,928,000
    clean water    Karamoja  ±10.00          18.1%      ±11.00   3,035,000
    ...

If even the largest allowed sample misses a target, there's no plan. Each such target is named on standard error, with the best margin that's possible, and the exit code is 1. Add `--confidence 99.9` to the example to see that. Bad input exits with 2, and a report that couldn't be written with 3. A reader that goes away, as `head` does, gives 141, and `--help` gives 101 if it can't be written.

## Asking for more villages
Every region gets at least two villages, with or without a target. A margin from so few can't be trusted, so `--min-villages N` raises that to any count up to a billion. The whole plan is worked out with that minimum, so the added villages may save interviews, there or elsewhere. With `--min-villages 50`, the example gives:

    Region    Villages  Per village  Households  Expected responses
    Kampala         50            5         250                 205
    Central         79            8         632                 575
    ...
    The minimum of 50 villages in each region takes 66.0%.
    Note: these regions get fewer than 50 villages, since no more exist or are allowed.
    Region    Villages
    Karamoja        45

A region that has fewer than N villages, or a lower `max_villages`, gets all that it may, and that counts as its minimum. The report then ends with a note that names each one, as it does Karamoja here, with its cap of 45. The same note follows the refusal of a budget, on standard error.

The "at most" figure and "Would save" compare only with plans that keep the minimum, and a budget never lowers it.

## Fitting a fixed budget
`--budget AMOUNT` finds the precision that the money buys. Write the amount like a price, above 0 and up to a trillion. With `--budget 150,000,000`, the example gives:

    Budget
      Available        Spent       Left  Scale
    150,000,000  147,672,000  2,328,000   121%
    ...
    Indicator      Area      Margin   Limit   Asked
    bed net use    national   ±2.97   ±3.03   ±2.50
    bed net use    Kampala    ±9.06   ±9.08   ±7.50

A target whose `firm` column says `yes` keeps its limit. All the others are multiplied by one scale, a whole percentage, and rounded up to 0.01. So a short budget widens them, and a generous one tightens them. Each stops at its best possible margin, and at ±99.99. The usual report follows for those limits, and `Asked` shows them as you wrote them.

The scale's plan fits the budget, and the plan at one percentage point less doesn't, unless the scale is 1%. The search isn't exact, so a still smaller scale may happen to fit. If every target is firm, the scale is 100%.

The budget is refused, with exit code 1, if it covers neither the plan as you asked for it nor the one with every limit that isn't firm at ±99.99. The message names the least amount that would be accepted. A target that's out of reach as you wrote it is refused whatever the budget.

## Input
There are three CSV files. Write each percentage with its % sign.

| File | Column | Meaning |
|-|-|-|
| regions | `region` | its name |
| | `villages`, `households` | how many the region has |
| | `village_cost` | the cost of travel to one village |
| | `household_cost` | the cost of approaching one household, whether or not it responds |
| | `nonresponse` | the households that won't respond, such as `8%` |
| | `max_villages`, `max_per_village` | optional caps. No plan asks for more households than the average village has |
| rates | `indicator`, `region` | each indicator needs a rate in every region |
| | `rate` | the rate that you expect. `50%` is the cautious guess |
| | `icc` | how alike neighbors are (the intracluster correlation), from 0 to 1 |
| targets | `indicator`, `region` | the region may be `national` |
| | `margin` | the error limit. `5%` means ±5 percentage points |
| | `firm` | optional. `yes` keeps `--budget` from moving this limit, and `no` or a blank lets it |

In rates and targets, the region `*` stands for each region that has no row of its own for that indicator.

Each file may also have a `notes` column, which is ignored. A note has to stay on one line: any cell that holds a line break is refused, since two ditto marks (`"`) would otherwise make one cell of the rows between them. Quoted cells on one line work as usual.

Leave out any row of totals. A region named `Total`, `Totals` or `Grand Total`, in any letter case, is refused. Totals under another name, such as `Subtotal` or `Uganda`, aren't noticed. They're planned as a region, and the national margins are then wrong.

## Method
A region has N villages and H households. A plan visits n villages and approaches m households in each, of which a fraction r respond. For an expected rate p,

    variance = p (1 - p) [ icc (1/n - 1/N) + (1 - icc) (1/(n m r) - 1/H) + icc (1 - r)/(n m r) ]

That's the usual design effect, corrected for a finite population. The last term is there because some villages give more responses than others, by chance, and some may give none. The national variance adds up the regions', each times the square of its share of households. A margin is z times the square root, rounded up to 0.01. NOTES.md lists what this assumes.

**Where villages differ in size, draw them in proportion to size.** The margins assume that you do. Drawing them with equal chances can turn ±6 into ±8.

The command solves for the cheapest plan in fractions, rounds it, repairs any target that rounding broke, and trims what's spare. If that may be over 1% above the cheapest, it also tries paying for one more village, or household per village, in a region with cuts in the others. With a minimum above two, a plan that may still be that far above gets a second search, from households per village rounded up. The result may not be the very cheapest, so the report says how far above that it can be. That figure compares it with the plan in fractions, so it can be large even for the cheapest plan, as when villages run out at one or two households each.

Up to ten targets are listed as driving the budget. Those with a share of at least 0.05% come first, largest share first. In a survey of up to 50 targets, counting each region's separately, they're followed by any other that would save at least 1% of the plan's cost, largest saving first. With more than 50 targets that isn't looked for, so one that's worth widening can be left off.
- **Share of cost** splits each region's cost, beyond the minimum of villages at one household each, among the targets that hold its sample up, by their shadow prices. Where the villages have run out, a target's need for more of them counts only for what's spent on it. The villages that `--min-villages` adds count for no target.
- **A share of 0.0%** means that the target hardly holds up the plan in fractions, which is where shares come from. It can still force the whole numbers up, so go by its "Would save". Only in the plan in fractions is a share the most that dropping a target can save.
- **Would save** comes from planning again with that one limit a tenth wider. It's small or zero if another target then takes over, and savings don't add up.

Under the list, a line such as "Other targets for nets take 75.1% of the cost." is given for each indicator whose unlisted targets together take at least 0.05%, largest first. Read these too, since a `*` row is one target in each region, and the indicator that costs most may have none in the list.

146 regions with 10 indicators take about 3 seconds. Time grows with the square of the regions or faster, so 500 can take two minutes, and thousands aren't practical. In a survey of up to 50 targets, each may be planned again to find its saving, so 50 national targets took 20 seconds for 146 regions, and 75 for 300.

With `--budget`, 146 regions with 10 indicators took 2 to 8 seconds for budgets from half of the plan's cost upward, and up to a minute for smaller ones. 300 regions took up to two minutes. A small budget with a minimum just above two can take twice as long, because of the second search.

## What's proved, and what's tested
The rules below are proved, for every run that finishes. The proofs start from the files and options as they were read, and stop at the numbers, before they're put into tables. Each margin here is by the program's own variance formula, in floating point.

Every plan, with or without a budget:
- Each region gets whole numbers, at least two villages, and no more villages or households than exist or than its caps allow.
- A region gets fewer villages than `--min-villages` only if it gets all that exist or that its cap allows.
- The plan's whole numbers meet every target, at its scaled limit if there's a budget. A target is met exactly when its margin, rounded up for printing, is within its limit.
- Nothing is spare. Take away villages beyond the minimum, or households per village, in any regions, and one of those limits is missed. A plan that has less of one thing and more of another may still be cheaper.
- The total cost is exactly the sum of the plan's villages and households at their prices.
- The "at most … above" figure is worked out correctly from the lower bound, a cost that no plan should be able to beat. The bound itself is only tested.

Targets that are out of reach:
- A target is refused exactly when the largest allowed sample misses it, which is when its limit is below its best possible margin. No other allowed plan meets it either.
- The refusal lists all such targets, and no others. A survey with none gets a plan, unless its budget is too small.

With a budget:
- The plan never costs more than the budget, and meets each firm target as it was written.
- If the plan without a budget is affordable, the budget isn't refused and no limit is widened.
- Each limit is scaled as "Fitting a fixed budget" says, and the plan is the one that those limits get without a budget. The scale is 100% if every target is firm. Otherwise it's 1%, or the plan at one percentage point less costs too much.
- A budget is refused exactly when it covers neither the plan as you asked for it nor the one with every limit that isn't firm at ±99.99. The refusal gives the lower of those two costs.

Targets that drive the budget:
- At most ten are listed. In a survey of up to 50 targets, one whose "Would save" is at least 1% of the plan's cost is left off only if ten are. Working out "Would save", and the shares, is only tested.

What's printed:
- Apart from `--help`, exit code 0 means that standard output got the plan's whole report, and nothing else.
- The plan and the report use the confidence, the minimum and the budget that were read.
- A refusal is sent to standard error, exits with 1, and writes nothing to standard output.

These are only tested:
- The variance formula itself, against textbook values, simulated surveys with and without nonresponse, and two other forms of it. No responses may count for more than as many from separate villages.
- Reading `--confidence`, and turning it into z.
- That the plan is inexpensive, and that the lower bound is true. Tiny surveys are compared with every possible plan, and single regions of a real size, or pairs in which one runs out of villages, with their cheapest. The bound and its printed figure are also tried at prices from a cent to a trillion.
- The targets that drive the budget. Shares are compared with shadow prices that are measured by moving each limit, and printed savings with a second run at the wider limit. In the plan in fractions, dropping a target is tested to save no more than its share, with an allowance for rounding. In whole numbers it can save more. The order of the list, and the lines on other targets, are checked on generated surveys.
- That no row disappears into another's cell, on generated sheets with dittos and wrapped cells in any column, and that a row of totals is refused.
- Reading the files and printing the report. Surveys are generated, up to the largest counts and prices, and their printed sizes, costs and margins are recomputed from the input. Printed best possible margins are tried as limits. test/large.py audits a report and a refusal for 146 regions.
- Reading `--budget` and `firm`, and printing the Budget section and `Asked`, including that Spent and Left add up. Generated reports are compared with a second run at their limits, with no budget, and test/large.py audits one for 146 regions.
- Reading `--min-villages`, printing it, and the note on regions that can't have it. The tests above of costs, bounds, shares, savings and reports are also run with a minimum.
- That more money never gives a wider scale.
- Exit codes 2 and 3. test/run.sh gives the built program output that's closed, full or cut short.
- That a run finishes, and doesn't crash.

Indexes and overflow are checked as the program runs, and so is that the lower bound isn't above the plan's cost, that scaled limits can be met, and that a step up in the search still meets the targets. If one of those checks failed, it would stop with exit code 101.
