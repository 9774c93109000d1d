# Household survey allocation

`allocate` helps you budget a household survey that measures several indicators, such as bed net use and clean water, in several regions. You tell it what each region is like, and what margins of error you can accept. It finds an inexpensive number of villages to visit in each region, and of households to approach in each village. It then prints the sample sizes, their costs, their margins of error and the targets that drive the budget.

## A small example
The command reads three CSV files. These ones are in example/small, and their figures are made up.

regions.csv says how large each region is, and what it costs to survey. Here, at most 20 villages may be visited in Karamoja.

    region,villages,households,village_cost,household_cost,nonresponse,max_villages
    Acholi,3000,360000,400000,20000,10%,
    Karamoja,2200,240000,900000,25000,10%,20

rates.csv says what you expect to find, and how alike neighboring households are. A `*` stands for each region.

    indicator,region,rate,icc
    bed net use,*,60%,0.10
    clean water,*,75%,0.25

targets.csv gives the limits on the margins. This one asks for ±12 points on bed net use in each region, and ±9 on clean water for the regions together.

    indicator,region,margin
    bed net use,*,12%
    clean water,national,9%

Build the command and run it, from the top of this project:

    stet build -o tmp/allocate
    tmp/allocate example/small/regions.csv example/small/rates.csv example/small/targets.csv

It prints this report:

    Sample sizes
    Region    Villages  Per village  Households  Expected responses
    Acholi          20            7         140                 126
    Karamoja        11           14         154                 138
    Total           31                      294                 264

    Costs
    Region        Travel  Interviews       Total
    Acholi     8,000,000   2,800,000  10,800,000
    Karamoja   9,900,000   3,850,000  13,750,000
    Total     17,900,000   6,650,000  24,550,000
    This is at most 0.65% above the cheapest plan that meets the targets.

    Margins of error, in points, at 95% confidence
    Indicator    Area      Margin   Limit
    bed net use  national   ±7.97    none
    bed net use  Acholi    ±10.60  ±12.00
    bed net use  Karamoja  ±12.00  ±12.00
    clean water  national   ±8.99   ±9.00
    clean water  Acholi    ±11.57    none
    clean water  Karamoja  ±14.26    none

    Targets that drive the budget
    Indicator    Area       Limit  Share of cost  Widened to  Would save
    clean water  national   ±9.00          66.6%       ±9.90   2,930,000
    bed net use  Karamoja  ±12.00          22.4%      ±13.20     790,000
    The minimum of two villages in each region takes 11.0%.

The three files directly in example/ are a larger survey, with six regions and three indicators.

## Reading the report
**Sample sizes** is the plan. In Acholi, you visit 20 villages and approach 7 households in each. You pay for all 140, but only the 126 that are expected to respond add precision.

**Costs** says what the plan costs. It may not be the very cheapest plan, so the last line says how far above that it can be. That figure compares it with the *plan in fractions*, which is the cheapest plan if villages and households didn't have to be whole numbers. So the figure can be large even for the cheapest plan, as when villages run out at one or two households each. Where several regions have only a handful of villages, a plan can on rare occasions really be a tenth above the cheapest.

**Margins of error** gives the plan's margin for each indicator in each area, rounded up to 0.01, beside any limit that you set. Margins are at 95% confidence, unless you add an option such as `--confidence 90`.

**Targets that drive the budget** shows where a wider limit would save money. In the example, accepting ±9.90 on clean water would save 2,930,000.
- **Would save** comes from planning again with that one limit a tenth wider. It's small or zero if another target then takes over, and savings don't add up.
- **Share of cost** is the part of the cost that goes to meeting that target. The minimum of villages, at one household each, counts for no target, and has a line of its own. Shares come from the plan in fractions, and only there is a share the most that dropping a target can save.
- **A share of 0.0%** means that the target hardly holds up the plan in fractions. It can still force the whole numbers up, so go by its "Would save".

Up to ten targets are listed as driving the budget. Those with a share of at least 0.05% come first, largest share first. In a survey of up to 50 targets, counting each region's separately, they're followed by any other that would save at least 1% of the plan's cost, largest saving first. With more than 50 targets that isn't looked for, so one that's worth widening can be left off.

Under the list, a line such as "Other targets for nets take 75.1% of the cost." is given for each indicator whose unlisted targets together take at least 0.05%, largest first. Read these too, since a `*` row is one target in each region, and the indicator that costs most may have none in the list.

## Drawing the villages
The plan says how many villages to visit, and leaves you to draw them at random. **Where villages differ in size, draw them in proportion to size,** so that a village with twice the households has twice the chance. The margins assume that you do. Drawing them with equal chances can turn ±6 into ±8.

A plan may ask for as many households as the region's average village has, rounded down. Where villages differ much in size, give the size of the smallest as `max_per_village`.

## How far to trust the margins
A margin is half the width of a normal confidence interval, for each target by itself. That's optimistic for a region with very few villages or responses, or for a rate near 0% or 100%. It also leaves out any bias from nonresponse.

There's no least number of responses, beyond one household in each of the minimum's villages. So ±10 points on a rate of 98% can get just 12 households.

## Writing the three files
Write each percentage with its % sign.

| File | Column | Meaning |
|-|-|-|
| regions | `region` | its name |
| | `villages`, `households` | how many the region has |
| | `village_cost` | the cost of travel to one village |
| | `household_cost` | the cost of approaching one household, whether or not it responds |
| | `nonresponse` | the households that won't respond, such as `8%` |
| | `max_villages`, `max_per_village` | optional caps. No plan asks for more households than the average village has |
| rates | `indicator`, `region` | each indicator needs a rate in every region |
| | `rate` | the rate that you expect. `50%` is the cautious guess |
| | `icc` | how alike neighbors are (the intracluster correlation), from 0 to 1 |
| targets | `indicator`, `region` | the region may be `national` |
| | `margin` | the error limit. `5%` means ±5 percentage points |
| | `firm` | optional. `yes` keeps `--budget` from moving this limit, and `no` or a blank lets it |

In rates and targets, the region `*` stands for each region that has no row of its own for that indicator. A region's own row replaces the `*` row whole, so a blank `firm` there means no, even if the `*` row says yes.

Each file may also have a `notes` column, which is ignored. A note has to stay on one line: any cell that holds a line break is refused, since two ditto marks (`"`) would otherwise make one cell of the rows between them. Quoted cells on one line work as usual.

Leave out any row of totals. A region named `Total`, `Totals` or `Grand Total`, in any letter case, is refused. Totals under another name, such as `Subtotal` or `Uganda`, aren't noticed. They're planned as a region, and the national margins are then wrong.

## When there's no plan
If even the largest allowed sample misses a target, there's no plan, and the exit code is 1. Each such target is named on standard error with its *best possible margin*, which is the one that the largest sample gives. With `--confidence 99.99`, the example gives:

    Refused: even the largest allowed sample misses these targets.
    Indicator    Area       Limit  Best possible
    bed net use  Karamoja  ±12.00         ±14.03
    Widen each limit to at least its best possible margin, or raise any caps on the sample.

Bad input exits with 2, and a report that couldn't be written with 3. A reader that goes away, as `head` does, gives 141, and `--help` gives 101 if it can't be written.

## Asking for more villages
Every region gets at least two villages, with or without a target. A margin from so few can't be trusted, so `--min-villages N` raises that to any count up to a billion. The whole plan is worked out with that minimum, so the added villages may save interviews, there or elsewhere. With `--min-villages 25`, the example gives:

    Sample sizes
    Region    Villages  Per village  Households  Expected responses
    Acholi          25            4         100                  90
    Karamoja        20            5         100                  90
    ...
    The minimum of 25 villages in each region takes 89.2%.
    Note: these regions get fewer than 25 villages, since no more exist or are allowed.
    Region    Villages
    Karamoja        20

A region that has fewer than N villages, or a lower `max_villages`, gets all that it may, and that counts as its minimum. The report then ends with a note that names each one, as it does Karamoja here, with its cap of 20. The same note follows the refusal of a budget, on standard error.

The "at most" figure and "Would save" compare only with plans that keep the minimum, and a budget never lowers it.

## Fitting a fixed budget
`--budget AMOUNT` finds the precision that the money buys. Write the amount like a price, above 0 and up to a trillion. With `--budget 20,000,000`, the example gives:

    Budget
     Available       Spent    Left  Scale
    20,000,000  19,950,000  50,000   111%
    ...
    Indicator    Area      Margin   Limit   Asked
    ...
    bed net use  Karamoja  ±13.27  ±13.32  ±12.00
    clean water  national   ±9.97   ±9.99   ±9.00
    ...

A target whose `firm` column says `yes` keeps its limit. All the others are multiplied by one scale, a whole percentage, and rounded up to 0.01. So a short budget widens them, and a generous one tightens them. Each stops at its best possible margin, and at ±99.99. The usual report follows for those limits, and `Asked` shows them as you wrote them.

The scale's plan fits the budget, and the plan at one percentage point less doesn't, unless the scale is 1%. The search isn't exact, so a still smaller scale may happen to fit. If every target is firm, the scale is 100%.

The budget is refused, with exit code 1, if it covers neither the plan as you asked for it nor the one with every limit that isn't firm at ±99.99. The message names the least amount that would be accepted. If that's over a trillion, it can't be entered as a budget. A target that's out of reach as you wrote it is refused whatever the budget.

## How long it takes
A survey of 146 regions with 10 indicators takes about 3 seconds. Time grows with the square of the regions or faster, so 500 can take two minutes, and thousands aren't practical. In a survey of up to 50 targets, each may be planned again to find its saving, so 50 national targets took 20 seconds for 146 regions, and 75 for 300.

With `--budget`, 146 regions with 10 indicators took 2 to 8 seconds for budgets from half of the plan's cost upward, and up to a minute for smaller ones. 300 regions took up to two minutes. A small budget with a minimum just above two can take twice as long, because of the second search.

## Method
A region has N villages and H households. A plan visits n villages and approaches m households in each, of which a fraction r respond. For an expected rate p,

    variance = p (1 - p) [ icc (1/n - 1/N) + (1 - icc) (1/(n m r) - 1/H) + icc (1 - r)/(n m r) ]

That's the usual design effect, corrected for a finite population. The last term is there because some villages give more responses than others, by chance, and some may give none. The national variance adds up the regions', each times the square of its share of households. A margin is z times the square root, rounded up to 0.01.

The command solves for the plan in fractions, and then searches for whole numbers near it. The search rounds that plan, repairs any target that rounding broke, and trims its cost. If the result may be over 1% above the cheapest, it also tries paying for one more village, or household per village, in a region with cuts in the others. With a minimum above two, a plan that may still be that far above gets a second search, from households per village rounded up. Last, any village or household that's still spare is removed.

"Share of cost" splits each region's cost, beyond the minimum of villages at one household each, among the targets that hold its sample up, by their shadow prices. Where the villages have run out, a target's need for more of them counts only for what's spent on it.

## What's proved
`stet prove --thorough` proves the rules below, for every run that finishes. The proofs start from the files and options as they were read, and stop at the numbers, before they're put into tables. Each margin here is by the program's own variance formula, in floating point.

Every plan, with or without a budget:
- Each region gets whole numbers, at least two villages, and no more villages or households than exist or than its caps allow.
- A region gets fewer villages than `--min-villages` only if it gets all that exist or that its cap allows.
- The plan's whole numbers meet every target, at its scaled limit if there's a budget. A target is met exactly when its margin, rounded up for printing, is within its limit.
- Nothing is spare. Take away villages beyond the minimum, or households per village, in any regions, and one of those limits is missed. A plan that has less of one thing and more of another may still be cheaper.
- The total cost is exactly the sum of the plan's villages and households at their prices.
- The "at most … above" figure is worked out correctly from the lower bound, a cost that no plan should be able to beat. The bound itself is only tested.

Targets that are out of reach:
- A target is refused exactly when the largest allowed sample misses it, which is when its limit is below its best possible margin. No other allowed plan meets it either.
- The refusal lists all such targets, and no others. A survey with none gets a plan, unless its budget is too small.

With a budget:
- The plan never costs more than the budget, and meets each firm target as it was written.
- If the plan without a budget is affordable, the budget isn't refused and no limit is widened.
- Each limit is scaled as "Fitting a fixed budget" says, and the plan is the one that those limits get without a budget. The scale is 100% if every target is firm. Otherwise it's 1%, or the plan at one percentage point less costs too much.
- A budget is refused exactly when it covers neither the plan as you asked for it nor the one with every limit that isn't firm at ±99.99. The refusal gives the lower of those two costs.

Targets that drive the budget:
- At most ten are listed. In a survey of up to 50 targets, one whose "Would save" is at least 1% of the plan's cost is left off only if ten are. Working out "Would save", and the shares, is only tested.

What's printed:
- Apart from `--help`, exit code 0 means that standard output got the plan's whole report, and nothing else.
- The plan and the report use the confidence, the minimum and the budget that were read.
- A refusal is sent to standard error, exits with 1, and writes nothing to standard output.

## What's only tested
`stet test --thorough --scripts` runs the tests. Each module's are beside it in src/. Those in src/command run the whole command, with a file for each subject, and the scripts in test/ run the built program. The tests of costs, bounds, shares, savings and reports are also run with a raised minimum.

Reading the input:
- Reading the files and the options is tested on examples, as is turning `--confidence` into z.
- Generated sheets, with dittos and wrapped cells in any column, test that no row disappears into another's cell. Others test that a row of totals is refused.

The margins:
- The variance formula is compared with textbook values, with simulated surveys with and without nonresponse, and with two other forms of it.
- Generated surveys test that responses never count for more than as many from separate villages.

The cost of a plan:
- To test that a plan is inexpensive and that the lower bound is true, tiny surveys are compared with every possible plan. Single regions of a real size, and pairs in which one runs out of villages, are compared with their cheapest.
- The bound and its printed figure are also tried at prices from a cent to a trillion.
- Generated surveys test that more money never gives a wider scale.

Targets that drive the budget:
- Shares are compared with shadow prices that are measured by moving each limit, and printed savings with a second run at the wider limit.
- In the plan in fractions, dropping a target is tested to save no more than its share, with an allowance for rounding. In whole numbers it can save more.
- The order of the list, and the lines on other targets, are checked on generated surveys.

What's printed:
- Surveys are generated, up to the largest counts and prices, and their printed sizes, costs and margins are recomputed from the input. Printed best possible margins are tried as limits.
- A report with a budget is compared with a second run at its limits, with no budget. Its Budget section and `Asked` are checked too, including that Spent and Left add up.
- The line on the minimum is tested on examples, and the note on regions that can't have it is compared with the printed sample sizes.
- For 146 regions, test/large.py audits a refusal, and reports with and without a budget.

How a run ends:
- Exit codes 2 and 3 are tested on examples. test/run.sh gives the built program output that's closed, full or cut short.
- Generated surveys and damaged files test that a run finishes, and doesn't crash.

Indexes and overflow are checked as the program runs, and so is that the lower bound isn't above the plan's cost, that scaled limits can be met, and that a step up in the search still meets the targets. If one of those checks failed, it would stop with exit code 101.
