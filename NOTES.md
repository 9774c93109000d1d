# Notes

## Open questions about the spec
- **Is a population counted in people or in households?** In households here, since they are what's sampled. A national rate weights each region by its households.
- **How many households exist in a village?** The input has totals and no list of villages, so a plan asks for at most the region's average, rounded down. Where villages differ much in size, give the smallest as `max_per_village`.
- **Do "interviews per village" include those who don't respond?** Yes. The plan counts the households to approach, and each is paid for. Only those expected to respond add precision.
- **What is an error limit?** Half the width of a normal confidence interval, in percentage points, for each target by itself. That's optimistic for a region with very few villages or responses, or a rate near 0% or 100%, and it leaves out any bias from nonresponse.
- **Should a region have a least number of responses?** It has none here, beyond two villages of one household. So ±10 points on a rate of 98% can get just 12 households, who will most often all say yes.
- **How near the cheapest is "inexpensive"?** No figure is promised, and the report says how far off a plan can be. Where several regions have only a handful of villages, a plan can on rare occasions be a tenth above the cheapest. An exact search would be much slower.

## Rules that must always hold
1. We're never sent to more villages, or more households, than exist or than we allowed.
2. Every region gets at least two villages, and a whole number of households in each.
3. The plan that we're given meets every target, and its margins are worked out from its own whole numbers.
4. If even the largest allowed sample misses a target, we get no plan and are told each such target. We're never refused a target that some plan could meet.
5. The budget is exactly what the plan's villages and households cost.
6. We don't pay for a village or an interview that the targets don't need.

## Other rules that a user would notice
- Names of columns, regions and indicators are matched without regard to case or surrounding spaces. No region may be named `*` or `national`.
- An unknown column is refused, apart from `notes`. So is a value in a column with no name, a second row for the same region, or for the same indicator and region, and a file with no rows.
- A region with fewer than two villages, or fewer households than villages, is refused as bad input.
- A rate of 0% or 100% is refused, since any sample would seem to measure it exactly. So are 100% nonresponse, a margin of 0% or 100%, and a household cost of 0. Travel may be free.
- Counts go up to a billion and prices up to a trillion, and both may have commas between thousands. Prices and percentages have at most two decimals. A percentage may have zeros after those, but a price such as 180.000 is refused, since its point may mark thousands.
- A cap that's above what exists has no effect.
- A best possible margin of 100 points or more can't be entered as a limit. The refusal then says to drop that target, unless raising a cap brings the margin down.
- "Would save" is never negative. If planning again at the wider limit happens to give a dearer plan, it shows 0.
- Costs show decimals only if some price has them. Expected responses are shown rounded down, though margins use the exact figure.
