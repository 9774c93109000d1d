# Notes

## Open questions about the spec
None.

## Rules that must always hold
1. We're never sent to more villages, or more households, than exist or than we allowed.
2. Every region gets at least the minimum of villages, whatever the budget, and a whole number of households in each. The minimum is `--min-villages`, or all that rule 1 allows there if that's fewer, and is never below two.
3. The plan that we're given meets every target at the limit that the report shows, and its margins are worked out from its own whole numbers. That limit is the one we wrote if the target is firm, or if there's no budget.
4. If even the largest allowed sample misses a target as we wrote it, we get no plan and are told each such target, whatever the budget. We're never refused a target that some plan could meet, unless the budget is too small.
5. The cost that we're shown is exactly what the plan's villages and households cost.
6. Beyond the minimum, we don't pay for a village or an interview that the limits in the report don't need.
7. The plan never costs more than our budget, and Spent and Left add up to it exactly.
8. If the plan without a budget is one that we can afford, we're never refused, and no limit is widened.
9. No row of ours disappears into another row's cell.
10. In a survey of up to 50 targets, counting each region's separately, one that would save at least 1% of the plan's cost is left off the list of drivers only if the list has ten lines.

## Other rules that a user would notice
- Names of columns, regions and indicators are matched without regard to case or surrounding spaces. No region may be named `*` or `national`.
- An unknown column is refused, apart from `notes`. So is a value in a column with no name, a second row for the same region, or for the same indicator and region, and a file with no rows.
- A line break in a cell is a line feed or a carriage return. It's refused in the header and in an otherwise blank row too, and before any other mistake in that file.
- A region with fewer than two villages, or fewer households than villages, is refused as bad input.
- A rate of 0% or 100% is refused, since any sample would seem to measure it exactly. So are 100% nonresponse, a margin of 0% or 100%, and a household cost of 0. Travel may be free.
- Counts go up to a billion and prices up to a trillion, and both may have commas between thousands. Prices and percentages have at most two decimals. A percentage may have zeros after those, but a price such as 180.000 is refused, since its point may mark thousands.
- A cap that's above what exists has no effect.
- A best possible margin of 100 points or more can't be entered as a limit. The refusal then says to drop that target, unless raising a cap brings the margin down.
- "Would save" is never negative. If planning again at the wider limit happens to give a dearer plan, it shows 0.
- The lines on other targets are ordered by their shares before rounding. Two tie if they're within a hundred-millionth of the cost.
- Costs show decimals only if some price has them. Expected responses are shown rounded down, though margins use the exact figure.
- A budget such as 500.00 counts as having no decimals, as a price does.
- A bad value of `firm` is refused even without a budget.

### Decided by the owner
- A population is counted in households, and a national rate weights each region by its households.
- A plan asks for at most the households of the region's average village, rounded down. Where villages differ much in size, give the smallest as `max_per_village`.
- Where villages differ in size, the margins assume that they're drawn in proportion to size.
- The plan counts the households to approach, and each is paid for. Only those expected to respond add precision.
- A margin is half the width of a normal confidence interval, with the term for uneven response, for each target by itself. That's optimistic for a region with very few villages or responses, or a rate near 0% or 100%, and it leaves out any bias from nonresponse.
- There's no least number of responses, beyond one household in each of the minimum's villages. So ±10 points on a rate of 98% can get just 12 households.
- The search needn't find the cheapest plan, so long as its "at most" figure is true. Where several regions have only a handful of villages, a plan can on rare occasions be a tenth above the cheapest.
- A region that can't have the minimum of villages gets all that it may. The report's line on the minimum and a budget's refusal still give the number that was asked for, and a note that names the region follows either.
- A region's own row of targets replaces the `*` row whole, so a blank `firm` there means no, even if the `*` row says yes.
- A smaller scale than the one that's shown may happen to fit a budget.
- A budget stops at a trillion, as a price does. A plan can cost more, so a refusal can name an amount that can't be entered.
- A few hundred regions are enough.
- Help that can't be written exits with 101, and a closed pipe with 141.
