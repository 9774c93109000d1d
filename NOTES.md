# Notes

## Open questions about the spec
None.

## Rules that must always hold
1. We're never sent to more villages, or more households, than exist or than we allowed. A cap that's above what exists has no effect.
2. Every region gets at least the minimum of villages, whatever the budget, and a whole number of households in each. The minimum is `--min-villages`, or all that rule 1 allows there if that's fewer, and is never below two.
3. The plan that we're given meets every target at the limit that the report shows, and its margins are worked out from its own whole numbers. That limit is the one we wrote if the target is firm, or if there's no budget.
4. If even the largest allowed sample misses a target as we wrote it, we get no plan and are told each such target, whatever the budget. We're never refused a target that some plan could meet, unless the budget is too small.
5. The cost that we're shown is exactly what the plan's villages and households cost. It's never more than our budget, and Spent and Left add up to that exactly.
6. Beyond the minimum, we don't pay for a village or an interview that the limits in the report don't need.
7. If the plan without a budget is one that we can afford, we're never refused, and no limit is widened.
8. No row of ours disappears into another row's cell.
9. In a survey of up to 50 targets, counting each region's separately, one that would save at least 1% of the plan's cost is left off the list of drivers only if the list has ten lines.

## Other rules that a user would notice
In the input:
- Names of columns, regions and indicators are matched without regard to case or surrounding spaces. No region may be named `*` or `national`.
- An unknown column is refused. So is a value in a column with no name, a second row for the same region, or for the same indicator and region, and a file with no rows.
- A line break in a cell is a line feed or a carriage return. It's refused in the header and in an otherwise blank row too, and before any other mistake in that file.
- A region with fewer than two villages, or fewer households than villages, is refused as bad input.
- A rate of 0% or 100% is refused, since any sample would seem to measure it exactly. So are 100% nonresponse, a margin of 0% or 100%, and a household cost of 0. Travel may be free.
- Counts go up to a billion and prices up to a trillion, and both may have commas between thousands. Prices and percentages have at most two decimals. A percentage may have zeros after those, but a price such as 180.000 is refused, since its point may mark thousands.
- A bad value of `firm` is refused even without a budget.

In what's printed:
- Costs show decimals only if some price has them, and the Budget section also does if the budget has them. An amount such as 500.00 counts as having none.
- Expected responses are shown rounded down, though margins use the exact figure.
- "Would save" is never negative. If planning again at the wider limit happens to give a dearer plan, it shows 0.
- The lines on other targets are ordered by their shares before rounding. Two tie if they're within a hundred-millionth of the cost.
- The report's line on the minimum, and a budget's refusal, give the minimum that was asked for, even if a region can't have it.
- A best possible margin of 100 points or more can't be entered as a limit. The refusal then says to drop that target, unless raising a cap brings the margin down.
