# Notes

## Open questions about the spec
None.

## Rules that must always hold
1. I never get times that halving the step moves by more than my tolerance, and a ride that both runs finish within it is never rejected.
2. A rider who stalls gets no finishing time, and I'm told where it happened. The two runs decide who stalls.
3. The laps of a finished ride cover exactly the race distance, and their printed times add up to the printed finishing time. The same goes for its splits.
4. The rider rides the power that I planned for each moment, with my watts and my times as I wrote them, and never gains energy that the plan didn't supply.
5. In every bend that a plan allows, the lean balances as README.md says, closely enough to move no time by more than 0.01 ms, even over 100 km. The body's path is never longer than the wheels', and the tires never press less than on a straight.
6. A mistake in my plan is refused, and never guessed at.
7. Every power that I'm given meets its target, and unless it's 0, 0.1 W less would miss it.
8. If I put the found lines in place of my `?` lines and delete the targets, the same options give exactly the same laps, ending and exit code.
9. In a report with splits, the powers and the lap times are those that I get without the option, and a split that ends on a lap's line has that lap's elapsed time.
10. I'm never told that a rider stalled at 3000 W unless the missed target's `?` had begun.

## Other rules
- Only one of a plan's mistakes is reported. That's the first line with a mistake of form or a bad `power` or `target` line, or else a `?` that no target follows, or else the first figure, in README.md's order, that's missing or has a bad value, or else the first target beyond the last lap. Of two `?` lines with no target between them, the second is the mistake.
- In M:SS, M is any number of digits, so an hour is 60:00. It has no sign or exponent, and a point needs a digit after it. A target's lap is only digits.
- A line ends with any of Unicode's line breaks: LF, CR LF, a lone CR, VT, FF, U+0085, U+2028 or U+2029.
- A length or a time with too many decimals is refused, not rounded. Zeros at the end don't count.
- "Before rounding" means to the nanosecond, which is how a run times its laps. So a lap that's printed at its target's very time may have missed it.
- A stall at the very nanosecond that the power changes is on the power before the change.
- A rider who reaches the finish at the very moment of a stall has finished, and one who reaches the end of a split then gets its time.
- If a lap's time and a split's tie for moving most, a rejection names the lap's.
