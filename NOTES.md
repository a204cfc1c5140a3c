# Notes

## Open questions about the spec
- **Should a target that's out of reach hide a later stall?** At 3000 W a rider can end the target's lap late, and stall further on. The ticket asks for one message, but rule 2 says that a stall is always placed. So the ticket's line is followed by a second one that says where.
- **Is a target out of reach if 3000 W misses it, but less would meet it?** A short burst at the gun can get a rider under way, only to stall before the next stage, where 0 W would have waited for it. It's called out of reach, as the ticket says of any target that 3000 W misses.

## Rules that must always hold
1. I never get times that halving the step moves by more than my tolerance, and a ride that both runs finish within it is never rejected.
2. A rider who stalls gets no finishing time, and I'm told where it happened.
3. The laps cover exactly the race distance, and the printed lap times add up to the printed finishing time.
4. The rider rides the power that I planned for each moment, and never gains energy that the plan didn't supply.
5. In a bend the body's path is never longer than the wheels', and the tires never press less than on a straight.
6. A mistake in my plan is refused, and never guessed at.
7. Every power that I'm given meets its target, and unless it's 0, 0.1 W less would miss it.
8. If I put the found lines in place of my `?` lines and delete the targets, the same options give exactly the same laps, ending and exit code.
9. The powers that I gave as numbers, and the times at which power changes, are ridden as I wrote them.

## Other rules
- Only one of a plan's mistakes is reported. That's the first line with a mistake of form or a bad `power` or `target` line, or else a `?` that no target follows, or else the first figure, in README.md's order, that's missing or has a bad value, or else the first target beyond the last lap.
- Of two `?` lines with no target between them, the second is the mistake.
- In M:SS, M is any number of digits, so an hour is 60:00. It has no sign or exponent, and a point needs a digit after it. A target's lap is only digits.
- A line ends with any of Unicode's line breaks: LF, CR LF, a lone CR, VT, FF, U+0085, U+2028 or U+2029.
- A length or a time with too many decimals is refused, not rounded. Zeros at the end don't count.
- The maximum starting force limits the drive for the whole ride.
- Lap times are differences of rounded elapsed times, so identical laps can differ by a millisecond.
- "Before rounding" means to the nanosecond, which is how a run times its laps. So a lap that's printed at its target's very time may have missed it.
- A `?` looks only at its own target. It gets 0 W if that will do, even if the rider then stalls and puts the next target out of reach.
- A rider who reaches the finish at the very moment of a stall has finished.
- A rejection names the time that moved most.
