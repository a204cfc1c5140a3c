# Notes

## Open questions about the spec
- **Is a "lap time" the time a lap took, or the clock at its end?** Both are printed, so both are held to the tolerance. Otherwise small differences could add up in the finishing time unnoticed.
- **The oval is banked, but the coach gives no angle.** The banking is taken to match the rider's lean, so the tires carry the whole cornering load.
- **Leaning needs the height of the body, which the coach doesn't give.** It's an optional figure, 1 m by default.
- **Should a long step be allowed at all?** Two runs can agree by luck. With `--step 2 --tolerance 0.01`, one likely rider's standing lap passes at 33.501 s, and should be 33.476 s. It was seen with likely riders only at steps of 1 s or more, and at the default step only with figures that no rider has. A third run or a shorter longest step would make it rarer, but the spec asks for neither.
- **Is the time of a stall held to the tolerance?** The spec only names lap times. It's held to it too, so a ride whose laps all agree can exit with 3 and not 1, though the rejection says where it stalled. The alternative is to print the laps and a stall that may be a little out.
- **Does the "maximum starting force" apply after the start?** It limits the drive for the whole ride. A real figure, of some hundreds of newtons, only matters at low speed, but 30 N slows the example by 29 s.
- **Should a sliver of a lap be folded into the one before?** Lengths have at most 3 decimals, so a 333⅓ m track can't be given exactly, and 4000 m on one of 333.332 m ends with a thirteenth lap of 16 mm. It's printed as it is.

## Rules that must always hold
1. I never get times that halving the step moves by more than my tolerance, and a ride that both runs finish within it is never rejected.
2. A rider who stalls gets no finishing time, and I'm told where it happened.
3. The laps cover exactly the race distance, and the printed lap times add up to the printed finishing time.
4. The rider rides the power that I planned for each moment, and never gains energy that the plan didn't supply.
5. In a bend the body's path is never longer than the wheels', and the tires never press less than on a straight.
6. A mistake in my plan is refused, and never guessed at.

## Other rules
- Only one of a plan's mistakes is reported. That's the first line with a mistake of form or a bad `power` line, or else the first figure, in README.md's order, that's missing or has a bad value.
- A line ends with any of Unicode's line breaks: LF, CR LF, a lone CR, VT, FF, U+0085, U+2028 or U+2029.
- A length with more than 3 decimals is refused, not rounded.
- Lap times are differences of rounded elapsed times, so identical laps can differ by a millisecond.
- A rider who reaches the finish at the very moment of a stall has finished.
- A rejection names the time that moved most.
