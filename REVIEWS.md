# Reviews

## 2027-01-06, at 587755c
**No bug found.**

What I tried, on the built program:
- 2,000 random plans with splits, at steps of 0.003 to 0.1 s, against a separate Runge-Kutta model written from README.md. They had late starts, coasting, stalls, short last laps and tracks with no straights. In the 1,896 that weren't rejected, every lap, split and stall time was within 1 ms of the model's, and every stall was in the same place. None was rejected at the default step. The printed times added up, splits on a lap's line had its time, and the rest of the report was the same without `--splits`.
- 1,500 random plans with targets. In the 966 that got powers, each power met its target, 0.1 W less and four lower powers didn't beat it, and the found lines put back in the plan gave the same report.
- 20,000 plans with figures at the ends of their ranges, at steps of up to 10 s. None panicked, printed a bad number or took a second.
- Odd numbers and times in plans and options, UTF-16, a plan given twice, a link, a pipe, the report piped back in, and a full disk.
- The largest inputs. 100 km with a target and 1 m splits took 6 s, and with a target on each of 2,500 laps, 16 s.

### For the owner to decide
Each of these could hurt a user, but is documented or could fairly be wanted.

1. **A long step can pass with a wrong time.** Take `distance_m 250`, `straight_m 52.7`, `bend_m 72.3`, `mass_kg 71`, `drag_area_m2 0.27`, `rolling_resistance 0.002`, `max_force_n 670`, `power 0 1330` and `power 9 100`. With `--step 4` it exits with 0 and prints 0:19.619. The right time is 0:19.533, so that's 86 times the tolerance. In 20,000 short races, the worst error that passed was 5 ms at a step of 1 s, 2 ms at 0.5 s and 1 ms at 0.3 s. README.md warns of this, and you've already declined a third run or a shorter limit on the step.
2. **Splits can get a ride rejected.** `examples/4km.plan --step 0.2` passes, and exits with 3 once `--splits 10` is added. I didn't see it at the default step. This is the open question in NOTES.md.
3. **A target can be called out of reach although less power meets it.** With the figures of examples/4km.plan, `power 0 ?`, `power 0.2 0`, `power 9 500` and `target 16 4:25` exit with 4, but 100 W finishes in 4:24.860. You've settled this as built, and README.md says so.
4. **A plan that's cut short in its schedule is ridden without a warning.** Without its last two bytes, examples/4km.plan ends in `power 220 52`, and finishes in 4:24.274 in place of 4:11.545. What's left is a valid plan, and the report doesn't repeat the schedule.

## 2027-01-06, second review, at 9435a24
**No bug found.** I looked where the review above didn't.

What I tried, on the built program, against a new adaptive Runge-Kutta model written from README.md:
- 4,500 plans at the default step. A third had figures far from any real rider's, a third had schedules like a power meter's, with up to 4,000 lines, and a third hovered near the stall speed. 16 were rejected. In the rest, every lap, split and stall time was within 1 ms of the model's.
- 3,000 plans with targets and splits, with slow targets, times a microsecond apart, last laps of 1 mm and uneven steps. In the 1,332 that got powers, the model agreed to 1 ms that each power meets its target and that 0.1 W less doesn't beat it. The found lines gave the same report. Each of the 1,631 messages about a target out of reach fitted the target that it named.
- 30,000 weak starts and coasts at steps of 0.1 to 10 s, to see whether a wrong ending can pass the step check. One did (1, below). A failed start's place can also be off by about 0.1 m at a step of 1 s or more.
- Options before the plan, repeated or empty. Odd file names, a pipe that pauses for 35 s, and closed or full streams. Control characters, no-break spaces and a byte order mark in the middle of a plan.
- Slow cases. 100 km with 50 targets among 495,000 power lines took 8 s, examples/targets.plan at the shortest step 21 s, and 100 km with a target of 25 hours 31 s.

### For the owner to decide
The four cases above still stand, and these are new. 2 and 3 use the figures of examples/4km.plan.

1. **A rider who only just fails to start can get a finishing time.** Take `distance_m 250`, `straight_m 52.7`, `bend_m 72.3`, `mass_kg 75`, `drag_area_m2 0.2`, `rolling_resistance 0.015`, `max_force_n 334` and `power 0 12.5`. With `--step 0.1` it exits with 0 and prints `Finished 250 m in 3:47.345`. The rider is really a hair under 1 m/s at 10 s, and the default step rightly reports a stall. This strains rule 2 in NOTES.md, and README.md only warns of wrong times at "a step of a second or so". I don't count it as a bug, since neither run stalls, and any stepping has such an edge. At the default step, in five plans, the range of powers that wrongly finished was under 0.004 W wide.
2. **An earlier `?` can put a target out of reach, and the message doesn't say so.** `power 0 1000`, `power 12 ?`, `target 1 0:25`, `power 4:00 ?` and `target 16 9:00` exit with 4: "at 3000 W the rider stalled in the back straight of lap 5, 1130.3 m from the start, at 3:35.925". The rider was then coasting on the 0 W found for the first `?`, which isn't printed, and the 3000 W hadn't begun. 5 W and 108.1 W meet both targets. NOTES.md gives this rule, but README.md doesn't mention this outcome.
3. **A found power isn't always the least, though `--help` says that it is.** `power 0 ?`, `power 0.5 0`, `power 9 500` and `target 16 4:25` get 121.7 W, but 40 W finishes in 4:24.841. Powers in between, such as 100 W, stall. The answer keeps README.md's rule, that 0.1 W less misses.
4. **On the tightest track allowed, times are off at any step.** Take `distance_m 100000`, `straight_m 0`, `bend_m 20`, `center_of_mass_m 2` and `power 0 50`, with the other figures of examples/4km.plan. It prints 201:41.053 at the default step and at 0.001 s, and README.md's equations give 201:41.031. No real track or rider is like this, and with the default height the times were within 1 ms.
