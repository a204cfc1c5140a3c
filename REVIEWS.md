# Reviews

## 2027-01-06, at 587755c
**No bug found.**

What I tried, on the built program:
- 2,000 random plans with splits, at steps of 0.003 to 0.1 s, against a separate Runge-Kutta model written from README.md. They had late starts, coasting, stalls, short last laps and tracks with no straights. In the 1,896 that weren't rejected, every lap, split and stall time was within 1 ms of the model's, and every stall was in the same place. None was rejected at the default step. The printed times added up, splits on a lap's line had its time, and the rest of the report was the same without `--splits`.
- 1,500 random plans with targets. In the 966 that got powers, each power met its target, 0.1 W less and four lower powers didn't beat it, and the found lines put back in the plan gave the same report.
- 20,000 plans with figures at the ends of their ranges, at steps of up to 10 s. None panicked, printed a bad number or took a second.
- Odd numbers and times in plans and options, UTF-16, a plan given twice, a link, a pipe, the report piped back in, and a full disk.
- The largest inputs. 100 km with a target and 1 m splits took 6 s, and with a target on each of 2,500 laps, 16 s.

### For the owner to decide
Each of these could hurt a user, but is documented or could fairly be wanted.

1. **A long step can pass with a wrong time.** Take `distance_m 250`, `straight_m 52.7`, `bend_m 72.3`, `mass_kg 71`, `drag_area_m2 0.27`, `rolling_resistance 0.002`, `max_force_n 670`, `power 0 1330` and `power 9 100`. With `--step 4` it exits with 0 and prints 0:19.619. The right time is 0:19.533, so that's 86 times the tolerance. In 20,000 short races, the worst error that passed was 5 ms at a step of 1 s, 2 ms at 0.5 s and 1 ms at 0.3 s. README.md warns of this, and you've already declined a third run or a shorter limit on the step.
2. **Splits can get a ride rejected.** `examples/4km.plan --step 0.2` passes, and exits with 3 once `--splits 10` is added. I didn't see it at the default step. This is the open question in NOTES.md.
3. **A target can be called out of reach although less power meets it.** With the figures of examples/4km.plan, `power 0 ?`, `power 0.2 0`, `power 9 500` and `target 16 4:25` exit with 4, but 100 W finishes in 4:24.860. You've settled this as built, and README.md says so.
4. **A plan that's cut short in its schedule is ridden without a warning.** Without its last two bytes, examples/4km.plan ends in `power 220 52`, and finishes in 4:24.274 in place of 4:11.545. What's left is a valid plan, and the report doesn't repeat the schedule.
