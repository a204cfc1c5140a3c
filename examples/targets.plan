# The powers that ride the first kilometer in 1:06, and 4 km in 4:10.
distance_m          4000
straight_m          52.7
bend_m              72.3

mass_kg             82     # rider and bike
drag_area_m2        0.19   # CdA
rolling_resistance  0.002
max_force_n         450

power  0     1000
power  12    ?
target 4     1:06
power  1:06  ?
power  3:40  520
target 16    4:10
