# A 4 km individual pursuit on a 250 m track.
distance_m          4000
straight_m          52.7
bend_m              72.3

mass_kg             82     # rider and bike
drag_area_m2        0.19   # CdA
rolling_resistance  0.002
max_force_n         450

#      from (s)  watts
power  0         1000
power  12        490
power  220       520
