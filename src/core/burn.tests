expect metered_dth(1_000, 1_030) == 1_030
expect metered_dth(0.499, 1_000) == 0 and metered_dth(0.5, 1_000) == 1
expect metered_dth(23_456.789, 1_027.345) == 24_098
expect metered_dth(2_500_000, 2_000) == 5_000_000

expect planned_dth(100, 7_000) == 700
expect planned_dth(0.049, 10_000) == 0 and planned_dth(0.05, 10_000) == 1
expect planned_dth(250_000, 20_000) == 5_000_000
