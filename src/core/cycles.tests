import ./samples { night_cycle, usual_terms }

expect not are_in_order(usual_terms().cycles.reversed())
expect not are_in_order([night_cycle("03:00", "02:00")])
expect not are_in_order([night_cycle("01:00", "02:00"), night_cycle("03:00", "04:00")])
