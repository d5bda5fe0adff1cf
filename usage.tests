expect time_to_clear(10s, 5, 0) == 10s
expect time_to_clear(10s, 5, 3) == 16s
expect time_to_clear(10s, 0, 3) == 30s
expect time_to_clear(0s, 0, 3) == 0s
expect time_to_clear(1000h, 1_000_000, 1_000_000) == 2000h

expect Usage { planned: 10s, length: 10s, used: 10s, needed: 15s }.saturation() == 1.5
