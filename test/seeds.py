#!/usr/bin/env python3
"""The same seed gives the same key and the same files again."""
from program import make


def check_repeats():
    for seed in [7, 0, -7, 2**63 - 1, -2**63]:
        for steps in [1, 3, 6]:
            options = ["-n", 8, "--seed", seed, "--steps", steps]
            key, files = make(*options)
            assert make(*options) == (key, files), options
            assert key.count("\nCard ") == 8 and len(files) == 16, options


def check_more_than_six_steps():
    assert make("-n", 20, "--seed", 7, "--steps", 99) == make("-n", 20, "--seed", 7, "--steps", 6)


def check_larger_count():
    """It keeps the first cards, and from 100 on their names get another digit."""
    few_key, few = make("-n", 8, "--seed", 7)
    key, files = make("-n", 100, "--seed", 7)
    sides = ["front", "back"]
    assert key.startswith(few_key)
    assert set(files) == {f"card-{number:03}-{side}.svg" for number in range(1, 101) for side in sides}
    assert few == {
        f"card-{number:02}-{side}.svg": files[f"card-{number:03}-{side}.svg"]
        for number in range(1, 9) for side in sides
    }


check_repeats()
check_more_than_six_steps()
check_larger_count()
