#!/usr/bin/env python3
# A slider's focus ring has to be whole. A page test can't see an outline, so this takes a picture
# with the focus and one without, and expects them to differ all the way round a circle.
import math
import sys

from screenshots import read_rows, take_pictures

# The slider, its value, and the window's width.
CASES = [
    (slider, value, width)
    for slider, values in [("Time", [0, 100, 200]), ("Temperature", [-80, 60, 200])]
    for value in values
    for width in [1366, 390]
]


def is_ring_whole(number):
    pairs = zip(read_rows(f"ring-{number}-off"), read_rows(f"ring-{number}-on"))
    ring = {
        (x, y)
        for y, (off, on) in enumerate(pairs)
        for x in range(len(off))
        if abs(off[x] - on[x]) > 60
    }
    if not ring:
        return False

    xs, ys = [x for x, _ in ring], [y for _, y in ring]
    middle = complex(min(xs) + max(xs), min(ys) + max(ys)) / 2
    radius = (max(max(xs) - min(xs), max(ys) - min(ys)) - 1) / 2
    circle = [middle + radius * math.e ** (1j * math.radians(angle)) for angle in range(0, 360, 5)]
    return all(any(abs(complex(*pixel) - point) < 0.9 for pixel in ring) for point in circle)


steps = [
    f'tab = open_tab("/"); tab.resize({width}, 1250); tab.type("Time", "200"); '
    f'tab.type("{slider}", "{value}"); tab.click(css("h1")); tab.set_reduced_motion(true); '
    f'wait(5s); tab.screenshot("ring-{number}-off"); '
    f'tab.press_in("{slider}", "escape"); tab.screenshot("ring-{number}-on")\n'
    for number, (slider, value, width) in enumerate(CASES)
]
take_pictures(steps)
cut = [case for number, case in enumerate(CASES) if not is_ring_whole(number)]
if cut:
    sys.exit(f"These focus rings aren't whole: {cut}")
