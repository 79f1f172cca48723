#!/usr/bin/env python3
# The ground has to meet the band of rates with no line between them. Whether one shows depends on
# the fraction of a pixel where they meet, so this tries several windows.
import sys

from screenshots import read_rows, take_pictures

WINDOWS = [(1366, 900), (1366, 768), (1440, 850), (1536, 864), (751, 1024), (390, 844)]

# The red in --bedrock, which is the band's color.
BEDROCK = 0x9D


def is_seamless(width, height):
    # This column is on the diagram, to the left of the rates.
    column = [row[width // 15 + 16] for row in read_rows(f"ground-{width}-{height}")]
    bottom = max(y for y in range(8, len(column)) if set(column[y - 8 : y]) == {BEDROCK})

    # The band is 37 pixels high, and the ground above it is nearly the same color.
    return all(abs(red - BEDROCK) <= 4 for red in column[bottom - 48 : bottom])


take_pictures(
    f'tab = open_tab("/"); tab.resize({width}, {height}); tab.screenshot("ground-{width}-{height}")\n'
    for width, height in WINDOWS
)
lined = [window for window in WINDOWS if not is_seamless(*window)]
if lined:
    sys.exit(f"A line runs across the ground in these windows: {lined}")
