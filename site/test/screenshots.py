# Takes pictures of the page and reads them, for the scripts beside this one.
import os
import struct
import subprocess
import zlib


def take_pictures(steps):
    """Runs each line of steps on the page, from the project's top, where the pictures are saved."""
    os.chdir(os.path.join(os.path.dirname(os.path.abspath(__file__)), "..", ".."))
    subprocess.run(["stet", "eval", "site/src/app.stet"], input="".join(steps), text=True, check=True,
                   stdout=subprocess.DEVNULL)


def read_rows(name):
    """Each row of a screenshot, as the bytes of its red channel."""
    with open(f"tmp/screenshots/{name}.png", "rb") as file:
        data = file.read()
    width, _, _, color_type = struct.unpack(">IIBB", data[16:26])
    channels = {2: 3, 6: 4}[color_type]
    at, packed = 8, b""
    while at < len(data):
        size, kind = struct.unpack(">I4s", data[at : at + 8])
        if kind == b"IDAT":
            packed += data[at + 8 : at + 8 + size]
        at += size + 12

    raw, stride, rows = zlib.decompress(packed), 1 + width * channels, [bytes(width)]
    for start in range(0, len(raw), stride):
        method, row = raw[start], bytearray(raw[start + 1 : start + stride : channels])
        left = corner = 0
        for x, up in enumerate(rows[-1]):
            guess = (0, left, up, (left + up) // 2, left)[method]
            if method == 4 and up != corner:
                guess = min(left, up, corner, key=lambda it: abs(left + up - corner - it))
            left = row[x] = (row[x] + guess) % 256
            corner = up
        rows.append(row)
    return rows[1:]
