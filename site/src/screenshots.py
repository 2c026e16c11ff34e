#!/usr/bin/env python3
"""Answers the Screenshots port of site/src/ring_pixels.tests, since a page test can take a picture of
the window but can't read it. `stet doc TESTS.port` gives the protocol."""
import json
import struct
import sys
import zlib


def paeth(left, up, corner):
    to_left, to_up, to_corner = abs(up - corner), abs(left - corner), abs(left + up - 2 * corner)
    if to_left <= to_up and to_left <= to_corner:
        return left
    return up if to_up <= to_corner else corner


# PNG stores each byte as its difference from one of these guesses.
GUESSES = [
    lambda left, up, corner: 0,
    lambda left, up, corner: left,
    lambda left, up, corner: up,
    lambda left, up, corner: (left + up) // 2,
    paeth,
]


def square(name, left, top, size):
    with open(f"tmp/screenshots/{name}.png", "rb") as file:
        png = file.read()

    width, height, depth, kind, interlace = struct.unpack(">IIBBxxB", png[16:29])
    assert depth == 8 and interlace == 0, "this kind of PNG isn't supported"
    assert 0 <= left <= width - size and 0 <= top <= height - size, "that's outside the window"
    step = {2: 3, 6: 4}[kind]

    packed, at = b"", 8
    while at < len(png):
        length, tag = struct.unpack(">I4s", png[at : at + 8])
        if tag == b"IDAT":
            packed += png[at + 8 : at + 8 + length]
        at += length + 12

    # A pixel depends only on those above it and to its left. Each row gets a blank one in front.
    data, stride = zlib.decompress(packed), width * step + 1
    rows = [bytearray((left + size + 1) * step)]

    # The first two guesses don't look up, so nothing above such a row matters.
    first = max(y for y in range(top + 1) if y == 0 or data[y * stride] < 2)
    for start in range(first * stride, (top + size) * stride, stride):
        guess, above = GUESSES[data[start]], rows[-1]
        row = bytearray(step) + data[start + 1 : start + 1 + (left + size) * step]
        for i in range(step, len(row)):
            row[i] = (row[i] + guess(row[i - step], above[i], above[i - step])) % 256
        rows.append(row)

    return [
        [dict(zip("rgb", row[x * step :]), a=255) for x in range(left + 1, left + size + 1)]
        for row in rows[-size:]
    ]


for line in sys.stdin:
    call = json.loads(line)
    try:
        reply = {"ok": None if "reset" in call else square(*call["args"])}
    except (AssertionError, OSError) as error:
        reply = {"stop": str(error)}
    print(json.dumps(reply), flush=True)
