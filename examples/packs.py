"""An installer's price for a battery that's built from whole packs."""
import math


def price(wh, pack=4800):
    assert wh > 0
    packs = math.ceil(wh / pack)
    total = 1500 + packs * 2200
    if packs >= 5:
        total -= packs * 500
    return total
