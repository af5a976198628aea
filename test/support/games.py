"""Games in the form that the page saves."""
import math

SPACINGS = {"brain": 1, "cauliflower": 2, "lettuce": 3, "carnation": 5, "trumpet": 8}
VISITORS = [15, 80, 300, 1000, 3000]


def plan(last_round, pieces=1, shops=False, straight_on=False):
    return dict(last_round=last_round, pieces=pieces, otter_shops=shops, works_straight_on=straight_on)


def piece(pattern, closed):
    rounds, total = [dict(stitches=6, increases=0)], 6
    for _ in range(closed):
        edge = 6 + total // SPACINGS[pattern]
        rounds.append(dict(stitches=edge, increases=edge - rounds[-1]["stitches"]))
        total += edge
    return dict(pattern=pattern, rounds=rounds, total_stitches=total)


def game(pattern, pearls_of_each=0, plan=None, closed=0, buttons=0):
    """A piece with 5 m of yarn on hand, just after it was cast on or a round closed."""
    pearls, gift = 5 * pearls_of_each, math.isqrt(25 * pearls_of_each)
    corals = [
        dict(pattern=it, colorway="coral", round_count=8, stitches=900, pearls=pearls_of_each, elapsed_ms=1)
        for it in SPACINGS
        if pearls
    ]
    gifts = dict.fromkeys(["pay", "helper_speed", "tap", "helper_bargain", "tool_bargain"], gift)
    kit = dict(
        helpers=[["shrimp", 1]] if pearls >= VISITORS[0] else [],
        has_otter=pearls >= VISITORS[1],
        bonuses=dict(gifts, speed=pearls, top_shelf=sum(pearls >= it for it in VISITORS)),
    )
    grown = piece(pattern, closed)
    received = 500 + 10 * (grown["total_stitches"] - 6)
    bench = dict(piece=grown, kit=kit, buttons=buttons, yarn=500, yarn_received=received, plan=plan)
    return dict(reef=dict(corals=corals), bench=bench)
