"""Prints a long feeder with a place at each bend, for timing: python3 bench/feeder.py SECTIONS [SEED]"""
import random
import sys

sections = int(sys.argv[1])
rng = random.Random(int(sys.argv[2]) if len(sys.argv) > 2 else 1)


def draw_slope():
    kind = rng.random()
    if kind < 0.70:
        return 0
    if kind < 0.95:
        return round(rng.uniform(-15, 15), 1)
    return rng.choice([-90, 90])


def run(slope):
    return f"run {rng.uniform(2, 40):.1f}" + (f" slope {slope:g}" if slope else "")


print("units metric\nweight 3.2\nmax-tension 20000\nmax-sidewall 7300\nback-tension 150")
print("friction", *(f"{0.15 + 0.025 * n:.3f}" for n in range(16)))
print("place Start reel 100 winch 150")
entry = 0
print(run(entry))
for n in range(1, sections // 2 + 1):
    print(f"place P{n} box {rng.randint(200, 900)} winch {rng.randint(100, 400)}")
    angles = []
    while not angles:
        slope = draw_slope()
        least, most = abs(slope - entry), 180 - abs(slope + entry)
        angles = [a for a in (11.25, 22.5, 30, 45, 90) if least <= a <= most]
    print(f"bend {rng.choice(angles)} radius {rng.uniform(0.6, 3):.2f}")
    print(run(slope))
    entry = slope
print("place End reel 120 winch 150")
