#!/usr/bin/env python3
"""Runs pages far larger than any homepage through the built program, and checks its JSON."""
import json
import os
import re
import subprocess

COUNT = 2000


def drawing(name, width, places, numbers=range(COUNT)):
    """Draws box numbers[n] at places[n], which is (column, row, columns, rows) on a grid."""
    sheet = [[" "] * 8 * max(x + w for x, _, w, _ in places)
             for _ in range(4 * max(y + h for _, y, _, h in places))]
    for number, (x, y, w, h) in zip(numbers, places):
        inner = 8 * w - 3
        labels = [f"b{number}", "h>=9"] + [""] * (4 * h - 4)
        edge = "+" + "~" * inner + "+"
        for at, line in enumerate([edge] + [f":{text:{inner}}:" for text in labels] + [edge]):
            sheet[4 * y + at][8 * x:8 * x + len(line)] = line
    return f"layout {name} {width} gap=3\n" + "".join("".join(row) + "\n" for row in sheet)


def grid(columns):
    return [(n % columns, n // columns, 1, 1) for n in range(COUNT)]


def run(source, widths=()):
    command = [os.environ["PROGRAM"], "-", "--json"] + [f"--width={width}" for width in widths]
    return subprocess.run(command, input=source, capture_output=True, text=True)


def check(source, count, widths):
    result = run(source, widths)
    assert result.returncode == 0, result.stderr
    report = json.loads(result.stdout)
    assert report["reading_order"] == [f"b{n}" for n in range(count)]
    assert [screen["width"] for screen in report["screens"]] == widths
    for screen in report["screens"]:
        assert [box["name"] for box in screen["boxes"]] == report["reading_order"]
        for row in screen["rows"]:
            assert sum(part["width"] for part in row["parts"]) == row["width"]
        edges = [(b["x"], b["y"], b["x"] + b["width"], b["y"] + b["height"])
                 for b in screen["boxes"]]
        for at, (left, top, right, bottom) in enumerate(edges):
            assert 0 <= left < right <= screen["width"] and 0 <= top < bottom <= screen["height"]
            assert all(r <= left or b <= top for _, _, r, b in edges[:at])
    return report["screens"]


phone = drawing("phone", 320, grid(1))
check(phone + drawing("desktop", 1000, grid(40)) + drawing("wall", 500_000, grid(COUNT)),
      COUNT, [375, 1283, 1_000_000_000])

# Each box takes the top or the left of what remains, so the groups nest 200 deep.
nested = [place for n in range(100) for place in [(n, n, 101 - n, 1), (n, n + 1, 1, 100 - n)]]
check(drawing("nested", 1000, nested), len(nested), [1000, 7777])

# Every pair of boxes is a contradiction.
backward = run(phone + drawing("backward", 1000, grid(1)[::-1]))
assert (backward.returncode, backward.stdout) == (1, "")
assert backward.stderr.splitlines()[0].endswith("the reading order of b0, b1")
assert len(backward.stderr.splitlines()) == 4


def stack(name, width, numbers):
    return drawing(name, width, grid(1)[:len(numbers)], numbers)


def blamed(layouts):
    result = run("optional " + " ".join(f"b{n}" for n in range(COUNT)) + "\n" + layouts)
    assert (result.returncode, result.stdout) == (1, "")
    return set(re.findall(r"\bb\d+", result.stderr))


# All the other boxes lie between the two at fault.
assert blamed(phone + stack("swapped", 1000, [COUNT - 1, 0])) == {"b0", f"b{COUNT - 1}"}

# 40 layouts make a ring with two boxes at each step, and so 2 ** 40 circles. They all run through
# b200 and b201, which contradict each other by themselves.
steps = [[200], [201]] + [[2 * n, 2 * n + 1] for n in range(40)] + [[200]]
ring = [stack(f"step-{n}", 1000 + n, steps[n] + steps[n + 1]) for n in range(len(steps) - 1)]
assert blamed("".join(ring) + stack("back", 2000, [201, 200])) == {"b200", "b201"}


def label_row(labels):
    """Draws boxes side by side, which stretch across. Each has its words on separate lines."""
    edge = " ".join("+" + "~" * 24 + "+" for _ in labels)
    lines = [" ".join(f"|{word:24}|" for word in words) for words in zip(*labels)]
    return "\n".join([edge] + lines + [edge]) + "\n"


# As the screen widens, these boxes leave their minimums and meet their maximums one by one.
bounded = [(f"b{n}", f"w>={1 + n}", f"w<={2 + 2 * n}", "h=16:9+5") for n in range(COUNT)]
source = "layout bounded 2100000 gap=3 max=9000001\n" + label_row(bounded)
for screen in check(source, COUNT, [2_100_000, 3_000_000, 4_000_000, 1_000_000_000]):
    for n, box in enumerate(screen["boxes"]):
        assert 1 + n <= box["width"] <= 2 + 2 * n
        assert box["height"] == -(-box["width"] * 9 // 16) + 5

tallest = "".join(label_row([(f"b{n}", "h=1:10000+1000000000")]) for n in range(COUNT))
[screen] = check("layout tall 1\n" + tallest, COUNT, [1_000_000_000])
assert screen["height"] == COUNT * 10_001_000_000_000

shaped = drawing("nested", 1000, nested).replace(":h>=9  ", ":h>=2:1")
assert "2:1" in shaped
check(shaped, len(nested), [1000, 1_000_000_000])

# A row is one set of twins, and then a thousand pairs.
for sets in [1, COUNT // 2]:
    twins = label_row([(f"b{n}", f"w>={1 + n % sets}", "h=1:1") for n in range(COUNT)])
    held, *free = check("layout twins 1100000 gap=3\n" + twins, COUNT,
                        [1_500_001, 2_500_000, 999_999_000])
    widths = [box["width"] for box in held["boxes"]]
    assert widths == widths[:sets] * (COUNT // sets)

    # On the wider screens no minimum holds a box, so the shares are simple to work out.
    for screen in free:
        total = screen["width"] + 3
        shared = [total * (n + 1) // COUNT - total * n // COUNT - 3 for n in range(COUNT)]
        equal = [min(shared[n::sets]) for n in range(sets)] * (COUNT // sets)
        assert [box["width"] for box in screen["boxes"]] == equal
        freed = sum(shared) - sum(equal)
        assert screen["rows"][0]["parts"][-1] == {"kind": "blank", "width": freed}

# Each of a sidebar's boxes is drawn at one of forty widths.
ragged = "layout ragged 1000 gap=3\n"
for n in range(0, COUNT, 2):
    inner = 12 + n // 2 % 40
    edge = f"+{'~' * 12}+ +{'-' * inner}+\n"
    ragged += edge + f"|{f'b{n} h=9':12}| |{f'b{n + 1} h=9':{inner}}|\n"
    ragged += f"|{'':12}| |{'w=300':{inner}}|\n" + edge
[screen] = check(ragged, COUNT, [1280])
assert {(box["x"], box["width"]) for box in screen["boxes"]} == {(0, 977), (980, 300)}

# Beside a rail, each box is drawn below the last, and further right.
stairs = [(n, n, 1, 1) for n in range(300)] + [(300, 0, 1, 300)]
[screen] = check(drawing("stairs", 1000, stairs), len(stairs), [9000])
assert [box["y"] for box in screen["boxes"]] == [12 * n for n in range(300)] + [0]
