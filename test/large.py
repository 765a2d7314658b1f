#!/usr/bin/env python3
"""Runs the built program on very bushy, very wide and very deep trees."""
import os
import subprocess


def audit(text):
    # Each of these takes about a second. Work that's repeated at every level would take minutes.
    run = subprocess.run(
        [os.environ["PROGRAM"]], input=text, capture_output=True, text=True, timeout=40
    )
    return run.returncode, run.stdout.splitlines(), run.stderr


def moves(count, position):
    return " ".join(f"m{i} {position}" for i in range(count))


def line_of_play(half_moves, mark, last):
    return "mate in 2000 intended a " + (mark + " { a ") * half_moves + last + " }" * half_moves


# Two million mates, with a dual at each of White's later turns.
position = "mate"
for _ in range(7):
    position = "all { " + moves(8, position) + " }"
code, lines, _ = audit("mate in 4 intended m0 " + position)
assert code == 1 and lines[1:8] == [f"  cooked by m{i}" for i in range(1, 8)]
assert sum(line.startswith("  after ") for line in lines) == 8 + 8**3 + 8**5

# A million first moves.
code, lines, _ = audit("mate in 1 intended K all { K mate " + moves(10**6, "stalemate") + " }")
assert code == 0 and lines.count("  m999999: failure, stalemate") == 1

# The longest line, with a million moves at its end.
last = "all { " + moves(10**6, "stalemate") + " y mate z mate }"
code, lines, _ = audit(line_of_play(3998, "all", last))
assert code == 0 and lines[-1].endswith(" 1999.a a: y, z")

# The longest line, with a gap at its end.
code, lines, _ = audit(line_of_play(3998, "all", "some { a some { a mate } }"))
assert code == 3 and lines[1].startswith("  unexplored: White's moves after 1.a a 2.a a ")

# A line that's too long is refused, and doesn't overflow the stack.
code, lines, error = audit(line_of_play(10**6, "all", "mate"))
assert code == 2 and lines == [] and "longer than 4000 half-moves" in error
