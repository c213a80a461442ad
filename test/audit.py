#!/usr/bin/env python3
"""Checks printed handouts as a reader with a pencil would, using Python's own fractions.

The proofs stop at the values that the handout is made from. This covers the text itself.
"""
import math
import operator
import os
import random
import re
import subprocess
from fractions import Fraction

SCRIPULA = dict(
    deunx=264, dextans=240, dodrans=216, bes=192, septunx=168, semis=144, quincunx=120, triens=96,
    quadrans=72, sextans=48, sescuncia=36, uncia=24, semuncia=12, duella=8, sicilicus=6,
    sextula=4, scripulum=1,
)
LETTERS = dict(I=1, V=5, X=10, L=50, C=100, D=500, M=1000)
OPERATIONS = {"+": operator.add, "−": operator.sub, "×": operator.mul, "÷": operator.truediv}
UNITS = {"scripulum": Fraction(1, 288), "uncia": Fraction(1, 12), "whole number": Fraction(1)}


def modern(text):
    """Reads a mixed number, such as "3 13/14" or "(-1/2)"."""
    size = sum(Fraction(part) for part in text.strip("(-)").split())
    return -size if "-" in text else size


def numeral(word):
    if word == "nihil":
        return 0
    values = [LETTERS[letter] for letter in word]
    return sum(-v if v < after else v for v, after in zip(values, values[1:] + [0]))


def roman(text):
    """Adds up the named parts and the stated remainder."""
    if text.startswith("minus ("):
        return -roman(text[len("minus ("):-1])
    named, _, remainder = text.partition(", remainder ")
    total = Fraction(remainder.removesuffix(" scripulum") or 0) / 288
    assert total < UNITS["scripulum"], text
    words = iter(named.split())
    for word in words:
        if word == "milia":
            total += 999 * math.floor(total)
        elif word == "scripula":
            total += Fraction(numeral(next(words)), 288)
        elif word in SCRIPULA:
            total += Fraction(SCRIPULA[word], 288)
        else:
            total += int(word) if word.isdigit() else numeral(word)
    return total


def rounded(value, method, unit):
    count = math.floor(abs(value) / unit + (Fraction(1, 2) if method == "round" else 0))
    return count * unit * (-1 if value < 0 else 1)


def follow(explanation, start, steps):
    """Redoes the displayed working of a chain of steps, and returns where it ends."""
    value, remaining = start, list(steps)
    for line in explanation.splitlines():
        if step := re.fullmatch(r"  Step \d+ +(.+) ([+−×÷]) (.+) = (.+)", line):
            assert (modern(step[1]), step[2], modern(step[3])) == (value, *remaining.pop(0)), line
            value = OPERATIONS[step[2]](value, modern(step[3]))
            assert value == modern(step[4]), line
        elif change := re.fullmatch(r" +(\w+) to (.+): (.+), (dropping|adding) (.+) \(.+\)", line):
            kept = rounded(value, change[1], UNITS[change[2]])
            gain = modern(change[5]) * (1 if change[4] == "adding" else -1)
            assert kept == modern(change[3]) and abs(kept) == abs(value) + gain, line
            value = kept
    assert not remaining
    return value


def audit(rng):
    """Plays an author who rounds at random, and checks the handout.

    Returns whether there was an explanation to check.
    """
    start = exact = figure = Fraction(rng.randint(1, 5000))
    formula, steps = str(start), []
    for _ in range(rng.randint(1, 5)):
        sign, whole, part = rng.choice("+−××÷÷"), rng.randint(0, 30), rng.choice(list(SCRIPULA))
        operand = whole + Fraction(SCRIPULA[part], 288)
        formula = f"({formula}) {sign} {whole} {part}"
        steps.append((sign, operand))
        exact, figure = OPERATIONS[sign](exact, operand), OPERATIONS[sign](figure, operand)
        if rng.random() < 0.5 or len(steps) == 5:
            figure = rounded(figure, rng.choice(["truncate", "round"]), rng.choice(list(UNITS.values())))

    command = [os.environ["PROGRAM"], "calc", formula]
    can_be_written = figure >= 0 and (figure * 288).denominator == 1
    if can_be_written:
        command += ["--author", f"scripula {figure * 288}"]
    handout = subprocess.run(command, check=True, capture_output=True, encoding="utf-8").stdout

    assert roman(re.search(r"Exactly +(.+)", handout)[1]) == exact, handout
    if not can_be_written:
        return False
    verdict = handout.partition("  Verdict   ")[2]
    assert verdict.startswith("Exact" if figure == exact else "Explained"), handout
    if figure != exact:
        assert follow(verdict, start, steps) == figure, handout
    return figure != exact


generator = random.Random(288)
explanations = sum(audit(generator) for _ in range(600))
assert explanations > 200, explanations
