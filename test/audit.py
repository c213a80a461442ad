#!/usr/bin/env python3
"""Checks printed handouts as a reader with a pencil would, using Python's own fractions.

The proofs stop at the values that the handout is made from. This covers the text itself.
"""
import math
import random
import re
import sys
from fractions import Fraction

sys.dont_write_bytecode = True
from support import program
from support.notation import LATIN, METHODS, OPERATIONS, digits_or_numeral, modern, numeral, rounded

UNITS = {"scripulum": Fraction(1, 288), "uncia": Fraction(1, 12), "whole number": Fraction(1)}


def roman(text):
    """Adds up a result in the built-in parts, of which only the scripulum may have a count."""
    if text.startswith("minus ("):
        return -roman(text[len("minus ("):-1])
    named, _, remainder = text.partition(", remainder ")
    total = Fraction(remainder.removesuffix(" scripulum") or 0) / 288
    assert total < UNITS["scripulum"], text
    words = iter(named.split())
    for word in words:
        if word == "milia":
            total += 999 * math.floor(total)
        elif word == "scripula":
            total += Fraction(numeral(next(words)), 288)
        elif word in LATIN:
            total += LATIN[word]
        else:
            total += digits_or_numeral(word)
    return total


def follow(explanation, start, steps):
    """Redoes the displayed working of a chain of steps, and returns where it ends."""
    value, remaining = start, list(steps)
    for line in explanation.splitlines():
        if step := re.fullmatch(r"  Step \d+ +(.+) ([+−×÷]) (.+) = (.+)", line):
            assert (modern(step[1]), step[2], modern(step[3])) == (value, *remaining.pop(0)), line
            value = OPERATIONS[step[2]](value, modern(step[3]))
            assert value == modern(step[4]), line
        elif change := re.fullmatch(r" +(\w+) to (.+): (.+), (dropping|adding) (.+) \(.+\)", line):
            kept = rounded(value, change[1], UNITS[change[2]])
            gain = modern(change[5]) * (1 if change[4] == "adding" else -1)
            assert kept == modern(change[3]) and abs(kept) == abs(value) + gain, line
            value = kept
    assert not remaining
    return value


def audit(rng):
    """Plays an author who rounds at random, and checks the handout.

    Returns whether there was an explanation to check.
    """
    start = exact = figure = Fraction(rng.randint(1, 5000))
    formula, steps = str(start), []
    for _ in range(rng.randint(1, 5)):
        sign, whole, part = rng.choice("+−××÷÷"), rng.randint(0, 30), rng.choice(list(LATIN))
        operand = whole + LATIN[part]
        formula = f"({formula}) {sign} {whole} {part}"
        steps.append((sign, operand))
        exact, figure = OPERATIONS[sign](exact, operand), OPERATIONS[sign](figure, operand)
        if rng.random() < 0.5 or len(steps) == 5:
            figure = rounded(figure, rng.choice(METHODS), rng.choice(list(UNITS.values())))

    command = ["calc", formula]
    can_be_written = figure >= 0 and (figure * 288).denominator == 1
    if can_be_written:
        command += ["--author", f"scripula {figure * 288}"]
    handout = program.output(command)

    assert roman(re.search(r"Exactly +(.+)", handout)[1]) == exact, handout
    if not can_be_written:
        return False
    verdict = handout.partition("  Verdict   ")[2]
    assert verdict.startswith("Exact" if figure == exact else "Explained"), handout
    if figure != exact:
        assert follow(verdict, start, steps) == figure, handout
    return figure != exact


def main():
    rng = random.Random(288)
    explanations = sum(audit(rng) for _ in range(600))
    assert explanations > 200, explanations


if __name__ == "__main__":
    main()
