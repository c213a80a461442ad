"""The audits' own arithmetic and notation, which take nothing from the program."""
import math
import operator
from fractions import Fraction

# The built-in parts: each one's singular, its plural and its value.
_PARTS = """
    deunx deunces 11/12
    dextans dextantes 5/6
    dodrans dodrantes 3/4
    bes besses 2/3
    septunx septunces 7/12
    semis semisses 1/2
    quincunx quincunces 5/12
    triens trientes 1/3
    quadrans quadrantes 1/4
    sextans sextantes 1/6
    sescuncia sescunciae 1/8
    uncia unciae 1/12
    semuncia semunciae 1/24
    duella duellae 1/36
    sicilicus sicilici 1/48
    sextula sextulae 1/72
    scripulum scripula 1/288
"""
_ROWS = [row.split() for row in _PARTS.strip().splitlines()]
LATIN = {singular: Fraction(value) for singular, _, value in _ROWS}
LATIN_PLURALS = {singular: plural for singular, plural, _ in _ROWS}

LETTERS = dict(I=1, V=5, X=10, L=50, C=100, D=500, M=1000)
OPERATIONS = {"+": operator.add, "−": operator.sub, "×": operator.mul, "÷": operator.truediv}
METHODS = ["truncate", "round"]


def modern(text):
    """Reads a mixed number, such as "3 13/14" or "(-1/2)", which has to be in lowest terms."""
    parts = text.strip("(-)").split()
    assert all(str(Fraction(part)) == part for part in parts), text
    return sum(map(Fraction, parts)) * (-1 if "-" in text else 1)


def numeral(word):
    if word == "nihil":
        return 0
    values = [LETTERS[letter] for letter in word]
    return sum(-v if v < after else v for v, after in zip(values, values[1:] + [0]))


def digits_or_numeral(word):
    return int(word) if word.isdigit() else numeral(word)


def rounded(value, method, unit):
    count = math.floor(abs(value) / unit + (Fraction(1, 2) if method == "round" else 0))
    return count * unit * (-1 if value < 0 else 1)
