#!/usr/bin/env python3
"""Writes random passages, and checks that --write-in changes only the wording of their handouts.

Each value in the handout without the option is worded again here, and the outcome has to be the
handout with the option, byte for byte.
"""
import random
import re
import sys
from collections import Counter

sys.dont_write_bytecode = True
from support.notation import LATIN_PLURALS
from support.program import handout
from support.worksheets import random_passage

NUMERALS = dict(
    M=1000, CM=900, D=500, CD=400, C=100, XC=90, L=50, XL=40, X=10, IX=9, V=5, IV=4, I=1,
)

# Each pattern has the text before a value, the value, and the text after it. The first to match a
# line counts.
PLACES = {
    "Exactly": r"(  Exactly +)(.+)()",
    "Leads to": r"(  Leads to +)(.+)()",
    "an author's amount": r"( {12}[\d /]+ \()(.+)(\) \w+ the exact result)",
    "a rounding's amount": r"( {12}\w+ to .+, (?:dropping|adding) [\d /]+ \()(.+)(\))",
    "Compare": r"( {12}(?:truncate|round) to .+  )(.+)()",
    "a step": r"( {12})(?!A larger)(.+)()",
}

seen = Counter()


def plural(word):
    return LATIN_PLURALS.get(word) or word.replace("päre", "pärettä")


def roman(number):
    if number >= 4_000_000:
        return str(number)
    if number >= 4000:
        return f"{roman(number // 1000)} milia {roman(number % 1000)}".strip()
    text = ""
    for letters, value in NUMERALS.items():
        text, number = text + letters * (number // value), number % value
    return text


def write(value, words, listed, is_amount):
    if value < 0:
        seen["negative"] += 1
        return f"minus ({write(-value, words, listed, is_amount)})"
    whole, rest = divmod(value, 1)
    named = [roman(whole)] if whole else []
    largest_first = sorted(words.singulars, key=words.singulars.get, reverse=True)
    parts = [word for word in largest_first if word in listed]
    has_exact_name = value % words.smallest == 0
    for word in parts + largest_first * has_exact_name:
        count, rest = divmod(rest, words.singulars[word])
        if count:
            named.append(word if count == 1 else f"{plural(word)} {roman(count)}")
            seen["a listed part" if word in listed else "a part that isn't listed"] += 1
    if rest == 0:
        return " ".join(named) or "nihil"
    seen["a remainder"] += 1
    remainder = f"{rest / words.singulars[parts[-1]]} {parts[-1]}"
    if is_amount:
        return f"{' '.join(named)} + {remainder}" if named else remainder
    return f"{' '.join(named) or 'nihil'}, remainder {remainder}"


def reword(line, words, listed):
    for place, pattern in PLACES.items():
        if (found := re.fullmatch(pattern, line)) and not line.endswith("a division by zero"):
            before, text, after = found.groups()
            seen[place] += 1
            return before + write(words.read(text), words, listed, "amount" in place) + after
    return line


def options_for(listed, rng):
    """Lists the parts by either of their words, in one option or in several."""
    options = []
    for word in listed:
        entry = rng.choice([word, plural(word), f" {word.upper()} "])
        if options and rng.random() < 0.7:
            options[-1] += f",{entry}"
        else:
            options += ["--write-in", entry]
    return options


def main():
    rng = random.Random(1728)
    for _ in range(600):
        passage = random_passage(rng)
        words, text = passage.words, passage.text()
        effort = rng.choice([rng.randint(1, 40), 100_000])
        options = [*words.options, "--effort", str(effort), *rng.choice([[], ["--follow"]])]
        listed = rng.choices(list(words.singulars), k=rng.randint(1, 6))
        expected = [reword(line, words, listed) for line in handout(text, options).split("\n")]
        options += options_for(listed, rng)
        for wanted, found in zip(expected, handout(text, options).split("\n"), strict=True):
            assert found == wanted, (options, words.singulars, text, found, wanted)

    # A change to the generator mustn't leave any of the ten kinds of case untried.
    assert len(seen) == 10 and min(seen.values()) >= 20, seen


if __name__ == "__main__":
    main()
