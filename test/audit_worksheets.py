#!/usr/bin/env python3
"""Writes random worksheets, and checks every line of their handouts with Python's own fractions.

The worksheets reuse named results, and may have a vocabulary and units of their own. Each verdict
is compared with trying every choice at every step.
"""
import random
import re
import sys
from collections import Counter
from fractions import Fraction

sys.dont_write_bytecode = True
from support import program
from support.calculations import value_of
from support.handouts import HandoutReader
from support.notation import modern
from support.worksheets import Formula, random_worksheet

seen = Counter()


class Audit(HandoutReader):
    """Goes through a handout from top to bottom, and lets no line pass unchecked."""

    def __init__(self, sheet, handout, is_hurried):
        super().__init__(handout, sheet.words, sheet.calculation)
        self.sheet, self.is_hurried = sheet, is_hurried

    def check(self):
        for item in self.sheet.items:
            (self.check_formula if isinstance(item, Formula) else self.check_figure)(item)
        assert not self.lines

    def check_formula(self, formula):
        exact = self.sheet.exact
        self.take(re.escape(self.words.avoid_remainders(formula.heading)))
        for text, value in formula.givens:
            assert text.isdigit() or modern(self.take(f"Given +{text} = (.+)")[1]) == value
        for number in formula.numbers:
            result = self.check_step(number, exact)
            assert number == formula.answer or self.words.read(self.take(".+")[0]) == result
        assert self.words.read(self.take("Exactly +(.+)")[1]) == value_of(formula.answer, exact)

    def check_figure(self, figure):
        assert modern(self.take(f"Author +{figure.text} = (.+)")[1]) == figure.value
        difference = figure.value - value_of(figure.answer, self.sheet.exact)
        if difference:
            self.check_amount(self.take(f"(.+) {side(difference)} the exact result")[1], difference)
            if figure.numbers:
                self.check_table(figure)
        self.check_verdict(figure)

    def check_table(self, figure):
        self.take("Compare +At every step +The author is +Result")
        for method, name, unit in self.calculation.habits():
            cells = re.split("  +", self.take(f"{method} to {name}  +(.+)")[1])
            result = self.calculation.by_habit(figure, method, unit)
            if result is None:
                assert cells == ["a division by zero"]
                seen["a habit divides by zero"] += 1
                continue
            assert len(cells) == 2 and self.words.read(cells[1]) == result
            if difference := figure.value - result:
                amount, direction = cells[0].rsplit(" ", 1)
                assert (modern(amount), direction) == (abs(difference), side(difference))
            else:
                assert cells[0] == "the same"

    def check_verdict(self, figure):
        verdict = self.take("Verdict +(.+)")[1]
        seen[re.match("Exact|Explained|Not explained|Undecided", verdict)[0]] += 1
        is_habit = self.calculation.is_by_habit(figure)
        stop = re.fullmatch(r"Undecided: .+ among sequences of (\d+) roundings?\.", verdict)
        if figure.fewest == 0:
            assert verdict == "Exact: nothing was dropped."
        elif stop and self.is_hurried and not is_habit:
            assert figure.fewest is None or figure.fewest >= int(stop[1])
            self.take("A larger --effort.+")
        elif figure.fewest is None and figure.numbers:
            assert verdict == "Not explained: no mixture of these roundings gives the figure."
        elif figure.fewest is None:
            assert verdict == "Not explained: there is no step to round."
        else:
            changed = self.check_working(figure)
            count = len(changed)
            seen["a negative result is rounded"] += sum(value < 0 for value in changed)
            assert verdict == f"Explained by {count} rounding{'s' * (count > 1)}:"
            assert count == figure.fewest or self.is_hurried and is_habit


def side(difference):
    return "below" if difference < 0 else "above"


def count_kinds(sheet):
    seen["edited vocabulary"] += bool(sheet.words.options)
    seen["round to"] += not sheet.has_usual_units
    if sheet.has_usual_units:
        larger_units = [size for _, size in sheet.calculation.units[1:]]
        seen["a part below a named 288th"] += Fraction(1, 288) in larger_units
    for item in sheet.items:
        if not isinstance(item, Formula) and item.fewest:
            uses = sheet.calculation.uses(item.answer)
            seen["a step used twice"] += len(uses) > len(item.numbers)
            seen["a step left out"] += len(item.numbers) < max(item.numbers)


def check_refusals(sheet, options):
    """Expects each line with a division like a remainder to be refused, and no other."""
    numbered = enumerate(sheet.lines, 1)
    if refused := [n for n, line in numbered if sheet.words.avoid_remainders(line) != line]:
        ended = program.run(["handout", "-", *options], "\n".join(sheet.lines))
        messages = "".join(f"uncia: -:{n}: .+ has two readings: .+\n" for n in refused)
        assert (ended.returncode, ended.stdout) == (1, ""), (sheet.lines, ended)
        assert re.fullmatch(messages, ended.stderr), (sheet.lines, ended)
        seen["a division like a remainder"] += 1


def main():
    rng = random.Random(1728)
    for _ in range(800):
        sheet = random_worksheet(rng)
        effort = ["--effort", str(rng.randint(1, 40))] if rng.random() < 0.25 else []
        options = [*sheet.words.options, *effort]
        count_kinds(sheet)
        check_refusals(sheet, options)
        handout = program.handout(sheet.text(), options)
        try:
            Audit(sheet, handout, is_hurried=bool(effort)).check()
        except Exception:
            print(options, sheet.words.singulars, sheet.text(), handout, sep="\n")
            raise

    # A change to the generator mustn't leave any of the twelve kinds of case untried.
    assert len(seen) == 12 and min(seen.values()) >= 20, seen


if __name__ == "__main__":
    main()
