"""Goes through the lines of a handout, and redoes the sums in them."""
import re

from .calculations import value_of
from .notation import METHODS, modern, rounded


class HandoutReader:
    """Each check takes its lines from the top of those that are left."""

    def __init__(self, text, words, calculation):
        self.words, self.calculation = words, calculation
        self.lines = [line.strip() for line in text.splitlines() if line]

    def take(self, pattern):
        line = self.lines.pop(0)
        found = re.fullmatch(pattern, line)
        assert found, (pattern, line)
        return found

    def check_step(self, number, values):
        left, sign, right = self.calculation.steps[number]
        shown = self.take(rf"Step {number} +(.+) {re.escape(sign)} (.+) = (.+)").groups()
        result = self.calculation.result(number, values)
        assert list(map(modern, shown)) == [value_of(left, values), value_of(right, values), result]
        return result

    def check_amount(self, text, difference):
        in_digits, named = re.fullmatch(r"(.+) \((.+)\)", text).groups()
        assert modern(in_digits) == self.words.read(named) == abs(difference)

    def check_working(self, figure):
        """Redoes the displayed working, and returns each value that it rounds."""
        values, changed = {}, []
        for number in figure.numbers:
            values[number] = exact = self.check_step(number, values)
            if self.lines[0].startswith(tuple(METHODS)):
                method, unit, shown, change, amount = self.take(
                    r"(\w+) to (.+): (.+), (dropping|adding) (.+)"
                ).groups()
                kept = rounded(exact, method, dict(self.calculation.units)[unit])
                assert modern(shown) == kept != exact
                assert change == ("dropping" if abs(kept) < abs(exact) else "adding")
                self.check_amount(amount, kept - exact)
                values[number] = kept
                changed.append(exact)
        shown = self.take("Giving +(.+), which is the author's figure")[1]
        assert modern(shown) == value_of(figure.answer, values) == figure.value
        return changed
