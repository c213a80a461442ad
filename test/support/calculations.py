"""Works out steps, and tries every way of rounding them."""
from collections import namedtuple
from fractions import Fraction

from .notation import METHODS, OPERATIONS, rounded

# An operand is a given Fraction, the int that numbers an earlier step, or another operand that's
# used by its name.
Named = namedtuple("Named", "name operand")
Step = namedtuple("Step", "left sign right")


def value_of(operand, values):
    if isinstance(operand, Named):
        return value_of(operand.operand, values)
    return operand if isinstance(operand, Fraction) else values[operand]


class Calculation:
    """Numbered steps, and the units that they may be rounded to, each with its printed name."""

    def __init__(self, units):
        self.steps, self.units = {}, units

    def uses(self, operand):
        if isinstance(operand, Named):
            return self.uses(operand.operand)
        if isinstance(operand, Fraction):
            return []
        left, _, right = self.steps[operand]
        return [operand] + self.uses(left) + self.uses(right)

    def result(self, number, values):
        """Carries out one step. Returns None if it divides by zero."""
        left, sign, right = self.steps[number]
        if sign == "÷" and value_of(right, values) == 0:
            return None
        return OPERATIONS[sign](value_of(left, values), value_of(right, values))

    def endings(self, answer, numbers, values):
        """Yields the answer of every sequence of choices, with its number of roundings."""
        if not numbers:
            yield value_of(answer, values), 0
        elif (exact := self.result(numbers[0], values)) is not None:
            choices = {rounded(exact, method, unit) for _, unit in self.units for method in METHODS}
            for kept in sorted(choices | {exact}):
                for value, count in self.endings(answer, numbers[1:], {**values, numbers[0]: kept}):
                    yield value, count + (kept != exact)

    def fewest_roundings(self, answer, numbers):
        """The fewest roundings that lead to each value that the answer can have."""
        fewest = {}
        for value, count in self.endings(answer, numbers, {}):
            fewest[value] = min(count, fewest.get(value, count))
        return fewest

    def habits(self):
        """The rows of the Compare table."""
        return [(method, name, unit) for name, unit in self.units for method in METHODS]

    def is_by_habit(self, figure):
        return bool(figure.numbers) and any(
            self.by_habit(figure, method, unit) == figure.value for method, _, unit in self.habits()
        )

    def by_habit(self, figure, method, unit):
        values = {}
        for number in figure.numbers:
            if (exact := self.result(number, values)) is None:
                return None
            values[number] = rounded(exact, method, unit)
        return value_of(figure.answer, values)
