"""Draws worksheets, and remembers what their handouts have to say."""
from collections import namedtuple
from fractions import Fraction

from .calculations import Calculation, Named, Step, value_of
from .vocabularies import Vocabulary

PRECEDENCE = {"+": 1, "−": 1, "×": 2, "÷": 2}
TYPED = {"+": "+", "−": "-", "×": "*", "÷": "/"}

Formula = namedtuple("Formula", "heading givens numbers answer")

# `numbers` are those of the steps that lead to the answer. `fewest` is how few roundings give the
# figure, or None if none do.
Figure = namedtuple("Figure", "text value answer numbers fewest")

# `remaining` has only the steps that are left after the carried figures. `fewest` has the fewest
# roundings for each value that they can lead to.
StatedFigure = namedtuple(
    "StatedFigure", "number subject is_variant value carried remaining answer numbers fewest"
)


class Worksheet:
    """An empty worksheet with a random vocabulary and random units, for formulas to be added to."""

    def __init__(self, rng):
        self.rng, self.words = rng, Vocabulary(rng)
        self.lines, self.items, self.exact, self.names = [], [], {}, {}
        self.has_usual_units = rng.random() < 0.5
        self.units_line, units = self.usual_units() if self.has_usual_units else self.own_units()
        self.calculation = Calculation(units)

    def usual_units(self):
        word_for = {size: word for word, size in self.words.singulars.items()}
        sizes = sorted({self.words.smallest, Fraction(1, 288), Fraction(1, 12)} & set(word_for))
        units = [(word_for[size], size) for size in sizes]
        return "# the usual units", [*units, ("whole number", Fraction(1))]

    def own_units(self):
        smallest = self.words.smallest
        choices = [smallest, 5 * smallest, 1 + smallest, Fraction(1), Fraction(10)]
        sizes = self.rng.sample(choices, self.rng.randint(1, 3))
        typed = [(self.words.write_unit(size), size) for size in sizes]
        units = [("whole number" if size == 1 else text, size) for text, size in typed]
        return "round to: " + ", ".join(text for text, _ in typed), units

    def text(self):
        return self.words.avoid_remainders("\n".join(self.lines))

    def expression(self, size, givens, precedence=0):
        """Adds `size` steps, and returns their text and their answer."""
        rng, steps = self.rng, self.calculation.steps
        if size == 0 and self.names and rng.random() < 0.4:
            return rng.choice(list(self.names.items()))
        if size == 0:
            value = rng.choice([0, 1, 3, 7, 7, 11, 29, 4100]) + rng.choice(
                [Fraction(0), self.words.smallest * rng.randrange(2000) % 1]
            )
            givens.append((self.words.write(value), value))
            return givens[-1]
        sign, left_size = rng.choice("+−××÷÷÷"), rng.randrange(size)
        left_text, left = self.expression(left_size, givens, PRECEDENCE[sign])
        right_text, right = self.expression(size - 1 - left_size, givens, PRECEDENCE[sign] + 1)
        if sign == "÷" and value_of(right, self.exact) == 0:
            sign = "×"
        number = len(steps) + 1
        steps[number] = Step(left, sign, right)
        self.exact[number] = self.calculation.result(number, self.exact)
        text = left_text + rng.choice([f" {sign} ", f" {TYPED[sign]} ", TYPED[sign]]) + right_text
        return f"({text})" if PRECEDENCE[sign] < precedence or rng.random() < 0.1 else text, number

    def add_formula(self, name):
        first, givens = len(self.calculation.steps) + 1, []
        heading, answer = self.expression(self.rng.choice([0, 1, 1, 2, 2, 3]), givens)
        if name:
            heading, self.names[name] = f"{name} = {heading}", Named(name, answer)
        self.lines.append(heading + self.rng.choice(["", "  # pedes: a = b"]))
        numbers = range(first, len(self.calculation.steps) + 1)
        self.items.append(Formula(heading, givens, numbers, answer))
        return answer

    def add_figure(self, answer):
        """Adds a figure that some roundings give, or one that's close to it."""
        numbers = sorted(set(self.calculation.uses(answer)))
        if len(numbers) > 5:  # Trying every choice would take too long.
            return
        fewest = self.calculation.fewest_roundings(answer, numbers)
        value = self.rng.choice(list(filter(self.words.can_write, fewest)) or [Fraction(1)])
        value += self.words.smallest * self.rng.choice([0, 0, 1])
        figure = Figure(self.words.write(value), value, answer, numbers, fewest.get(value))
        self.lines.append(f"author: {figure.text}")
        self.items.append(figure)


def random_worksheet(rng):
    sheet = Worksheet(rng)
    for index in range(rng.randint(1, 4)):
        answer = sheet.add_formula(f"r{index}" if rng.random() < 0.8 else None)
        for _ in range(rng.randint(0, 2)):
            sheet.add_figure(answer)
    sheet.lines.insert(rng.randint(0, len(sheet.lines)), sheet.units_line)
    return sheet


class Passage(Worksheet):
    """A worksheet whose figures go on from the earlier ones."""

    def __init__(self, rng):
        super().__init__(rng)
        self.main_figures, self.figures = {}, []

    def carry(self, operand, steps, carried):
        """Works back from an operand, and collects the steps and the figures that it meets."""
        if isinstance(operand, Named):
            if operand.name not in self.main_figures:
                return self.carry(operand.operand, steps, carried)
            carried.add(self.main_figures[operand.name].number)
            return self.main_figures[operand.name].value
        if isinstance(operand, int):
            left, sign, right = self.calculation.steps[operand]
            left, right = (self.carry(side, steps, carried) for side in (left, right))
            steps[operand] = Step(left, sign, right)
        return operand

    def state(self, name, original, is_variant):
        """Adds a figure that's about right, or follows, or is near one that does."""
        remaining, carried = Calculation(self.calculation.units), set()
        answer = self.carry(original, remaining.steps, carried)
        numbers = sorted(remaining.steps)
        if len(numbers) > 4:  # Trying every choice would take too long.
            return
        fewest = remaining.fewest_roundings(answer, numbers)
        exact = value_of(original, self.exact)
        choices = self.rng.choice([list(fewest), [exact - exact % self.words.smallest]])
        value = self.rng.choice(list(filter(self.words.can_write, choices)) or [Fraction(1)])
        value += self.rng.choice([0, 0, 0, 1, self.words.smallest])
        number = len(self.figures) + 1
        subject = name or self.words.avoid_remainders(self.items[-1].heading)
        figure = StatedFigure(
            number, subject, is_variant, value, sorted(carried), remaining, answer, numbers, fewest
        )
        self.lines.append(f"author: {self.words.write(value)}")
        self.figures.append(figure)
        if name and not is_variant:
            self.main_figures[name] = figure


def random_passage(rng):
    passage = Passage(rng)
    passage.lines.append(passage.units_line)
    for index in range(rng.randint(1, 16)):
        name = f"r{index}" if rng.random() < 2 / (index + 2) else None
        answer = passage.add_formula(name)
        for at in range(rng.choice([0, 1, 1, 1, 2])):
            passage.state(name, answer, is_variant=at > 0)
    return passage
