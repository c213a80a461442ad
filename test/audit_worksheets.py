#!/usr/bin/env python3
"""Writes random worksheets, and checks every line of their handouts with Python's own fractions.

The worksheets reuse named results, and may have a vocabulary and units of their own. Each verdict
is compared with trying every choice at every step.
"""
import random
import re
import sys
from collections import Counter, namedtuple
from fractions import Fraction
from pathlib import Path

sys.dont_write_bytecode = True
from support import program
from support.notation import LATIN, LETTERS, METHODS, OPERATIONS, digits_or_numeral, modern, rounded

PRECEDENCE = {"+": 1, "−": 1, "×": 2, "÷": 2}
TYPED = {"+": "+", "−": "-", "×": "*", "÷": "/"}

# An operand is a given Fraction, the int that numbers an earlier step, or another operand that's
# used by its name.
Named = namedtuple("Named", "name operand")
Step = namedtuple("Step", "left sign right")
Formula = namedtuple("Formula", "heading givens numbers answer")
Figure = namedtuple("Figure", "text value answer numbers fewest")

rng = random.Random(1728)
seen = Counter()


def spell(number):
    """Writes a number in digits, or in a numeral that only adds."""
    if number >= 5000 or rng.random() < 0.6:
        return str(number)
    word = ""
    for letter, value in reversed(LETTERS.items()):
        word, number = word + letter * (number // value), number % value
    return word or "nihil"


def value_of(operand, values):
    if isinstance(operand, Named):
        return value_of(operand.operand, values)
    return operand if isinstance(operand, Fraction) else values[operand]


class Vocabulary:
    """The built-in words, or else invented ones in a file."""

    def __init__(self):
        if rng.random() < 0.4:
            self.singulars = LATIN
            self.plurals = dict(unciae=Fraction(1, 12), scripula=Fraction(1, 288))
            self.options = []
        else:
            whole = rng.choice([2, 12, 13, 60, 100, 576, 1728])
            sizes = {1, *rng.choices(range(1, whole), k=3)}
            sizes |= {rng.choice([1, whole // denominator or 1]) for denominator in (12, 288)}
            self.singulars = {f"päre{size}": Fraction(size, whole) for size in sizes}
            self.plurals = {f"pärettä{size}": Fraction(size, whole) for size in sizes}
            rows = [f"{size}/{whole} | päre{size} | pärettä{size}\n" for size in sizes]
            Path("words").write_text("".join(rows), encoding="utf-8")
            self.options = ["--vocabulary", "words"]
            seen["edited vocabulary"] += 1
        self.smallest_word = min(self.singulars, key=self.singulars.get)
        self.smallest = self.singulars[self.smallest_word]

    def can_write(self, value):
        return value >= 0 and value % self.smallest == 0

    def write(self, value):
        """Words a value in one of the many ways that a member might."""
        rest, is_count_first = value % 1, rng.random() < 0.5
        words = [spell(value // 1)] if value >= 1 or rest == 0 else []
        singular_for = {size: word for word, size in self.singulars.items()}
        plural_for = {size: word for word, size in self.plurals.items()}

        # Down to this size, one of a part is a singular. Below it, a plural may be counted once.
        least_singular = rng.choice([*singular_for, 1])
        for size in sorted({least_singular, *plural_for}, reverse=True):
            count = rest // size if size in plural_for else min(rest // size, 1)
            rest -= count * size
            if count == 1 and size >= least_singular:
                words.append(singular_for[size])
            elif count:
                word = plural_for[size]
                words += [spell(count), word] if is_count_first else [word, spell(count)]
        return " ".join(words)

    def write_unit(self, size):
        """Words a unit, which can't begin with the number one and a singular."""
        while True:
            text = self.write(size)
            if not re.match(rf"[1I] ({'|'.join(self.singulars)})\b", text):
                return text

    def avoid_remainders(self, text):
        """Puts ÷ in each division that would be refused for looking like a remainder."""
        words = "|".join([*self.singulars, *self.plurals])
        return re.sub(rf"\b(\d+ *)/(?= *\d+ (?:{words})\b)", r"\1÷", text)

    def read(self, text):
        """Adds up the named parts and the remainder of a result, or of a dropped amount."""
        if negative := re.fullmatch(r"minus \((.+)\)", text):
            return -self.read(negative[1])
        ending = rf"(?:(.+)(?:, remainder | \+ ))?(\d+/\d+) {self.smallest_word}"
        if remainder := re.fullmatch(ending, text):
            assert 0 < modern(remainder[2]) < 1, text
            return self.read(remainder[1] or "nihil") + modern(remainder[2]) * self.smallest
        whole = re.match(r"(?:([IVXLCDM]+) milia ?)?(nihil|[IVXLCDM\d]+)?", text)
        thousands, rest = (digits_or_numeral(word or "0") for word in whole.groups())
        total = Fraction(1000 * thousands + rest)
        words = iter(text[whole.end():].split())
        for word in words:
            if word in self.plurals:
                total += self.plurals[word] * digits_or_numeral(next(words))
            else:
                total += self.singulars[word]
        return total


class Worksheet:
    def __init__(self, words):
        self.words, self.lines, self.items = words, [], []
        self.steps, self.exact, self.names = {}, {}, {}
        self.units_line = self.choose_units()

    def choose_units(self):
        smallest = self.words.smallest
        if rng.random() < 0.5:
            usual = {smallest, Fraction(1, 288), Fraction(1, 12)}
            sizes = sorted(usual & set(self.words.singulars.values()))
            seen["a part below a named 288th"] += Fraction(1, 288) in sizes[1:]
            word_for = {size: word for word, size in self.words.singulars.items()}
            self.units = [(word_for[size], size) for size in sizes]
            self.units.append(("whole number", Fraction(1)))
            return "# the usual units"
        choices = [smallest, 5 * smallest, 1 + smallest, Fraction(1), Fraction(10)]
        sizes = rng.sample(choices, rng.randint(1, 3))
        units = [(self.words.write_unit(size), size) for size in sizes]
        self.units = [("whole number" if size == 1 else text, size) for text, size in units]
        seen["round to"] += 1
        return "round to: " + ", ".join(text for text, _ in units)

    def expression(self, size, givens, precedence=0):
        """Adds `size` steps, and returns their text and their answer."""
        if size == 0 and self.names and rng.random() < 0.4:
            return rng.choice(list(self.names.items()))
        if size == 0:
            value = rng.choice([0, 1, 3, 7, 7, 11, 29, 4100]) + rng.choice(
                [Fraction(0), self.words.smallest * rng.randrange(2000) % 1]
            )
            givens.append((self.words.write(value), value))
            return givens[-1]
        sign, left_size = rng.choice("+−××÷÷÷"), rng.randrange(size)
        left_text, left = self.expression(left_size, givens, PRECEDENCE[sign])
        right_text, right = self.expression(size - 1 - left_size, givens, PRECEDENCE[sign] + 1)
        if sign == "÷" and value_of(right, self.exact) == 0:
            sign = "×"
        number = len(self.steps) + 1
        self.steps[number] = Step(left, sign, right)
        self.exact[number] = self.result(number, self.exact)
        text = left_text + rng.choice([f" {sign} ", f" {TYPED[sign]} ", TYPED[sign]]) + right_text
        return f"({text})" if PRECEDENCE[sign] < precedence or rng.random() < 0.1 else text, number

    def add_formula(self, name):
        first, givens = len(self.steps) + 1, []
        heading, answer = self.expression(rng.choice([0, 1, 1, 2, 2, 3]), givens)
        if name:
            heading, self.names[name] = f"{name} = {heading}", Named(name, answer)
        self.lines.append(heading + rng.choice(["", "  # pedes: a = b"]))
        self.items.append(Formula(heading, givens, range(first, len(self.steps) + 1), answer))
        return answer

    def add_figure(self, answer):
        """Adds a figure that some roundings give, or one that's close to it."""
        uses = self.uses(answer)
        numbers = sorted(set(uses))
        if len(numbers) > 5:  # Trying every choice would take too long.
            return
        fewest = {}
        for value, count in self.endings(answer, numbers, {}):
            fewest[value] = min(count, fewest.get(value, count))
        value = rng.choice(list(filter(self.words.can_write, fewest)) or [Fraction(1)])
        value += self.words.smallest * rng.choice([0, 0, 1])
        figure = Figure(self.words.write(value), value, answer, numbers, fewest.get(value))
        self.lines.append(f"author: {figure.text}")
        self.items.append(figure)
        if figure.fewest:
            seen["a step used twice"] += len(uses) > len(numbers)
            seen["a step left out"] += len(numbers) < max(numbers)

    def uses(self, operand):
        if isinstance(operand, Named):
            return self.uses(operand.operand)
        if isinstance(operand, Fraction):
            return []
        left, _, right = self.steps[operand]
        return [operand] + self.uses(left) + self.uses(right)

    def result(self, number, values):
        """Carries out one step. Returns None if it divides by zero."""
        left, sign, right = self.steps[number]
        if sign == "÷" and value_of(right, values) == 0:
            return None
        return OPERATIONS[sign](value_of(left, values), value_of(right, values))

    def endings(self, answer, numbers, values):
        """Yields the answer of every sequence of choices, with its number of roundings."""
        if not numbers:
            yield value_of(answer, values), 0
        elif (exact := self.result(numbers[0], values)) is not None:
            choices = {rounded(exact, method, unit) for _, unit in self.units for method in METHODS}
            for kept in sorted(choices | {exact}):
                for value, count in self.endings(answer, numbers[1:], {**values, numbers[0]: kept}):
                    yield value, count + (kept != exact)

    def by_habit(self, figure, method, unit):
        values = {}
        for number in figure.numbers:
            if (exact := self.result(number, values)) is None:
                return None
            values[number] = rounded(exact, method, unit)
        return value_of(figure.answer, values)


def random_worksheet(words):
    sheet = Worksheet(words)
    for index in range(rng.randint(1, 4)):
        answer = sheet.add_formula(f"r{index}" if rng.random() < 0.8 else None)
        for _ in range(rng.randint(0, 2)):
            sheet.add_figure(answer)
    sheet.lines.insert(rng.randint(0, len(sheet.lines)), sheet.units_line)
    return sheet


class Audit:
    """Goes through a handout from top to bottom, and lets no line pass unchecked."""

    def __init__(self, sheet, handout, is_hurried):
        self.sheet, self.words, self.is_hurried = sheet, sheet.words, is_hurried
        self.lines = [line.strip() for line in handout.splitlines() if line]

    def take(self, pattern):
        line = self.lines.pop(0)
        found = re.fullmatch(pattern, line)
        assert found, (pattern, line)
        return found

    def check(self):
        for item in self.sheet.items:
            (self.check_formula if isinstance(item, Formula) else self.check_figure)(item)
        assert not self.lines

    def check_step(self, number, values):
        left, sign, right = self.sheet.steps[number]
        shown = self.take(rf"Step {number} +(.+) {re.escape(sign)} (.+) = (.+)").groups()
        result = self.sheet.result(number, values)
        assert list(map(modern, shown)) == [value_of(left, values), value_of(right, values), result]
        return result

    def check_formula(self, formula):
        exact = self.sheet.exact
        self.take(re.escape(self.words.avoid_remainders(formula.heading)))
        for text, value in formula.givens:
            assert text.isdigit() or modern(self.take(f"Given +{text} = (.+)")[1]) == value
        for number in formula.numbers:
            result = self.check_step(number, exact)
            assert number == formula.answer or self.words.read(self.take(".+")[0]) == result
        assert self.words.read(self.take("Exactly +(.+)")[1]) == value_of(formula.answer, exact)

    def check_amount(self, text, difference):
        in_digits, named = re.fullmatch(r"(.+) \((.+)\)", text).groups()
        assert modern(in_digits) == self.words.read(named) == abs(difference)

    def check_figure(self, figure):
        assert modern(self.take(f"Author +{figure.text} = (.+)")[1]) == figure.value
        difference = figure.value - value_of(figure.answer, self.sheet.exact)
        if difference:
            self.check_amount(self.take(f"(.+) {side(difference)} the exact result")[1], difference)
            if figure.numbers:
                self.check_table(figure)
        self.check_verdict(figure)

    def check_table(self, figure):
        self.take("Compare +At every step +The author is +Result")
        for name, unit in self.sheet.units:
            for method in METHODS:
                cells = re.split("  +", self.take(f"{method} to {name}  +(.+)")[1])
                result = self.sheet.by_habit(figure, method, unit)
                if result is None:
                    assert cells == ["a division by zero"]
                    seen["a habit divides by zero"] += 1
                    continue
                assert len(cells) == 2 and self.words.read(cells[1]) == result
                if difference := figure.value - result:
                    amount, direction = cells[0].rsplit(" ", 1)
                    assert (modern(amount), direction) == (abs(difference), side(difference))
                else:
                    assert cells[0] == "the same"

    def check_verdict(self, figure):
        verdict = self.take("Verdict +(.+)")[1]
        seen[re.match("Exact|Explained|Not explained|Undecided", verdict)[0]] += 1
        is_habit = figure.numbers and figure.value in [
            self.sheet.by_habit(figure, method, unit)
            for _, unit in self.sheet.units for method in METHODS
        ]
        stop = re.fullmatch(r"Undecided: .+ among sequences of (\d+) roundings?\.", verdict)
        if figure.fewest == 0:
            assert verdict == "Exact: nothing was dropped."
        elif stop and self.is_hurried and not is_habit:
            assert figure.fewest is None or figure.fewest >= int(stop[1])
            self.take("A larger --effort.+")
        elif figure.fewest is None and figure.numbers:
            assert verdict == "Not explained: no mixture of these roundings gives the figure."
        elif figure.fewest is None:
            assert verdict == "Not explained: there is no step to round."
        else:
            count = self.check_explanation(figure)
            assert verdict == f"Explained by {count} rounding{'s' * (count > 1)}:"
            assert count == figure.fewest or self.is_hurried and is_habit

    def check_explanation(self, figure):
        """Redoes the displayed working, and returns its number of roundings."""
        values, count = {}, 0
        for number in figure.numbers:
            values[number] = exact = self.check_step(number, values)
            if self.lines[0].startswith(tuple(METHODS)):
                method, unit, shown, change, amount = self.take(
                    r"(\w+) to (.+): (.+), (dropping|adding) (.+)"
                ).groups()
                kept = rounded(exact, method, dict(self.sheet.units)[unit])
                assert modern(shown) == kept != exact
                assert change == ("dropping" if abs(kept) < abs(exact) else "adding")
                self.check_amount(amount, kept - exact)
                values[number], count = kept, count + 1
                seen["a negative result is rounded"] += exact < 0
        shown = self.take("Giving +(.+), which is the author's figure")[1]
        assert modern(shown) == value_of(figure.answer, values) == figure.value
        return count


def side(difference):
    return "below" if difference < 0 else "above"


def main():
    for _ in range(800):
        sheet = random_worksheet(Vocabulary())
        effort = ["--effort", str(rng.randint(1, 40))] if rng.random() < 0.25 else []
        command = ["handout", "-", *sheet.words.options, *effort]
        text = "\n".join(sheet.lines)
        run = program.run(command, text)
        try:
            numbered = enumerate(sheet.lines, 1)
            if refused := [n for n, line in numbered if sheet.words.avoid_remainders(line) != line]:
                messages = "".join(f"uncia: -:{n}: .+ has two readings: .+\n" for n in refused)
                assert (run.returncode, run.stdout) == (1, "")
                assert re.fullmatch(messages, run.stderr)
                seen["a division like a remainder"] += 1
                text = sheet.words.avoid_remainders(text)
                run = program.run(command, text)
            assert (run.returncode, run.stderr) == (0, "")
            Audit(sheet, run.stdout, is_hurried=bool(effort)).check()
        except Exception:
            print(command, sheet.words.singulars, text, run.stdout, run.stderr, sep="\n")
            raise

    # A change to the generator mustn't leave any of the twelve kinds of case untried.
    assert len(seen) == 12 and min(seen.values()) >= 20, seen


if __name__ == "__main__":
    main()
