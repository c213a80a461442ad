#!/usr/bin/env python3
"""Writes random passages, and checks every line that --follow adds to their handouts.

What's left has to be the handout without the option, which audit_worksheets.py checks.
"""
import copy
import re
import sys
from collections import Counter, namedtuple
from fractions import Fraction

sys.dont_write_bytecode = True
from audit_worksheets import Audit, Named, Step, Vocabulary, Worksheet, rng, value_of
from support.notation import METHODS, modern
from support.program import handout

# `remaining` is a worksheet with only the steps that are left after the carried figures. `fewest`
# has the fewest roundings for each value that they can lead to.
Figure = namedtuple(
    "Figure", "number subject is_variant value carried remaining answer numbers fewest"
)
ADDED = re.compile(r"^  Carried .+\n(?:.+\n)*", re.MULTILINE)

seen = Counter()


class Passage(Worksheet):
    def __init__(self, words):
        super().__init__(words)
        self.main_figures, self.figures = {}, []

    def carry(self, operand, steps, carried):
        """Works back from an operand, and collects the steps and the figures that it meets."""
        if isinstance(operand, Named):
            if operand.name not in self.main_figures:
                return self.carry(operand.operand, steps, carried)
            carried.add(self.main_figures[operand.name].number)
            return self.main_figures[operand.name].value
        if isinstance(operand, int):
            left, sign, right = self.steps[operand]
            left, right = (self.carry(side, steps, carried) for side in (left, right))
            steps[operand] = Step(left, sign, right)
        return operand

    def state(self, name, original, is_variant):
        """Adds a figure that's about right, or follows, or is near one that does."""
        remaining, carried, fewest = copy.copy(self), set(), {}
        remaining.steps = {}
        answer = self.carry(original, remaining.steps, carried)
        numbers = sorted(remaining.steps)
        if len(numbers) > 4:  # Trying every choice would take too long.
            return
        for value, count in remaining.endings(answer, numbers, {}):
            fewest[value] = min(count, fewest.get(value, count))
        exact = value_of(original, self.exact)
        choices = rng.choice([list(fewest), [exact - exact % self.words.smallest]])
        value = rng.choice(list(filter(self.words.can_write, choices)) or [Fraction(1)])
        value += rng.choice([0, 0, 0, 1, self.words.smallest])
        number = len(self.figures) + 1
        subject = name or self.words.avoid_remainders(self.items[-1].heading)
        figure = Figure(
            number, subject, is_variant, value, sorted(carried), remaining, answer, numbers, fewest
        )
        self.lines.append(f"author: {self.words.write(value)}")
        self.figures.append(figure)
        if name and not is_variant:
            self.main_figures[name] = figure


def random_passage(words):
    passage = Passage(words)
    passage.lines.append(passage.units_line)
    for index in range(rng.randint(1, 16)):
        name = f"r{index}" if rng.random() < 2 / (index + 2) else None
        answer = passage.add_formula(name)
        for at in range(rng.choice([0, 1, 1, 1, 2])):
            passage.state(name, answer, is_variant=at > 0)
    return passage


def check_following(passage, figure, added, is_hurried):
    """Checks the lines that were added to one figure, and returns the summary's word for them."""
    audit = Audit(figure.remaining, added, is_hurried)
    for number in figure.carried:
        source = passage.figures[number - 1]
        shown = audit.take(f"Carried   {source.subject} = (.+), from figure {number}")[1]
        assert modern(shown) == source.value
    shown = audit.take("Leads to  (.+)")[1]
    unrounded = [value for value, count in figure.fewest.items() if count == 0]
    assert unrounded == ([] if shown == "a division by zero" else [passage.words.read(shown)])
    seen["a division by zero"] += not unrounded

    then, fewest = audit.take("Then      (.+)")[1], figure.fewest.get(figure.value)
    is_habit = figure.numbers and any(fits(figure, habit) for habit in habits(passage))
    stop = re.fullmatch(r"Undecided: .+ among sequences of (\d+) roundings?\.", then)
    if stop and is_hurried and not is_habit and fewest != 0:
        assert fewest is None or fewest >= int(stop[1])
        audit.take("A larger --effort.+")
        outcome = "undecided"
    elif fewest is None:
        assert then == "Does not follow."
        outcome = "does not follow"
    else:
        count = audit.check_explanation(figure)
        how = f"by {count} rounding{'s' * (count > 1)}" if fewest else "with no rounding"
        assert then == f"Follows {how}:"
        assert count == fewest or fewest and is_hurried and is_habit
        outcome = "follows"
    assert not audit.lines
    seen[outcome] += 1
    return outcome


def slip_lines(passage, verdicts, outcomes):
    main = [figure for figure in passage.figures if not figure.is_variant]
    slips = [
        figure.number for figure in main
        if verdicts[figure.number] == "Not explained"
        and (not figure.carried or outcomes[figure.number] == "does not follow")
    ]
    for slip in slips:
        hints = set()
        for witness in (figure.number for figure in main if {*figure.carried} & {*slips} == {slip}):
            is_right = verdicts[witness] in ("Exact", "Explained")
            if outcomes[witness] == "follows" and not is_right:
                hints.add("perhaps the author's")
            if outcomes[witness] == "does not follow" and is_right:
                hints.add("perhaps a copyist's")
        seen[f"a slip with the hints {sorted(hints)}"] += 1
        yield f"  Slip      figure {slip}, {hints.pop() if len(hints) == 1 else 'source unknown'}"


def habits(passage):
    return [(method, name, unit) for name, unit in passage.units for method in METHODS]


def fits(figure, habit):
    method, _, unit = habit
    return figure.remaining.by_habit(figure, method, unit) == figure.value


def habit_lines(passage):
    counted = [figure for figure in passage.figures if figure.numbers and not figure.is_variant]
    most = max(sum(fits(figure, habit) for figure in counted) for habit in habits(passage))
    seen["a habit fits" if most else "none fits"] += 1
    if most == 0:
        yield "  Habit     none fits"
        return
    for habit in habits(passage):
        missed = [str(figure.number) for figure in counted if not fits(figure, habit)]
        if len(missed) == len(counted) - most:
            ending = "; figures missed: " + ", ".join(missed) if missed else ""
            yield f"  Habit     {habit[0]} to {habit[1]} fits {most} of {len(counted)}{ending}"


def check(passage, plain, followed, is_hurried):
    if not passage.figures:
        assert followed == plain
        return
    body, summary = followed.split("\nSummary\n")
    assert ADDED.sub("", body) == plain

    blocks = [block + "\n" for block in body.split("\n\n") if block.startswith("  Author ")]
    assert len(blocks) == len(passage.figures)
    verdicts, outcomes, lines = {}, {}, []
    for figure, block in zip(passage.figures, blocks):
        number, added = figure.number, ADDED.search(block)
        verdicts[number] = re.search(r"Verdict +(Not explained|\w+)", block)[1]
        line = f"  {number}. {figure.subject}{' (variant)' * figure.is_variant}: {verdicts[number]}"
        assert bool(added) == bool(figure.carried)
        if added:
            outcomes[number] = check_following(passage, figure, added[0], is_hurried)
            line += f"; {outcomes[number]}"
        lines.append(line)
    lines += [*slip_lines(passage, verdicts, outcomes), *habit_lines(passage)]
    assert summary.splitlines() == lines, lines


def main():
    for _ in range(1000):
        passage = random_passage(Vocabulary())
        is_hurried = rng.random() < 0.25
        effort = rng.randint(1, 40) if is_hurried else 100_000
        options = [*passage.words.options, "--effort", str(effort)]
        text = passage.words.avoid_remainders("\n".join(passage.lines))
        followed = handout(text, [*options, "--follow"])
        try:
            check(passage, handout(text, options), followed, is_hurried)
        except Exception:
            print(options, passage.words.singulars, text, followed, sep="\n")
            raise

    # A change to the generator mustn't leave any of the ten kinds of case untried.
    assert len(seen) == 10 and min(seen.values()) >= 10, seen


if __name__ == "__main__":
    main()
