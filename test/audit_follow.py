#!/usr/bin/env python3
"""Writes random passages, and checks every line that --follow adds to their handouts.

What's left has to be the handout without the option, which audit_worksheets.py checks.
"""
import random
import re
import sys
from collections import Counter

sys.dont_write_bytecode = True
from support.handouts import HandoutReader
from support.notation import modern
from support.program import handout
from support.worksheets import random_passage

ADDED = re.compile(r"^  Carried .+\n(?:.+\n)*", re.MULTILINE)

seen = Counter()


def check_following(passage, figure, added, is_hurried):
    """Checks the lines that were added to one figure, and returns the summary's word for them."""
    reader = HandoutReader(added, passage.words, figure.remaining)
    for number in figure.carried:
        source = passage.figures[number - 1]
        shown = reader.take(f"Carried   {source.subject} = (.+), from figure {number}")[1]
        assert modern(shown) == source.value
    shown = reader.take("Leads to  (.+)")[1]
    unrounded = [value for value, count in figure.fewest.items() if count == 0]
    assert unrounded == ([] if shown == "a division by zero" else [passage.words.read(shown)])
    seen["a division by zero"] += not unrounded

    then, fewest = reader.take("Then      (.+)")[1], figure.fewest.get(figure.value)
    is_habit = figure.remaining.is_by_habit(figure)
    stop = re.fullmatch(r"Undecided: .+ among sequences of (\d+) roundings?\.", then)
    if stop and is_hurried and not is_habit and fewest != 0:
        assert fewest is None or fewest >= int(stop[1])
        reader.take("A larger --effort.+")
        outcome = "undecided"
    elif fewest is None:
        assert then == "Does not follow."
        outcome = "does not follow"
    else:
        count = len(reader.check_working(figure))
        how = f"by {count} rounding{'s' * (count > 1)}" if fewest else "with no rounding"
        assert then == f"Follows {how}:"
        assert count == fewest or fewest and is_hurried and is_habit
        outcome = "follows"
    assert not reader.lines
    seen[outcome] += 1
    return outcome


def slip_lines(passage, verdicts, outcomes):
    main = [figure for figure in passage.figures if not figure.is_variant]
    slips = [
        figure.number for figure in main
        if verdicts[figure.number] == "Not explained"
        and (not figure.carried or outcomes[figure.number] == "does not follow")
    ]
    for slip in slips:
        hints = set()
        for witness in (figure.number for figure in main if {*figure.carried} & {*slips} == {slip}):
            is_right = verdicts[witness] in ("Exact", "Explained")
            if outcomes[witness] == "follows" and not is_right:
                hints.add("perhaps the author's")
            if outcomes[witness] == "does not follow" and is_right:
                hints.add("perhaps a copyist's")
        seen[f"a slip with the hints {sorted(hints)}"] += 1
        yield f"  Slip      figure {slip}, {hints.pop() if len(hints) == 1 else 'source unknown'}"


def fits(figure, habit):
    method, _, unit = habit
    return figure.remaining.by_habit(figure, method, unit) == figure.value


def habit_lines(passage):
    counted = [figure for figure in passage.figures if figure.numbers and not figure.is_variant]
    habits = passage.calculation.habits()
    most = max(sum(fits(figure, habit) for figure in counted) for habit in habits)
    seen["a habit fits" if most else "none fits"] += 1
    if most == 0:
        yield "  Habit     none fits"
        return
    for habit in habits:
        missed = [str(figure.number) for figure in counted if not fits(figure, habit)]
        if len(missed) == len(counted) - most:
            ending = "; figures missed: " + ", ".join(missed) if missed else ""
            yield f"  Habit     {habit[0]} to {habit[1]} fits {most} of {len(counted)}{ending}"


def check(passage, plain, followed, is_hurried):
    if not passage.figures:
        assert followed == plain
        return
    body, summary = followed.split("\nSummary\n")
    assert ADDED.sub("", body) == plain

    blocks = [block + "\n" for block in body.split("\n\n") if block.startswith("  Author ")]
    assert len(blocks) == len(passage.figures)
    verdicts, outcomes, lines = {}, {}, []
    for figure, block in zip(passage.figures, blocks):
        number, added = figure.number, ADDED.search(block)
        verdicts[number] = re.search(r"Verdict +(Not explained|\w+)", block)[1]
        line = f"  {number}. {figure.subject}{' (variant)' * figure.is_variant}: {verdicts[number]}"
        assert bool(added) == bool(figure.carried)
        if added:
            outcomes[number] = check_following(passage, figure, added[0], is_hurried)
            line += f"; {outcomes[number]}"
        lines.append(line)
    lines += [*slip_lines(passage, verdicts, outcomes), *habit_lines(passage)]
    assert summary.splitlines() == lines, lines


def main():
    rng = random.Random(1728)
    for _ in range(1000):
        passage = random_passage(rng)
        is_hurried = rng.random() < 0.25
        effort = rng.randint(1, 40) if is_hurried else 100_000
        options = [*passage.words.options, "--effort", str(effort)]
        text = passage.text()
        followed = handout(text, [*options, "--follow"])
        try:
            check(passage, handout(text, options), followed, is_hurried)
        except Exception:
            print(options, passage.words.singulars, text, followed, sep="\n")
            raise

    # A change to the generator mustn't leave any of the ten kinds of case untried.
    assert len(seen) == 10 and min(seen.values()) >= 10, seen


if __name__ == "__main__":
    main()
