"""Draws a vocabulary, and writes and reads quantities in it."""
import re
from fractions import Fraction
from pathlib import Path

from .notation import LATIN, LETTERS, digits_or_numeral, modern


class Vocabulary:
    """The built-in words, or else invented ones in a file."""

    def __init__(self, rng):
        self.rng = rng
        if rng.random() < 0.4:
            self.singulars = LATIN
            self.plurals = dict(unciae=Fraction(1, 12), scripula=Fraction(1, 288))
            self.options = []
        else:
            whole = rng.choice([2, 12, 13, 60, 100, 576, 1728])
            sizes = {1, *rng.choices(range(1, whole), k=3)}
            sizes |= {rng.choice([1, whole // denominator or 1]) for denominator in (12, 288)}
            self.singulars = {f"päre{size}": Fraction(size, whole) for size in sizes}
            self.plurals = {f"pärettä{size}": Fraction(size, whole) for size in sizes}
            rows = [f"{size}/{whole} | päre{size} | pärettä{size}\n" for size in sizes]
            Path("words").write_text("".join(rows), encoding="utf-8")
            self.options = ["--vocabulary", "words"]
        self.smallest_word = min(self.singulars, key=self.singulars.get)
        self.smallest = self.singulars[self.smallest_word]

    def spell(self, number):
        """Writes a number in digits, or in a numeral that only adds."""
        if number >= 5000 or self.rng.random() < 0.6:
            return str(number)
        word = ""
        for letter, value in reversed(LETTERS.items()):
            word, number = word + letter * (number // value), number % value
        return word or "nihil"

    def can_write(self, value):
        return value >= 0 and value % self.smallest == 0

    def write(self, value):
        """Words a value in one of the many ways that a member might."""
        rest, is_count_first = value % 1, self.rng.random() < 0.5
        words = [self.spell(value // 1)] if value >= 1 or rest == 0 else []
        singular_for = {size: word for word, size in self.singulars.items()}
        plural_for = {size: word for word, size in self.plurals.items()}

        # Down to this size, one of a part is a singular. Below it, a plural may be counted once.
        least_singular = self.rng.choice([*singular_for, 1])
        for size in sorted({least_singular, *plural_for}, reverse=True):
            count = rest // size if size in plural_for else min(rest // size, 1)
            rest -= count * size
            if count == 1 and size >= least_singular:
                words.append(singular_for[size])
            elif count:
                pair = [self.spell(count), plural_for[size]]
                words += pair if is_count_first else reversed(pair)
        return " ".join(words)

    def write_unit(self, size):
        """Words a unit, which can't begin with the number one and a singular."""
        while True:
            text = self.write(size)
            if not re.match(rf"[1I] ({'|'.join(self.singulars)})\b", text):
                return text

    def avoid_remainders(self, text):
        """Puts ÷ in each division that would be refused for looking like a remainder."""
        words = "|".join([*self.singulars, *self.plurals])
        return re.sub(rf"\b(\d+ *)/(?= *\d+ (?:{words})\b)", r"\1÷", text)

    def read(self, text):
        """Adds up the named parts and the remainder of a result, or of a dropped amount."""
        if negative := re.fullmatch(r"minus \((.+)\)", text):
            return -self.read(negative[1])
        ending = rf"(?:(.+)(?:, remainder | \+ ))?(\d+/\d+) {self.smallest_word}"
        if remainder := re.fullmatch(ending, text):
            assert 0 < modern(remainder[2]) < 1, text
            return self.read(remainder[1] or "nihil") + modern(remainder[2]) * self.smallest
        whole = re.match(r"(?:([IVXLCDM]+) milia ?)?(nihil|[IVXLCDM\d]+)?", text)
        thousands, rest = (digits_or_numeral(word or "0") for word in whole.groups())
        total = Fraction(1000 * thousands + rest)
        words = iter(text[whole.end():].split())
        for word in words:
            if word in self.plurals:
                total += self.plurals[word] * digits_or_numeral(next(words))
            else:
                total += self.singulars[word]
        return total
