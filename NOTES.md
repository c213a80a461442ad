# Notes

## Rules that must always hold
1. The calculation is exact, however large or fine its numbers become.
2. The named parts plus the stated remainder always equal the exact result. A result or an amount in
   brackets never has a remainder if the vocabulary has an exact name for it, whatever `--write-in` lists.
3. A figure is called explained, or said to follow, only when the displayed working reproduces it, from
   the given quantities or from the carried figures. It's called not explained, or said not to follow,
   only when no sequence of roundings does.
4. Unknown words are reported and never skipped.
5. Adding a part to a vocabulary that names the 288th as its smallest never turns an explained figure
   into one that's not explained.
6. A result or a remainder that's typed back as it's printed is never read as another value. A result
   that isn't negative and has no remainder is always accepted, except that one like "I uncia" is
   refused as a unit.
7. A habit is said to fit just those counted figures that it reproduces.
8. `--follow` only adds lines, and `--write-in` only changes the wording. Neither changes a value, a
   verdict, a rounding, a slip or a habit.
9. A refusal never recommends a form that can't be read, or that divides by zero.
10. Given enough effort, reordering the units never changes which steps an explanation rounds.

## Other rules

### Reading
- A line of a file ends at any of Unicode's line breaks: LF, CR LF, a lone CR, a vertical tab, a form
  feed (unless it begins the line), U+0085, or the line or paragraph separator. So if a line starts with
  two form feeds, the second ends it.
- In a file, # starts a comment, except in a title or a note. In `calc`, it's an unknown word.
- A worksheet has at most one "title:" and one "round to:", which apply to all of it.
- Irregular numerals, such as IIX and IC, are unknown words. So are numerals with a bar over them.
- A number below 1,000 that follows "milia" belongs to it.
- Fraction words are read whatever their case, macrons or breves. Names of results keep their case,
  can be given only once, and can't be fraction words or be spelled with I, V, X, L, C, D and M alone.
- In `calc`, each `--author` is judged, and the units of every `--round-to` are tried together. If
  `--vocabulary` or `--effort` is repeated, only the last counts.

### Mistakes
- A faulty vocabulary or an unreadable file is reported by itself. Otherwise every mistake in the list
  of `--write-in` is reported, with no file or line, and then those in the calculation.
- A division by zero in the exact working is a mistake, and is reported once the worksheet has no others.
- If a remainder comes straight after a quantity, as in `I semis 3/7 scripulum`, its refusal offers their
  sum. If words with two readings have a faulty quantity too, the refusal gives that fault in place of forms.

### Judging
- Figures are compared by value, however they're worded.
- Only the results of steps are rounded, never a given quantity. Truncating goes toward zero, and
  rounding takes a half away from zero.
- The working that's shown, behind "Explained" or "Follows", has the fewest roundings. Of those, the later
  first rounded step wins, then the later second, and so on. If all their steps are the same, their
  roundings are compared from first to last, each by the unit that's listed first and then by truncating.
- If the effort runs out while a tie is being settled, the best explanation so far is shown. If it runs
  out before any is found, rounding in the same way at every step is still tried, and may be shown
  though a shorter explanation exists.
- A sequence of roundings that leads to a division by zero explains nothing. One that comes from carried
  figures is no mistake, and the figure still follows if a rounding avoids it and gives the figure.
- A carried figure is listed once, in figure order, under the name that it was stated for. So if a has
  a figure and `b = a` has none, `b * II` carries a. A figure for a formula with no name is never carried,
  even if that formula is just a name.
- Habits that tie are all printed, in the Compare table's order. A unit that's listed twice has its
  rows twice, and so its habits too.

### Writing
- A result may be negative, and is then written as "minus (…)". A quantity can't be.
- Whole numbers from 4,000 are written with "milia", and from 4,000,000 in digits.
- A part is written with the vocabulary's first words for it, whichever word `--write-in` listed it by.
