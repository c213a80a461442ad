# Notes

## Rules that must always hold
1. The calculation is exact, however large or fine its numbers become.
2. The named parts plus the stated remainder always equal the exact result.
3. A result that has an exact name is never given a remainder, and nor is an amount in brackets. The
   whole vocabulary decides what has a name, whatever `--write-in` lists.
4. An author's figure is called explained only when a displayed sequence of roundings reproduces it.
5. A figure is called not explained only when every sequence of roundings has been tried.
6. Unknown words are reported and never skipped.
7. Adding a part to a vocabulary that names the 288th as its smallest never turns an explained figure
   into one that's not explained.
8. A remainder typed back as it's printed is never read as another value.
9. Any result that isn't negative, and is written in named parts with no remainder, can be typed back
   and has the same value. Only as a unit is one like "I uncia" refused.
10. A figure follows only when the displayed working leads from the carried figures to it, and "Does
    not follow" only when no sequence of roundings does.
11. A habit is said to fit just those counted figures that it reproduces.
12. `--follow` only adds lines. Without them, the handout is the one that's printed without the option,
    with the same exact results and verdicts.
13. `--write-in` changes only the wording. Every value, verdict, rounding, slip and habit is the same
    with it as without.
14. A refusal never recommends a form that can't be read.
15. Given enough effort, reordering the units never changes which steps an explanation rounds.

## Other rules
- Only the results of steps are rounded, never a given quantity. Truncating goes toward zero, and
  rounding takes a half away from zero.
- The explanation that's shown has the fewest roundings. Of those, the later first rounded step wins,
  then the later second, and so on. If all their steps are the same, their roundings are compared from
  first to last, each by the unit that's listed first and then by truncating.
- If the effort runs out while a tie is being settled, the best explanation so far is shown. If it runs
  out before any is found, rounding in the same way at every step is still tried, and may be shown
  though a shorter explanation exists.
- A sequence of roundings that leads to a division by zero explains nothing. A division by zero in the
  exact working is a mistake, and is reported once the worksheet has no others. One that comes from
  carried figures is no mistake, and the figure still follows if a rounding avoids it and gives the figure.
- The working behind "Follows" is chosen as an explanation is.
- A carried figure is listed once, in figure order, under the name that it was stated for. So if a has
  a figure and `b = a` has none, `b * II` carries a.
- A figure for a formula with no name is never carried, even if that formula is just a name.
- Habits that tie are all printed, in the Compare table's order. A unit that's listed twice has its
  rows twice, and so its habits too.
- A result is written with the largest parts that fit, of those that `--write-in` lists or else of
  them all, so it may be worded differently from an author's figure of the same value. Figures are
  compared by value.
- A listed part is written with the vocabulary's first words for it, whichever word listed it.
- Every mistake in the list of `--write-in` is reported, with no file or line, and then those in the
  calculation. A faulty vocabulary or an unreadable file is reported by itself.
- A result may be negative, and is then written as "minus (…)". A quantity can't be.
- Whole numbers from 4,000 are written with "milia", and from 4,000,000 in digits. A number below
  1,000 that follows "milia" belongs to it, except in the quantities that README.md says are refused.
- A refusal offers no form that divides by zero. If a remainder comes straight after a quantity, as in
  `I semis 3/7 scripulum`, it offers their sum.
- If words with two readings have a faulty quantity too, the refusal gives that fault in place of forms.
- Irregular numerals, such as IIX and IC, are unknown words. So are numerals with a bar over them.
- Fraction words are read whatever their case, macrons or breves. Names of results keep their case,
  can be given only once, and can't be fraction words or be spelled with I, V, X, L, C, D and M alone.
- A worksheet has at most one "title:" and one "round to:", which apply to all of it.
- In `calc`, each `--author` is judged, and the units of every `--round-to` are tried together. If
  `--vocabulary` or `--effort` is repeated, only the last counts.
- In a file, # starts a comment, except in a title or a note. In `calc`, it's an unknown word.
- A line of a file ends at any of Unicode's line breaks: LF, CR LF, a lone CR, a vertical tab, a form
  feed (unless it begins the line), U+0085, or the line or paragraph separator. So if a line starts with
  two form feeds, the second ends it.
