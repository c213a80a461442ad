# Reviews

## 2027-01-08, at 5135bd2

Two small bugs. No wrong value, verdict, slip or habit was found, and no crash.

### What was tried
- 2,000 random worksheets with `--follow` and `--write-in`, against a new model in Python that tries
  every rounding. Their vocabularies' smallest parts ran from 1/2 to 1/(2^63 − 1). Every Exactly line,
  Leads to line and summary agreed. The 24 cases in ticket.jsonl and examples.jsonl pass too.
- 515 figures that need two or more roundings, to see which explanation is shown.
- Empty, unknown, accented and non-UTF-8 entries in `--write-in`, and about 50 odd quantities.
- Byte-order marks, an empty file, a link, pipes, one worksheet joined to itself, a handout read as a
  worksheet, and a full disk.
- 100,000 figures, 100,000 faulty lines, a number of 100,000 digits and a vocabulary of 20,000 parts.
  Each took under 5 s.

### Bugs
1. **A tie between explanations doesn't always go to the later steps.**
   - Input: `calc "II / V * X / VI" --author semis`.
   - Right: truncate to uncia at steps 1 and 3 (2/5 to 1/3, and 5/9 to 1/2). NOTES.md says "Ties go to
     later steps, then to the unit that's listed first".
   - Seen: truncate to scripulum at step 1, and to the whole number at step 2, dropping 143/144. That
     has two roundings too, and does give the figure, but the unit has won over the later step.
     `--round-to uncia,scripulum,I`, which only reorders the units, shows the right one.
   - It's rare: 1 of the 515 figures.
2. **A form feed at the very start of a file puts a mistake on the wrong line.**
   - Input: `printf '\ffoo\n' | tmp/main handout -`.
   - Right: `-:1: unknown word "foo"`. NOTES.md says that a form feed ends a line "unless it begins the
     line", and one that begins the second line is treated so.
   - Seen: `-:2: unknown word "foo"`.

### For the owner to decide
Each of these is as README.md or NOTES.md describes it, but could hurt a member.
1. **`--write-in` can print parts that weren't listed, where its ticket asks for a remainder.** This is
   the open question in NOTES.md. README.md's example with `--write-in quincunx,uncia` has "I quincunx,
   remainder 7/25 uncia" on its Exactly line, but "I quincunx sicilicus scripulum" in its Compare table,
   which is the wording that the ticket complains of. By the ticket it would be "I quincunx, remainder
   7/24 uncia". It also happens where the listed parts could name the value: `calc semis --write-in
   triens,quadrans` gives "triens sextans". Listing the vocabulary's smallest part avoids it.
2. **One early slip makes a long passage take minutes, with nothing printed meanwhile.** The passage was
   60 months of interest: `a0 = M`, `a1 = a0 + a0 / C` and so on, each with a figure truncated to the
   uncia, and the first figure 10 too high. `handout --follow` took 319 s and left 55 figures Undecided.
   With `--effort 10000` it took 1 s, left 57 Undecided, and found the same slip and habit. Should there
   be a limit for a whole worksheet, or a sign of progress?
3. **A half after a count is half of the whole.** `unciae II semis` is read as 2/3, and `scripula III S`
   as 1/2 + 3/288, since fraction words side by side are added. A member could well mean 2 1/2 unciae
   and 3 1/2 scripula. The value is shown, but there's no warning. Should these be refused?
