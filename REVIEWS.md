# Reviews

## 2027-01-08, at 5135bd2

Two small bugs. No wrong value, verdict, slip or habit was found, and no crash.

### What was tried
- 2,000 random worksheets with `--follow` and `--write-in`, against a new model in Python that tries
  every rounding. Their vocabularies' smallest parts ran from 1/2 to 1/(2^63 − 1). Every Exactly line,
  Leads to line and summary agreed. The 24 cases in ticket.jsonl and examples.jsonl pass too.
- 515 figures that need two or more roundings, to see which explanation is shown.
- Empty, unknown, accented and non-UTF-8 entries in `--write-in`, and about 50 odd quantities.
- Byte-order marks, an empty file, a link, pipes, one worksheet joined to itself, a handout read as a
  worksheet, and a full disk.
- 100,000 figures, 100,000 faulty lines, a number of 100,000 digits and a vocabulary of 20,000 parts.
  Each took under 5 s.

### Bugs
1. **A tie between explanations doesn't always go to the later steps.**
   - Input: `calc "II / V * X / VI" --author semis`.
   - Right: truncate to uncia at steps 1 and 3 (2/5 to 1/3, and 5/9 to 1/2). NOTES.md says "Ties go to
     later steps, then to the unit that's listed first".
   - Seen: truncate to scripulum at step 1, and to the whole number at step 2, dropping 143/144. That
     has two roundings too, and does give the figure, but the unit has won over the later step.
     `--round-to uncia,scripulum,I`, which only reorders the units, shows the right one.
   - It's rare: 1 of the 515 figures.
2. **A form feed at the very start of a file puts a mistake on the wrong line.**
   - Input: `printf '\ffoo\n' | tmp/main handout -`.
   - Right: `-:1: unknown word "foo"`. NOTES.md says that a form feed ends a line "unless it begins the
     line", and one that begins the second line is treated so.
   - Seen: `-:2: unknown word "foo"`.

### For the owner to decide
Each of these is as README.md or NOTES.md describes it, but could hurt a member.
1. **`--write-in` can print parts that weren't listed, where its ticket asks for a remainder.** This is
   the open question in NOTES.md. README.md's example with `--write-in quincunx,uncia` has "I quincunx,
   remainder 7/25 uncia" on its Exactly line, but "I quincunx sicilicus scripulum" in its Compare table,
   which is the wording that the ticket complains of. By the ticket it would be "I quincunx, remainder
   7/24 uncia". It also happens where the listed parts could name the value: `calc semis --write-in
   triens,quadrans` gives "triens sextans". Listing the vocabulary's smallest part avoids it.
2. **One early slip makes a long passage take minutes, with nothing printed meanwhile.** The passage was
   60 months of interest: `a0 = M`, `a1 = a0 + a0 / C` and so on, each with a figure truncated to the
   uncia, and the first figure 10 too high. `handout --follow` took 319 s and left 55 figures Undecided.
   With `--effort 10000` it took 1 s, left 57 Undecided, and found the same slip and habit. Should there
   be a limit for a whole worksheet, or a sign of progress?
3. **A half after a count is half of the whole.** `unciae II semis` is read as 2/3, and `scripula III S`
   as 1/2 + 3/288, since fraction words side by side are added. A member could well mean 2 1/2 unciae
   and 3 1/2 scripula. The value is shown, but there's no warning. Should these be refused?

## 2027-01-08, at e5b3f1d

A second look at the same code, mostly at how it reads its input. One small new bug, in a message. No
crash was found, and no value or verdict that README.md or NOTES.md rules out. The two bugs above haven't
been fixed.

### What was tried
- Every string of up to six numeral letters (137,256), and every run of up to six words from a set of
  eight numerals, singulars, plurals and "milia" (299,592), against a reader in Python that lists every
  reading. Each one that's accepted has just one reading, and gets its value.
- 30,000 results typed back, with and without `--write-in`, around 4,000 and 4,000,000 and with counts
  in the millions. Each kept its value, or was refused if it had a remainder. So were the remainders
  by themselves.
- 6,000 example worksheets and vocabularies that were cut short, or given repeated lines, stray signs
  or control characters. Also Unicode's spaces, invisible characters and numerals, and wrong options.
- 200,000 nested brackets, 100,000 nested steps, 100,000 names for one result, 2,000 units, a table of
  25 pipes, and a running total of 1,000 whole numbers with an early slip. Each took under 7 s.
- 120 figures made by rounding each of 7 to 10 steps at random. All were Explained. Adding the siliqua
  to the vocabulary made one Undecided, as README.md allows, and none Not explained.

### Bugs
1. **A refusal recommends a formula that's refused too.**
   - Input: `calc "100 / 5 unciae 3 scripula"`.
   - Right: both of the forms that it offers can be typed, since the ticket at 2742202 has the message
     show "how to write each meaning". For `100 / 5 unciae` it offers `100/5 * uncia`, which works.
   - Seen: "write 100/5 * unciae 3 scripula, or 100 / (5 unciae 3 scripula)". The first of those ends
     in `"unciae" needs a count`, with exit code 1.
2. **The form feed bug above isn't confined to the start of a file.**
   - Input: `printf 'note: x\v\ffoo\n' | tmp/main handout -`, or with U+2028 in place of `\v`.
   - Right: `-:2: unknown word "foo"`, as after `\n`, since the form feed begins the line.
   - Seen: `-:3: unknown word "foo"`.

### For the owner to decide
Each of these keeps to the written rules, but could hurt a member. In the first three, the handout shows
how the words were read, but gives no warning.
1. **A count of one before a singular turns the first count into a whole number.** `V unciae II scripula`
   is 122/288, but `V unciae I scripulum` is 5 25/288 and not 121/288. A singular takes no count, so
   it's read as V, then `unciae I`, then `scripulum`. As a result,
   `calc "CXXI / CCLXXXVIII" --author "V unciae I scripulum"` calls a correct figure Not explained.
   Likewise `--round-to "I uncia"` rounds to multiples of 1 1/12, and a unit's value is never stated.
   Should these be refused, as `IV milia III unciae` is?
2. **A name of two words in a vocabulary counts twice.** With the line `1/9 | nona pars | nonae partes`
   added, `XVIII * nona pars` is IV and not II, since each word is taken as a name for 1/9. README.md
   doesn't say that a name has to be one word.
3. **A fraction after ÷ changes its meaning when it's typed back.** `X / semis` prints the step
   "10 ÷ 1/2 = 20", but `calc "10 ÷ 1/2"` gives V. The program's own advice leads there too:
   `X ÷ 3/7 scripulum` is refused with "write 3/7 * scripulum", and doing so gives 5/3024, where ten
   divided by that remainder is 6720. Should such fractions be printed in brackets?
4. **A plainly wrong total of a dozen items is never a slip.** Add up 12 of `II triens scripula V`,
   which is about 28, with `author: M`. The verdict is Undecided, and `--follow` lists no slip, though
   11 roundings could move the sum by 11 at most. With 20 items, 100 times the usual effort took 101 s
   and was still Undecided, so the advice to raise `--effort` doesn't help.
