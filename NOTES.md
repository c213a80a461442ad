# Notes

## Open questions about the spec
- **To what does an author round?** The spec doesn't say. We try the vocabulary's smallest part, the
  twelfth and the whole number, and a worksheet can name other units. The more units are tried, the
  likelier a figure is to be explained by chance.
- **May an author treat each step differently?** We assume so: each step's result may be kept,
  truncated or rounded, to any of the units.
- **Must the explanations of two figures agree?** We assume not. Each figure is judged by itself,
  from the given quantities, so two of them may round a shared step differently.

## Rules that must always hold
1. The calculation is exact, however large or fine its numbers become.
2. The named parts plus the stated remainder always equal the exact result.
3. A result that has an exact name is never given a remainder.
4. An author's figure is called explained only when a displayed sequence of roundings reproduces it.
5. A figure is called not explained only when every sequence of roundings has been tried.
6. Unknown words are reported and never skipped.
