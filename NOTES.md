# Notes

## Open questions about the spec
- **May a phase show less on a feeder than on one that it supplies?** Here it may, and no way of
  sharing could always avoid it. Say that the first 3 kVA count in full and the rest at 35%, and
  three subpanels have 3 kVA each, on A, B and C. Each of their feeders shows 3,000 VA, but the
  phases of the one above have to add up to 5,100 VA. A feeder's total is never the smaller.
  It also happens where another way of sharing could avoid it: with those tiers, 3 kVA on A in a
  subpanel, and 60 kVA on B and C in the main panel, the main feeder shows 1,143 VA on A. The
  alternative is to keep each phase at its subfeeders' figure wherever the whole is large enough.
- **May a tier count more than 100%?** Here it may, since continuous loads are often counted at
  125%. The "reduced" figure is then above the raw one.
- **May a building have several supplies?** Here it may, so a forgotten `feed` isn't a mistake. The
  report shows that panel as fed "from the supply", and its loads are missing from the feeders that
  should be above it. The alternative is to have each supply declared, and refuse any other panel
  that nothing feeds.
- **May a name imitate the report's own words?** Here it may. A category called "ALL LOADS" gets a
  row that looks like the feeder's sum, above the real one, and the subpanels of a panel called
  "the supply" look like main panels. The figures are right. The alternative is to refuse both
  names.

## Rules that must always hold
1. A feeder's raw load is every load below it, each counted once, on the phases that it's wired to.
2. At every feeder, a demand factor applies to its category's combined raw load, and never to a
   figure that's already been reduced.
3. Each volt-ampere of that total counts at the percentage of the tier that it falls in, and
   rounding never makes the reduced whole smaller.
4. The phase figures add up to the whole, and each phase bears its fair part of it.
5. No feeder's reduced total is less than that of a feeder that it supplies.
6. An undefined category, a panel that contains itself, or any other mistake stops the run with the
   offending line, and no figures are printed.

## Other rules
- Main panels are reported in the order that they're defined, each followed by the panels below it
  in the order that they're fed. Categories come in the order that they're defined.
- Only one mistake is reported. A mistake within a statement is found before an undefined or
  repeated name of a panel or a category, and that before a cycle or a second feeder.
- For a panel that contains itself, the offending line is the cycle's last `feed` in the file.
- A load may be 0 VA, and a percentage 0%. Neither may be negative, and a tier can't be empty.
- A product is a power if one side is, or else a percentage if one side is. A quotient has the kind
  of its left side, but a power divided by a power is a plain number. Two powers can't be
  multiplied, and only a power can be divided by a power.
- A file with no panels is a mistake.
- A constant's name has letters, digits and `_`, and doesn't begin with a digit. It can't be `at`,
  `on`, `min`, `max` or a unit, and it's defined only once.
- A quoted name can't be blank, or have a control character in it.
- An accented letter is the same whether it's typed as one character or two. Otherwise names have to
  match exactly, including any spaces inside the quotes.
- The input is UTF-8, and may begin with a byte-order mark. Lines end in LF, CR LF or CR. Any other
  line break (a vertical tab, a form feed, U+0085, U+2028 or U+2029) is a mistake, even in a
  comment.
- These limits keep the arithmetic exact and the stack safe, and going past one is a mistake: all
  loads together, and a tier's end, 1,000,000 MVA; a percentage, 10,000%; panels 1,000 deep;
  parentheses 100 deep; and about 1,000 digits in the result of any operation. A number that's
  written out may be longer, up to a few thousand digits.
