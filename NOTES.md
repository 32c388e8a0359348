# Notes

## Rules that must always hold
1. A feeder's raw load is every load below it, each counted once, on the phases that it's wired to.
2. At every feeder, a demand factor applies once, to its category's combined raw load, and never to
   a figure that's already been reduced. That goes for currents as well as for loads.
3. Each volt-ampere of that total counts at the percentage of the tier that it falls in, exactly as
   it's written, and the reduced whole is the least whole VA that covers them all.
4. In VA and in kVA, every row adds up to its Total, and every column to `ALL LOADS`. Each phase
   bears its fair part of the whole.
5. No feeder has a smaller reduced total, or needs less current, than any feeder below it.
6. No feeder needs less than its exact current on any phase.
7. A rating below what its feeder needs is never shown as `ok` or `chosen`, and the schedule then
   never exits 0.
8. `--kva` rounds only the figures that are shown, and no Total is less in kVA than it is in VA.
9. A category whose factor doesn't raise its total shows no phase raised, in VA or in kVA.
10. An undefined category, a panel that contains itself, or any other mistake stops the run with the
    offending line, and no figures are printed.

## Other rules
- Main panels are reported in the order that they're defined, each followed by the panels below it
  in the order that they're fed. Categories come in the order that they're defined.
- `--kva` with `--amps` is refused before any input is read.
- Only one mistake is reported. A mistake within a statement, a second `breakers` or a second
  `rating` is found before an undefined or repeated name of a panel or a category, and that before a
  cycle or a second feeder. When there's no other mistake, the first `supply` for a panel that's
  undefined, fed or already supplied is reported, or else the first main panel that lacks a
  `supply`.
- For a panel that contains itself, the offending line is the cycle's last `feed` in the file.
- A load may be 0 VA, and a percentage 0%. Neither may be negative, and a tier can't be empty.
- A product is a power if one side is, or else a percentage if one side is. A quotient has the kind
  of its left side, but a power divided by a power is a plain number. Two powers can't be
  multiplied, and only a power can be divided by a power.
- Volts and amperes are written in digits alone, so `20.0 A` is a mistake, and `1.000 A` can't be
  taken for 1 A. A breaker size may be listed twice.
- The schedule shows the higher voltage first. Volts have commas, as its other figures do:
  `4,160/2,400`.
- A `rating` needn't be one of the listed breakers. It has no effect on the feeders above or below.
- A constant's name has letters, digits and `_`, and doesn't begin with a digit. It can't be `at`,
  `on`, `min`, `max` or a unit, and it's defined only once.
- A quoted name can't be blank, or have a control character in it.
- An accented letter is the same whether it's typed as one character or two. Otherwise names have to
  match exactly, including any spaces inside the quotes.
- The input is UTF-8, and may begin with a byte-order mark. Lines end in LF, CR LF or CR. Any other
  line break (a vertical tab, a form feed, U+0085, U+2028 or U+2029) is a mistake, even in a
  comment.
- These limits keep the arithmetic exact and the stack safe, and going past one is a mistake: all
  loads together, and a tier's end, 1,000,000 MVA; a percentage, 10,000%; panels 1,000 deep;
  parentheses 100 deep; and about 1,000 digits in the result of any operation, or in the least
  common denominator of a category's percentages, for which the offending line is the category's
  first. A number that's written out may be longer, up to a few thousand digits.
