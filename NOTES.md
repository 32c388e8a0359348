# Notes

## Open questions about the spec
- **May a phase show less on a feeder than on one that it supplies?** Here it may. The phase figures
  have to add up to the reduced whole, and a category's reduction is shared in proportion to its raw
  load on each phase. So a large load on B, which takes the category into a lower tier, also lowers
  the figure for A. The feeder's total never falls.
- **May a tier count more than 100%?** Here it may, since continuous loads are often counted at
  125%. The "reduced" figure is then above the raw one.

## Rules that must always hold
1. A feeder's raw load is every load below it, each counted once, on the phases that it's wired to.
2. At every feeder, a demand factor applies to its category's combined raw load, and never to a
   figure that's already been reduced.
3. Each volt-ampere of that total counts at the percentage of the tier that it falls in, and
   rounding never makes the reduced whole smaller.
4. The phase figures add up to the whole, and each phase bears its fair part of it.
5. No feeder's reduced total is less than that of a feeder that it supplies.
6. An undefined category, a panel that contains itself, or any other mistake stops the run with the
   offending line, and no figures are printed.
