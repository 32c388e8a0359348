# Reviews

## 2027-01-06, at a22aa44

**No bug found.**

### What was tried
- 2,500 generated buildings, against a separate model in exact fractions that was written from
  README.md. The report in VA, the report in kVA, the schedule and the exit code all matched.
- 6,000 damaged or cut-off descriptions. None panicked or hung, and each refusal named a line and
  printed no figures.
- By hand: odd numbers, units and formulas; quoted, blank and non-Latin names; line endings and
  encodings; cycles; and the limits on power, parentheses and depth, at and just past each.
- Links, pipes, odd file names, wrong options, a full or closed output, the same file twice, and the
  program piped into itself.
- Size: 100,000 panels, supplies or constants, 20,000 tiers, and 1,000 levels with 999 categories.
  Each took under a second. The slowest run was `--amps` with 50,000 categories, at 4 s.

### For the owner to decide
Each of these is what README.md or NOTES.md says, but could hurt a user.

1. **With `--kva`, a phase can show less than its load, and can contradict the rows around it.** The
   ticket rounds every figure up, but the program rounds some phases down so that each row adds up.
   That's the open question in NOTES.md. These figures go onto a drawing, and it has effects that
   the question doesn't mention:
   - `ALL LOADS` can be less than one of its own rows. In `--kva examples/office.panels`, LP-1's
     only load on A is lighting, reduced to 4,725 VA. That's 4.8 in the lighting row and 4.7 in
     `ALL LOADS`. The same 4,725 VA is 4.7 in Main's lighting row.
   - A reduction can seem to raise a phase. In a category at 95%, 110 VA on A and 1,050 VA on B show
     A as 0.1 raw and 0.2 reduced.
   - A loaded phase can look empty. 70 VA on A and 30 VA on B show as 0.1, 0.0 and 0.0.

   Rounding every figure up would end all three, but the phases could then add up to 0.2 more than
   the Total. No Total was ever less than in VA.
2. **A point that's meant to separate thousands makes a load 1,000 times too small, with no
   warning.** `load c 1.500 VA on A` counts as 2 VA, and exits with 0. `1,500 VA` and
   `rating 1.500 A` are both refused. Should a size in `VA` with three digits after its point be
   refused too?

Also seen, and already settled by the owner in the ticket for `--amps`: a phase can show less than
on a feeder below it, a forgotten `feed` isn't noticed in a file with no `supply`, and a name can
imitate the report's own words.
