# Reviews

## 2027-01-06, at a22aa44

**No bug found.**

### What was tried
- 2,500 generated buildings, against a separate model in exact fractions that was written from
  README.md. The report in VA, the report in kVA, the schedule and the exit code all matched.
- 6,000 damaged or cut-off descriptions. None panicked or hung, and each refusal named a line and
  printed no figures.
- By hand: odd numbers, units and formulas; quoted, blank and non-Latin names; line endings and
  encodings; cycles; and the limits on power, parentheses and depth, at and just past each.
- Links, pipes, odd file names, wrong options, a full or closed output, the same file twice, and the
  program piped into itself.
- Size: 100,000 panels, supplies or constants, 20,000 tiers, and 1,000 levels with 999 categories.
  Each took under a second. The slowest run was `--amps` with 50,000 categories, at 4 s.

### For the owner to decide
Each of these is what README.md or NOTES.md says, but could hurt a user.

1. **With `--kva`, a phase can show less than its load, and can contradict the rows around it.** The
   ticket rounds every figure up, but the program rounds some phases down so that each row adds up.
   That's the open question in NOTES.md. These figures go onto a drawing, and it has effects that
   the question doesn't mention:
   - `ALL LOADS` can be less than one of its own rows. In `--kva examples/office.panels`, LP-1's
     only load on A is lighting, reduced to 4,725 VA. That's 4.8 in the lighting row and 4.7 in
     `ALL LOADS`. The same 4,725 VA is 4.7 in Main's lighting row.
   - A reduction can seem to raise a phase. In a category at 95%, 110 VA on A and 1,050 VA on B show
     A as 0.1 raw and 0.2 reduced.
   - A loaded phase can look empty. 70 VA on A and 30 VA on B show as 0.1, 0.0 and 0.0.

   Rounding every figure up would end all three, but the phases could then add up to 0.2 more than
   the Total. No Total was ever less than in VA.
2. **A point that's meant to separate thousands makes a load 1,000 times too small, with no
   warning.** `load c 1.500 VA on A` counts as 2 VA, and exits with 0. `1,500 VA` and
   `rating 1.500 A` are both refused. Should a size in `VA` with three digits after its point be
   refused too?

Also seen, and already settled by the owner in the ticket for `--amps`: a phase can show less than
on a feeder below it, a forgotten `feed` isn't noticed in a file with no `supply`, and a name can
imitate the report's own words.

## 2027-01-06, second review, at 03d9278

**No bug found.** The first review's two questions are still open.

### What was tried
- Whether text is read rightly, and whether a mistake names the right line. 60,000 descriptions went
  through the program, and through a separate reader and calculator in exact fractions. Most were
  changed by a character, a word or a line. They had keywords and symbols as names, random formulas
  with negative parts, huge loads and extreme voltages. The 23,229 that were accepted matched in
  every figure and exit code, in VA, kVA or `--amps`. The other 36,771 each named a line at fault.
- The limits on depth, parentheses, power, percentage and volts, all at once, on a 1 MB stack.
- Sizes that multiply: 20,000 panels with a category each, and 10,000 panels with 100,000 breakers.
  Also a formula of 500,000 terms, and a million nested panels. None took over 2 s.
- Input from a terminal, one that hangs up, slow and non-blocking pipes, a limit on file size, and
  signals while reading or writing. A report that was cut short never exited with 0.
- Names with wide letters, joiners, emoji, invisible characters and right-to-left letters.

### For the owner to decide
1. **Hebrew or Arabic names can make a line of the schedule show its phases backwards.** Take a
   panel `מטבח`, fed from `ראשי`, with 10, 20 and 30 A on A, B and C. The program prints the figures
   in the right order. But a viewer that follows Unicode's rules for right-to-left text reverses the
   columns from `Feeder to` to `Needs`, under a heading that stays as it is. Laid out by FriBidi,
   the line reads `30.0  30.0  20.0  10.0  400/230`, and then the names. The same building's report
   kept its figures in order. Should such names be supported in the schedule?
2. **A percentage such as two thirds can fail a rating that's exactly enough.** README.md says that
   a percentage is rounded up to 0.0001%, and the later roundings enlarge that. In a category at
   `2 / 3 * 100%`, as in the office example, 3,600 VA on A at 208/120 V is exactly 20 A. It shows as
   20.1, so `rating 20 A` is `TOO SMALL`. Likewise 3 kVA is reduced to 2.1 with `--kva`. This errs
   only on the safe side. Should percentages be kept exact?
3. **A three-phase current can be slightly below the usual hand figure.** The ticket's formula uses
   the lower voltage. So 66 kVA on three phases at 380/220 V shows 100.0 A and gets a 100 A breaker,
   where 66,000 ÷ (√3 × 380) is 100.3 A. The gap is at most 2%, at the lowest ratio of voltages
   that's allowed. Should README.md list it among the schedule's limits?
