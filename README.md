# panelload

`panelload` helps an electrical designer to size the cables in a building. You describe the
building's panels and equipment in a text file, and it prints how much load each cable has to carry.
It can also print each cable's current, and check or choose its breaker.

It uses these words:

- A **panel** is a board that supplies equipment, and perhaps other panels. A **main panel** is one
  that no other panel supplies.
- A **feeder** is the cable that supplies a panel, and so everything below that panel.
- The **phases** A, B and C are the three live conductors that share the power.
- A **load** is a piece of equipment. It has a size in volt-amperes (VA), is wired to one, two or
  three phases, and belongs to a **category**, such as lighting.
- Equipment rarely all runs at once, so each category has a **demand factor**, which says how much
  of its total to count. A factor can count successive **tiers** of that total at different
  percentages.
- A feeder's **raw** load is the sum of all the loads below it. Its **reduced** load is what the
  demand factors make of that.

## A first report

Run these commands in this folder. The first builds the program as `tmp/main`, and the second prints
the report for a small building.

    stet build
    tmp/main examples/flats.panels

That file describes the building:

```
# Two flats and a lift. The percentages are only an illustration: use those of your own code.

category lighting {
  first 3 kVA at 100%
  up to 120 kVA at 35%
  rest at 25%
}

category motors at 125%

panel Main {
  load motors 7.2 kVA on A B C  # the lift

  panel Flat-1 {
    load lighting 200 * 30 VA on A
  }

  panel Flat-2 {
    load lighting 4 kVA on B C
  }
}
```

The report has a block for each feeder, with a column for each phase:

```
Feeder to Main, from the supply  VA           A      B      C   Total
  lighting                       raw      6,000  2,000  2,000  10,000
                                 reduced  3,270  1,090  1,090   5,450
  motors                         raw      2,400  2,400  2,400   7,200
                                 reduced  3,000  3,000  3,000   9,000
  ALL LOADS                      raw      8,400  4,400  4,400  17,200
                                 reduced  6,270  4,090  4,090  14,450

Feeder to Flat-1, from Main      VA           A      B      C   Total
  lighting                       raw      6,000      0      0   6,000
                                 reduced  4,050      0      0   4,050
  ALL LOADS                      raw      6,000      0      0   6,000
                                 reduced  4,050      0      0   4,050

Feeder to Flat-2, from Main      VA           A      B      C   Total
  lighting                       raw          0  2,000  2,000   4,000
                                 reduced      0  1,675  1,675   3,350
  ALL LOADS                      raw          0  2,000  2,000   4,000
                                 reduced      0  1,675  1,675   3,350
```

There are 10,000 VA of lighting below Main. The first 3,000 count in full and the other 7,000 at
35%, which makes 5,450 VA. That's less than the sum of the flats' reduced figures, because a factor
always applies to the combined raw load, and never to a figure that's already been reduced.

With no file, the program reads standard input. Add `--amps` for a
[schedule](#the-feeder-schedule) of currents and breakers, or `--kva` for the
[report in kVA](#the-report-in-kva). The schedule has no VA in it, so the two can't be used
together.

## The language

Write one statement on each line. A `{` goes on the line of its `panel` or `category`, and the first
statement inside may follow it there. A `}` may end a statement's line, and only another `}` may
follow it. `#` begins a comment, and case matters.
[examples/office.panels](examples/office.panels) uses everything below.

| At the top level | Meaning |
|-|-|
| `panel NAME { … }` | A panel. If no other panel feeds it, it's fed from the supply. |
| `category NAME at 75%` | A category whose whole total counts at one percentage. |
| `category NAME { … }` | A category with tiers. |
| `let NAME = FORMULA` | A constant, for the lines below it. |
| `supply NAME at 208/120 V` | The voltages of a main panel and everything below it. |
| `breakers 15 20 30 A` | The sizes to choose from, in any order. A file has at most one list. |

| In a panel | Meaning |
|-|-|
| `load CATEGORY SIZE on A B` | A load, divided equally among one, two or three of the phases A, B and C. |
| `panel NAME { … }` | A panel that this one feeds. |
| `feed NAME` | The same, for a panel that's written at the top level. A panel has only one feeder. |
| `rating 100 A` | The rating of this panel's own feeder. A panel has at most one. |

| In a category | Meaning |
|-|-|
| `first SIZE at 100%` | The first tier. |
| `next SIZE at 50%` | A later tier, given by its width. |
| `up to SIZE at 35%` | Any tier, given by the total at which it ends. |
| `rest at 25%` | All that's above the other tiers. Every list of tiers ends with this. |

Panels and categories can be defined in any order. Their names are letters, digits, `_`, `-` and
`.`, or any text in double quotes. No two panels may have the same name, nor two categories.

Any size or percentage can be a **formula**, with `+ - * /`, parentheses, constants, `min(…)` and
`max(…)`. A number is plain, a percentage (`35%`), or a power in `VA`, `kVA` or `MVA`. Where a size
or a percentage is needed, a plain number is refused, and so is a sum of different kinds. Formulas
are worked out exactly. Then a load's size is rounded up to a whole VA, but a percentage is never
rounded, so `2 / 3 * 100%` of 3,000 VA is 2,000 VA. A tier's size has to be a whole number of VA.

Write numbers as `3000` and `0.8`. A comma between two digits is refused, so `max(2, 3)` needs its
space. A number in `VA` with exactly three digits after its point is refused too: for `7.500 VA`,
write `7500 VA`, or else `7.5 VA` or `7.5000 VA`. **Otherwise a point is always a decimal point,**
so `7.500 kVA` is 7,500 VA, and `1.500 * 30 VA` is 45 VA.

Volts and amperes are whole numbers from 1 to 100,000, and never formulas. A supply's higher voltage
is between phases, and its lower is to neutral. Either may come first, and the higher has to be from
1.7 to 2 times the lower. `supply`, `breakers` and `rating` may come before or after the statements
around them, and reserve no word.

Only a main panel can have a `supply`. If the file has any `supply`, or `--amps` is given, each main
panel needs exactly one. That catches a forgotten `feed`.

[NOTES.md](NOTES.md) has the finer rules, and the limits on sizes, percentages and nesting.

## Mistakes

A mistake stops the run before any figure is printed:

```
$ echo 'panel Main { feed Main }' | tmp/main
<stdin>:1: panel 'Main' contains itself: Main > Main
  1 | panel Main { feed Main }
```

The exit code is 1 for a mistake in the description, 2 for a wrong option or a file that can't be
read, 3 if the report or the schedule couldn't be written, and otherwise 4 if the schedule has a
rating that's too small.

## How a feeder is worked out

The program takes three steps for each category:

1. **Raw.** Every load in the panel, and in all the panels below it, is added up by phase.
2. **Reduced whole.** The total of the three phases goes through the tiers, and the result is
   rounded up to a whole VA.
3. **Sharing.** That whole is shared among the phases in proportion to the category's raw figures.
   So a reduction never benefits a phase that the category doesn't load.

`ALL LOADS` is the sum of the categories.

Phase figures, raw or reduced, are whole VA that add up exactly to their total. Each is rounded
down, and the one or two VA that are left go to the phases that lost the most, with ties going to A
and then B. So 1,000 VA on three phases shows as 334, 333 and 333. That rounding isn't passed up to
the next feeder, but it's done in each category, and so adds up in `ALL LOADS`.

A reduction applies to all of a category's phases alike, so one phase can show less on a feeder than
on a feeder below it, as lighting on A does in the example.

## The feeder schedule

With `--amps`, the program prints a line for each feeder, with its currents and its rating. The file
has to give its voltages with `supply`, as the office example does:

```
$ tmp/main --amps examples/office.panels
Feeder to   From        Volts       A     B     C  Needs  Rating  Status
Main        the supply  400/230  81.1  78.6  90.4   90.4     160  ok
LP-1        Main        400/230  20.6  30.7  25.6   30.7      32  chosen
LP-2        Main        400/230  33.2  35.2  40.5   40.5      50  chosen
Plant room  Main        400/230  33.8  18.8  33.8   33.8      40  chosen
```

**A, B and C** are in amperes. Before any reduction, a load draws:

| A load on | Draws on each of its phases |
|-|-|
| one phase | its size ÷ the lower voltage |
| two phases | its size ÷ the higher voltage |
| three phases | a third of its size ÷ the lower voltage |

In each category, the currents of all the loads below the feeder are added up, and multiplied by the
feeder's reduced total ÷ its raw total, as the report prints them. The categories are added exactly,
and only then rounded up to 0.1 A.

**Needs** is the largest of those three and the Needs of each feeder that this one supplies.

| Status | The **Rating** is |
|-|-|
| `ok` | The panel's `rating`. |
| `chosen` | The smallest listed breaker that's at least Needs, for a panel with no `rating`. |
| `unrated` | `-`, since there's neither a `rating` nor a list of breakers. |
| `TOO SMALL` | Below Needs. It's the panel's `rating`, or else the largest breaker. |

If any is `TOO SMALL`, the whole schedule is still printed, and the exit code is 4. Without
`--amps`, no rating is compared.

The schedule has limits. Currents add as plain numbers, with no phase angles, which errs high.
Transformers and neutrals aren't covered. A three-phase load's current comes from the lower voltage,
so **it can be slightly below size ÷ (√3 × the higher voltage)**, by up to 2%. At 380/220 V, 66 kVA
shows as 100.0 A, where that formula gives 100.3 A.

## The report in kVA

`--kva` prints the same report in kVA to one decimal, to copy onto a drawing:

```
$ tmp/main --kva examples/flats.panels
Feeder to Main, from the supply  kVA        A    B    C  Total
  lighting                       raw      6.0  2.0  2.0   10.0
                                 reduced  3.3  1.1  1.1    5.5
  motors                         raw      2.4  2.4  2.4    7.2
                                 reduced  3.0  3.0  3.0    9.0
  ALL LOADS                      raw      8.4  4.4  4.4   17.2
                                 reduced  6.3  4.1  4.1   14.5
…
```

Everything is still worked out in VA, and then each category's rows are converted.

A figure between two tenths is rounded up, so 1,201 VA is `1.3`. The exception is a row whose phases
would then add up to more than its Total. There the one or two phases with the least above a whole
tenth are rounded down, C before B before A in a tie. So 1,000 VA on three phases shows as 0.4, 0.3
and 0.3, and **a phase can show up to 66 VA less than its load**. A Total is never rounded down.

This rounding could make a reduction seem to raise a phase. So unless a category's reduced total in
VA is above its raw total, a reduced phase that would show more than its raw figure hands 0.1 to one
that shows less than its raw figure. If two could take it, it goes to the one that's furthest below
its reduced load in VA, or least above it, and to the earlier in a tie. That phase can then show up
to 165 VA more than its load.

Every figure of `ALL LOADS` is the sum of the figures printed above it, so each column adds up. The
categories' roundings add up too. **For each category** on the feeder, `ALL LOADS` can be this far
from its figure in VA:

| Figure | Below | Above |
|-|-|-|
| Total | never | 99 VA |
| A raw phase | 66 VA | 99 VA |
| A reduced phase | 66 VA | 165 VA |

So with ten categories, a phase can show 660 VA less than it does in VA, and a Total 990 VA more.

## Right-to-left names

In the report and the schedule, a name that has a Hebrew, Arabic or other right-to-left letter is
printed between two left-to-right marks (U+200E), so that the columns beside it keep their order.
The marks take up no column. Other names, and messages, have none.

**A name with right-to-left signs or digits, but no such letter, gets no marks.** So with names like
`"١"` (an Arabic 1) or `"؟"`, a viewer can swap two names in the schedule, or reverse the figures
after one. Adding a right-to-left letter to the name avoids that.

## What's proved, and what's only tested

A rule that's *proved* has been shown by `stet prove` to hold for every building. One that's *only
tested* has been tried on examples and on generated buildings.

The proofs begin after your text has been read, and end before the figures are printed. So **reading
the text and printing the result are only tested.** Reading includes working out formulas, rounding
a load's size up, and finding the panel and the line that each statement belongs to. Printing
includes the columns and the marks around right-to-left names. Each step in between is proved by
itself, and passing its result or its mistake on to the next is only tested. So is that `--amps`
and `--kva` choose the right output, and that they're refused together.

### Every load is counted once

It's proved that:

- Every panel appears exactly once, with just the loads and the subpanels that were written in it.
  Each load keeps its category, size and phases. The main panels are those that nothing feeds.
- In each category, the raw loads below the main panels add up to all the loads that were written.
- A feeder has a row for each category with more than 0 VA below it. The row's raw figures add up to
  those loads, and each is less than 1 VA from its phase's exact load.

### A demand factor applies to the combined raw load

It's proved that:

- Each category keeps its own tiers, at their exact percentages.
- A row's reduced total is the least whole VA that covers what those tiers make of its raw total,
  counted one VA at a time.

### The phases add up, and share a reduction fairly

It's proved that:

- A row's reduced figures add up to its reduced total. Each is less than 1 VA from its proportion of
  that total, going by the raw figures as they're printed.
- On each phase, `ALL LOADS` is the sum of the rows, in VA and in kVA.
- If a category's factor doesn't raise its total, it raises none of its phases, in VA or in kVA.
  That isn't so of `ALL LOADS`, where a category that counts above 100% can raise one phase.

Which phases get the one or two VA that are left over is only tested.

### A feeder is never shown smaller than one that it supplies

It's proved that:

- No feeder's reduced total is less than that of a feeder that it supplies, in `ALL LOADS` or in any
  one category, in VA or in kVA. A single phase can be less.
- In the schedule, no feeder needs less than a feeder at any depth below it.

### A rating that's too small never passes

It's proved that:

- Each main panel gets the voltages that were written for it, and each panel its own rating. The
  breakers are those that were listed.
- Each current comes from the combined raw loads below its feeder, at its main panel's voltages.
  It's reduced once in each category, added exactly, and rounded up to the next 0.1 A.
- Needs, Rating and Status are as described above, and no feeder needs less than its exact reduced
  current on any phase.
- The status is `TOO SMALL` just where the rating is below Needs, and a schedule with such a rating
  never exits with 0.

It's only tested that any other schedule exits with 0, and that the higher of a supply's two
voltages is taken as the one between phases.

### A Total in kVA is never too low

It's proved that:

- In each category, the phases add up to the Total, which is the total in VA rounded up to 0.1 kVA.
- Each phase is rounded up too, in every row that adds up that way and then shows no phase raised by
  a reduction.
- A phase is at most 66 VA below its figure in VA, and at most 99 VA above it, or 165 VA if it's
  reduced. `ALL LOADS` is within the limits in the table above.

Which phases are rounded down, and which takes a tenth that's handed on, is only tested.

### A mistake stops the run, and its line is named

It's proved that:

- An undefined category, a panel that contains itself, and a second feeder to a panel each stop the
  run.
- The supplies are refused just when a main panel has none, or one is for a panel that's undefined,
  fed or already supplied.
- Once the text has been read, the only other reasons for refusing it are an undefined or repeated
  name, no panels, too large a total load, and panels that are nested too deep.
- Each of those refusals names a line that has the fault. For an undefined category that's a load
  that uses it, and for a panel that contains itself, a feed in the cycle. With no panels, it's
  line 1.
- Once a mistake has been passed up to the command, no report or schedule is printed and the exit
  code is 1.

The mistakes that are found in reading are only tested. They include wrong volts or amperes, a
second `breakers` or `rating`, and percentages that have too many digits. It's also only tested that
panels more than 1,000 deep are refused, and that the supplies are checked last, and for a report
only if there are any. So are the wording of most messages, and which of a cycle's feeds is named.

### What the proofs rely on

The proofs rely on the claims of Stet's own libraries, and cover the runs that pass some checks
which the program makes as it goes. Any other run stops with a panic. It checks that:

- No number overflows, and no index is out of range.
- A category's tiers are in order, and the common denominator of its percentages is a multiple of
  each one's.
- A cycle that the graph library reports really follows the feeds.
- The schedule is given voltages for every main panel.
- A row that's to be shown in kVA has no phase raised in VA, unless its total is.

## Working on the program

Run `stet prove` for the proofs, and `stet test --scripts` for the tests.
[src/interpreter.stet](src/interpreter.stet) calls each step in order, so start reading there. Most
lemmas are in `src/proofs/`, and the tests are in these places:

| Place | What its tests do |
|-|-|
| `src/NAME.tests` | They try the module of the same name. `main.tests` compares both examples' reports, and the office's schedule, in full. |
| `src/end_to_end/` | They run the whole command, with a file each for the report, kVA, the schedule, names and mistakes. |
| `src/generated/` | They compare generated formulas, reports and schedules with separate, plain models, and try generated cycles, comments and line breaks. |
| `test/` | They run the built program, on the examples and on very large buildings. |
