# panelload

Describe a building's panels, loads and demand factors in a small language, and `panelload` prints
the raw and the reduced load on each phase of every feeder.

    stet build
    tmp/main examples/flats.panels

It reads standard input if there's no file. That example is:

```
# Two flats and a lift. The percentages are only an illustration: use those of your own code.

category lighting {
  first 3 kVA at 100%
  up to 120 kVA at 35%
  rest at 25%
}

category motors at 125%

panel Main {
  load motors 7.2 kVA on A B C  # the lift

  panel Flat-1 {
    load lighting 200 * 30 VA on A
  }

  panel Flat-2 {
    load lighting 4 kVA on B C
  }
}
```

And it prints:

```
Feeder to Main, from the supply  VA           A      B      C   Total
  lighting                       raw      6,000  2,000  2,000  10,000
                                 reduced  3,270  1,090  1,090   5,450
  motors                         raw      2,400  2,400  2,400   7,200
                                 reduced  3,000  3,000  3,000   9,000
  ALL LOADS                      raw      8,400  4,400  4,400  17,200
                                 reduced  6,270  4,090  4,090  14,450

Feeder to Flat-1, from Main      VA           A      B      C   Total
  lighting                       raw      6,000      0      0   6,000
                                 reduced  4,050      0      0   4,050
  ALL LOADS                      raw      6,000      0      0   6,000
                                 reduced  4,050      0      0   4,050

Feeder to Flat-2, from Main      VA           A      B      C   Total
  lighting                       raw          0  2,000  2,000   4,000
                                 reduced      0  1,675  1,675   3,350
  ALL LOADS                      raw          0  2,000  2,000   4,000
                                 reduced      0  1,675  1,675   3,350
```

Main's lighting is 5,450 VA because the tiers apply to all 10,000 raw VA below it, and not to the
flats' reduced figures.

## The language

Write one statement on each line. A `{` goes on the line of its `panel` or `category`, and the first
statement inside may follow it there. A `}` may end a statement's line, and only another `}` may
follow it. `#` begins a comment, and case matters.
[examples/office.panels](examples/office.panels) uses everything below.

| At the top level | Meaning |
|-|-|
| `panel NAME { … }` | A panel. If no other panel feeds it, it's fed from the supply. |
| `category NAME at 75%` | A category whose whole total counts at one percentage. |
| `category NAME { … }` | A category with tiers. |
| `let NAME = FORMULA` | A constant, for the lines below it. |

| In a panel | Meaning |
|-|-|
| `load CATEGORY SIZE on A B` | A load, divided equally among one, two or three of the phases A, B and C. |
| `panel NAME { … }` | A panel that this one feeds. |
| `feed NAME` | The same, for a panel that's written at the top level. A panel has only one feeder. |

| In a category | Meaning |
|-|-|
| `first SIZE at 100%` | The first tier. |
| `next SIZE at 50%` | A later tier, given by its width. |
| `up to SIZE at 35%` | Any tier, given by the total at which it ends. |
| `rest at 25%` | All that's above the other tiers. Every list of tiers ends with this. |

Panels and categories can be defined in any order. Their names are letters, digits, `_`, `-` and
`.`, or any text in double quotes. No two panels may have the same name, nor two categories.

Any size or percentage can be a **formula**, with `+ - * /`, parentheses, constants, `min(…)` and
`max(…)`. A number is plain, a percentage (`35%`), or a power in `VA`, `kVA` or `MVA`. Where a size
or a percentage is needed, a plain number is refused, and so is a sum of different kinds. Formulas
are worked out exactly. Then a load's size is rounded up to a whole VA, and a percentage up to the
next 0.0001%. A tier's size has to be a whole number of VA.

Write numbers as `3000` and `0.8`. A comma between two digits is refused, so `max(2, 3)` needs its
space.

## How a feeder is worked out

For each category:

1. **Raw.** Every load in the panel, and in all the panels below it, is added up by phase.
2. **Reduced whole.** The total of the three phases goes through the tiers, and the result is
   rounded up to a whole VA.
3. **Sharing.** That whole is shared among the phases in proportion to the category's raw figures.
   So a reduction never benefits a phase that the category doesn't load.

`ALL LOADS` is the sum of the categories.

Phase figures, raw or reduced, are whole VA that add up exactly to their total. Each is rounded
down, and the one or two VA that are left go to the phases that lost the most, with ties going to A
and then B. So 1,000 VA on three phases shows as 334, 333 and 333. That rounding isn't passed up to
the next feeder, but it's done in each category, and so adds up in `ALL LOADS`.

A reduction applies to all of a category's phases alike, so one phase can show less on a feeder than
on a feeder below it, as lighting on A does in the example.

## Mistakes

A mistake stops the run before any figure is printed:

```
$ echo 'panel Main { feed Main }' | tmp/main
<stdin>:1: panel 'Main' contains itself: Main > Main
  1 | panel Main { feed Main }
```

The exit code is 1 for a mistake in the description, 2 for a wrong option or a file that can't be
read, and 3 if the report couldn't be written.

## What's proved, and what's tested

The proofs begin at the statements that the parser has read, with their lines, panels, sizes and
percentages. They end at each feeder's figures, before those are laid out as text.

Proved, from the statements to the tree of panels:

- Every panel is in the tree exactly once. It has just the loads that were written in it, each with
  its own category, size and phases, and just the subpanels that it feeds. The main panels are those
  that nothing feeds, and each category keeps its own tiers.
- In each category, the raw loads below the main panels add up to all the loads that were written.
- An undefined category, a panel that contains itself, and a second feeder to a panel each stop the
  run.
- The statements are only refused if they have one of those faults, an undefined or repeated name or
  no panels, or go past the limit on the total load or on depth. The line that's named is that of a
  statement with the fault: for an undefined category, a load that uses it, and for a panel that
  contains itself, a feed in the cycle. With no panels, it's line 1.

Proved, from the tree to the figures:

- Every feeder has a row for each category with more than 0 VA below it. The raw figures add up to
  those loads, and each is less than 1 VA from its phase's exact load.
- The reduced figures add up to what the tiers make of that raw total, counted one VA at a time and
  rounded up. Each is less than 1 VA from its proportion of that whole, going by the raw figures
  as they're printed.
- `ALL LOADS` is the sum of the rows, on each phase.
- No feeder's reduced total is less than that of a feeder that it supplies, in `ALL LOADS` or in any
  one category.
- If a category's reduced whole is no more than its raw one, neither is its figure for any phase.
  That isn't so of `ALL LOADS`, where a category that counts above 100% can raise one phase.

It's also proved that once a mistake has been passed up to the command, no report is printed and the
exit code is 1.

Checked at run time: overflow and indexes, and that a cycle which the graph library reports really
follows the feeds. The proofs cover the runs that pass those checks, and any other run stops with a
panic. They also rely on the claims of Stet's own libraries.

Only tested:

- Reading the text into statements, which includes the panel and the line that each belongs to.
- Working out formulas, and rounding a size or a percentage up.
- Which phases get the VA that are left over in sharing.
- Which of a cycle's feeds is named, and the wording of most messages.
- That panels more than 1,000 deep are refused.
- Passing the tree, its figures or a mistake from one stage to the next, and printing them.

The tests compare generated formulas, and the whole report on generated buildings, with separate,
plain models. They also compare both examples' reports in full.
