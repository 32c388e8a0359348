import ./parser
import ./supplies
import ./wiring

const sizes: List<Amperes> = [30, 15, 60, 20, 30]

fn schedule_of(lines: [Str]) -> List<Entry> {
  description = parser.parse("category heat at 100%\n" + lines.join("\n"))
  supplies.verify(description)
  draw_up(wiring.connect(description), supplies.voltages_by_panel(description))
}

test "a fixed rating stands, whatever breakers there are" {
  breakers = each(sizes, [])
  expect rate(each(0, 250), 25, breakers) == Rating { amperes: 25, status: :ok }
  expect rate(251, 25, breakers) == Rating { amperes: 25, status: :too_small }
}

test "the smallest breaker that's enough is chosen, or else the largest" {
  expect rate(0, none, sizes) == Rating { amperes: 15, status: :chosen }
  expect rate(200, none, sizes) == Rating { amperes: 20, status: :chosen }
  expect rate(201, none, sizes) == Rating { amperes: 30, status: :chosen }
  expect rate(600, none, sizes) == Rating { amperes: 60, status: :chosen }
  expect rate(601, none, sizes) == Rating { amperes: 60, status: :too_small }
}

test "with no rating and no breakers, a feeder is unrated" {
  expect rate(each(0, 201), none, []) == Rating { amperes: none, status: :unrated }
}

test "a subpanel has its own main panel's voltages, and not its rating" {
  entries = schedule_of([
    `supply Shed at 400/230 V`,
    `supply House at 240/120 V`,
    `panel House {}`,
    `panel Shed { rating 10 A`,
    `  panel Kiln { load heat 2300 VA on C } }`,
  ])
  expect entries[1].subfeeders == [
    Entry {
      panel: "Kiln",
      voltages: Voltages { between_phases: 400, to_neutral: 230 },
      tenths: PerPhase { c: 100 },
      needs: 100,
      rating: Rating { amperes: none, status: :unrated },
      subfeeders: [],
    },
  ]
}

test "a rating that's too small is found at any depth, under any supply" {
  amperes = each(19, 20)
  entries = schedule_of([
    `supply House at 240/120 V`,
    `supply Shed at 240/120 V`,
    `panel House {}`,
    `panel Shed { panel Spare {}`,
    `  panel Riser { panel Kiln { load heat 2400 VA on A`,
    "    rating {amperes} A }}}",
  ])
  expect has_too_small(entries) == (amperes == 19)
}
