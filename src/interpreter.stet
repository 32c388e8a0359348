// Turns the bytes of a description into its report or its schedule, without using any port.
import ./decoding
import ./feeders
import ./parser
import ./report
import ./schedule
import ./schedule_text
import ./supplies
import ./wiring

// What's to be printed, and whether it shows a rating that's too small.
pub data Output { text: Text, has_too_small: Bool = false }

// Returns the report, or fails with the first mistake that it finds.
pub fn interpret(input: [u8], unit: report.Unit = :va) -> Text {
  description = parser.parse(decoding.decode(input))
  building = wiring.connect(description)

  // The report needs no voltages, but a file that gives any has to give them all.
  if not description.supplies.is_empty() { _ = supplies.voltages_by_panel(description) }
  report.format_report(feeders.calculate(building), building.categories, unit)
}

// Like `interpret`, for the feeder schedule.
pub fn interpret_amps(input: [u8]) -> Output {
  description = parser.parse(decoding.decode(input))
  building = wiring.connect(description)
  entries = schedule.draw_up(building, supplies.voltages_by_panel(description))
  Output {
    text: schedule_text.format_schedule(entries),
    has_too_small: schedule.has_too_small(entries),
  }
}
