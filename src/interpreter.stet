// Turns the bytes of a description into its report or its schedule, without using any port.
import ./building { Building, Voltages }
import ./decoding
import ./feeders
import ./kva
import ./parser
import ./report { format_report }
import ./schedule
import ./schedule_text { format_schedule }
import ./supplies
import ./wiring

// What the user asks to see.
pub type View = report_in_va | report_in_kva | schedule

// What's to be printed, and whether it shows a rating that's too small.
pub data Output { text: Text, has_too_small: Bool = false }

// Fails with the first mistake that it finds.
pub fn interpret(input: [u8], view: View = :report_in_va) -> Output {
  (building, voltages) = read_building(input, needs_voltages: view is :schedule)
  match view {
    :report_in_va => Output {
      text: format_report(feeders.calculate(building), building.categories),
    }
    :report_in_kva => {
      in_kva = feeders.calculate(building).map(kva.convert)
      Output { text: format_report(in_kva, building.categories) }
    }
    :schedule => {
      entries = schedule.draw_up(building, voltages)
      _ = take building  // This frees it before the text is laid out.
      Output { text: format_schedule(entries), has_too_small: schedule.has_too_small(entries) }
    }
  }
}

// Also returns each main panel's voltages, if they're needed. The statements take a lot of memory,
// so they go no further than this.
fn read_building(input: [u8], needs_voltages: Bool) -> (Building, Map<Text, Voltages>) {
  description = parser.parse(decoding.decode(input))
  building = wiring.connect(description)

  // A report needs no supplies, but a file that gives any has to give them all.
  if needs_voltages or not description.supplies.is_empty() { supplies.verify(description) }
  (building, if needs_voltages { supplies.voltages_by_panel(description) } else { Map() })
}
