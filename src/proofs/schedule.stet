// Why entries that follow the rules are safe.
part of schedule

proof fn needs_fall_downward(
  entry: Entry,
  panel: Panel,
  building: Building,
  voltages: Voltages,
  limit: Int,
) {
  require is_right_entry(entry, panel, building, voltages), entry.needs <= limit
  claim none_needs_more(entry, limit)

  prove every at, subfeeder in entry.subfeeders { none_needs_more(subfeeder, limit) } by {
    needs_fall_downward(subfeeder, panel.subpanels[at], building, voltages, limit)
  }
}

proof fn right_entries_are_safe(
  entry: Entry,
  panel: Panel,
  building: Building,
  voltages: Voltages,
) {
  require is_right_entry(entry, panel, building, voltages)
  claim needs_enough(entry, panel, building.categories) and warns_truly(entry)

  needs_fall_downward(entry, panel, building, voltages, entry.needs)
  prove every phase: Phase {
    is_enough(entry.needs, exact_current(panel, phase, building.categories, voltages), voltages)
  } by {
    currents.more_is_enough(
      entry.tenths.on(phase),
      entry.needs,
      exact_current(panel, phase, building.categories, voltages),
      voltages,
    )
  }

  prove every at, subfeeder in entry.subfeeders {
    needs_enough(subfeeder, panel.subpanels[at], building.categories) and warns_truly(subfeeder)
  } by {
    right_entries_are_safe(subfeeder, panel.subpanels[at], building, voltages)
  }
}
