// What the report and the schedule write in the same way.

// What a main panel is fed from.
pub const main_source: Str = "the supply"

pub fn with_one_decimal(tenths: Size) -> Text { "{(tenths / 10).with_commas()}.{tenths % 10}" }
