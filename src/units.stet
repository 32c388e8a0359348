// The units that figures are counted in. These types hold nothing. They only mark a figure, as in
// `PerPhase<Va>`, so that using one unit for another doesn't compile.

// Whole volt-amperes, in which every load is worked out.
pub data Va {}

// Raw loads are added up in these, so that a load divides exactly among one, two or three phases.
pub data SixthsOfVa {}

// What the report shows with `--kva`. Nothing more is worked out from them, apart from sums.
pub data TenthsOfKva {}

// Raw currents are added up in these. An ampere has 3 times the product of the supply's two
// voltages, so that every load draws a whole number of them.
pub data PartsOfAmpere {}

// What the schedule shows.
pub data TenthsOfAmpere {}
