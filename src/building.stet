// A building whose description has been checked: a tree of panels for each supply.
import ./demand { Factor, Power }
import ./phases { Phase }

pub const max_volts_or_amperes = 100_000

// The size of a breaker, or the rating of a feeder.
pub type Amperes = Int where 1 <= it <= max_volts_or_amperes

pub type Volts = Int where 1 <= it <= max_volts_or_amperes

// The voltages of a main panel, and of everything below it.
pub data Voltages { between_phases: Volts, to_neutral: Volts }

pub data Category { name: Text, factor: Factor }

// The phases that a load is wired to.
pub data Connection { a: Bool = false, b: Bool = false, c: Bool = false } where a or b or c

pub fn Connection.has(self, phase: Phase) -> Bool {
  match phase {
    :a => @a
    :b => @b
    :c => @c
  }
}

pub fn Connection.phase_count(self) -> Int {
  // The claims about raw loads call this too, so they wouldn't notice a slip in it.
  claim result == [@a, @b, @c].count(is_wired => is_wired)

  Int(@a) + Int(@b) + Int(@c)
}

// `category` is a position in the building's categories.
pub data Load { category: Size, power: Power, connection: Connection }

// `rating` is that of the panel's own feeder, if the designer has fixed it.
pub data Panel {
  name: Text,
  rating: Amperes? = none,
  loads: List<Load> = [],
  subpanels: List<Panel> = [],
}

// `main_panels` are those that no other panel feeds. `breakers` are in no particular order.
pub data Building {
  categories: List<Category>,
  main_panels: List<Panel>,
  breakers: List<Amperes> = [],
}
