# Two flats and a lift. The percentages are only an illustration: use those of your own code.

category lighting {
  first 3 kVA at 100%
  up to 120 kVA at 35%
  rest at 25%
}

category motors at 125%

panel Main {
  load motors 7.2 kVA on A B C  # the lift

  panel Flat-1 {
    load lighting 200 * 30 VA on A
  }

  panel Flat-2 {
    load lighting 4 kVA on B C
  }
}
