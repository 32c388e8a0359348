# An office that uses every part of the language. The percentages are only an illustration.

supply Main at 400/230 V
breakers 16 20 25 32 40 50 63 80 100 125 A

let floor_area = 420  # square metres
let outlet = 180 VA
let continuous = 125%

category lighting at continuous
category motors at 100%

category outlets {
  first 10 kVA at 100%
  next 40 kVA at 50%
  rest at 40%
}

category kitchen {
  up to 0.005 MVA at 100%
  rest at 2 / 3 * 100%
}

panel Main {
  rating 160 A
  feed LP-1
  feed LP-2

  panel "Plant room" {
    load motors 11000 VA / 0.85 on A B C
    load motors max(4.5 kVA, 6 kVA) on A C  # duty and standby pumps, which never run together
  }
}

panel LP-1 {
  load lighting floor_area * 9 VA on A
  load outlets 48 * outlet on B
  load outlets 40 * outlet on C
}

panel LP-2 {
  load lighting (floor_area - 60) * 9 VA on B
  load outlets 52 * outlet on A
  load outlets 36 * outlet on C
  load kitchen min(4.8 kVA + 2 * 2.4 kVA, 8 kVA) on B C  # an oven and two hobs, behind a limiter
}
