// Works out how large to print a drawing, so that it fits one sheet of A4 or Letter.
import ./score { Count }

// A4 is the narrower paper, at 210 mm.
const max_width_mm = 200

// Letter is the shorter paper, and Chromium leaves a margin of about 10 mm at each end of its 279.
const max_height_mm = 250

// So many millimeters for so many of the drawing's units.
data Scale { mm: Count, units: Count }

// At this scale, four columns fit across the sheet, unless their arrows widen them.
const full = Scale { mm: 6, units: 25 }
const least_readable = Scale { mm: full.mm * 3, units: full.units * 4 }

fn Scale.is_below(self, other: Scale) -> Bool { @mm * other.units < other.mm * @units }

pub data Fit { width_mm: Int, height_mm: Int, is_hard_to_read: Bool }

pub fn fit(width: Count, height: Count) -> Fit {
  // No map runs on to a second sheet.
  claim 1 <= result.width_mm <= 200 and 1 <= result.height_mm <= 250

  // A drawing that fits has 0.24 mm to the unit. Any other just fills the sheet one way.
  claim if width * 24 <= 200_00 and height * 24 <= 250_00 {
    is_near(result.width_mm, width * 24, 100) and is_near(result.height_mm, height * 24, 100)
  } else {
    (result.width_mm == 200 and is_near(result.height_mm, height * 200, width))
      or (result.height_mm == 250 and is_near(result.width_mm, width * 250, height))
  }

  // It's hard to read if it wouldn't fit at 0.18 mm to the unit.
  claim result.is_hard_to_read == (width * 18 > 200_00 or height * 18 > 250_00)

  across = Scale { mm: max_width_mm, units: width }
  down = Scale { mm: max_height_mm, units: height }
  largest = if across.is_below(down) { across } else { down }
  (scale, rounding) = if largest.is_below(full) {
    (largest, Round.half_up)
  } else {
    (full, Round.up)
  }

  Fit {
    width_mm: scale.measure(width, rounding),
    height_mm: scale.measure(height, rounding),
    is_hard_to_read: scale.is_below(least_readable),
  }
}

// Whether `mm` is less than a millimeter from the fraction.
spec fn is_near(mm: Int, numerator: Int, denominator: Int) -> Bool {
  (mm - 1) * denominator < numerator < (mm + 1) * denominator
}

fn Scale.measure(self, length: Count, rounding: Round) -> Int {
  max(1, length.mul_div(@mm, @units, rounding) else panic("a side fits the sheet"))
}
