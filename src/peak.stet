// The brightest pixel value that a wall's panels can show.
import ./fixed_point { billion }

// It's kept exactly as it was written.
pub type Peak { billionths: Int } where 0 < billionths < billion * billion

pub Peak is Shown {
  fn text(self) -> Text {
    "{@billionths / billion}.{(@billionths % billion).zero_pad(9)}"
  }
}

pub Peak is FromText {
  misfit = "has to be more than 0, with 1 to 9 digits, and optionally a point and 1 to 9 more"

  fn read(text: Str) -> Peak? {
    billionths = try fixed_point.parse(text)
    if billionths > 0 { Peak { billionths } } else { none }
  }
}

// Returns the largest 32-bit float that isn't over the peak. The nearest one may be over it.
pub fn Peak.limit(self) -> F32 {
  nearest = F32(fixed_point.to_float(@billionths))

  // The product is exact, since its factors have 24 and 21 significant bits.
  rounded_up = (F64(nearest) * 1e9).ceil().to_int() else panic("a peak is under a billion")
  if rounded_up <= @billionths { nearest } else { nearest.nextafter(0.0) }
}
