// A preset as a table for people to read, with angles in degrees and light in whole units.
import ./preset { Preset }
import ./sphere { Direction }

pub fn text(preset: Preset) -> Text {
  claim never panics

  amounts = [preset.amounts(0), preset.amounts(1), preset.amounts(2)]
  var out =
    line("source", ["azimuth", "elevation", "radius", "sharpness"], ["red", "green", "blue"])
  for i, lamp in preset.lamps {
    disc = lamp.disc()
    shape = angles(disc.axis) + [degrees(disc.radius), "-"]
    out += line("lamp {i + 1}", shape, amounts.map(color => "{color[i]}"))
  }

  for i, lobe in preset.lobes {
    glow = lobe.glow()
    shape = angles(glow.axis) + ["-", glow.sharpness.to_fixed(2)]
    out += line("lobe {i + 1}", shape, amounts.map(color => "{color[preset.lamps.size + i]}"))
  }

  // The totals are added up from the lines above, and not copied from the preset's header.
  out += line("total", ["", "", "", ""], amounts.map(color => "{color.sum()}"))
  out + "One unit is 1e{preset.totals.exponent} of a pixel value times a steradian.\n"
}

fn line(name: Str, shape: [Text], light: [Text]) -> Text {
  var out = name.pad_end(8)
  for cell in shape { out += cell.pad_start(10) }
  for cell in light { out += cell.pad_start(11) }
  out + "\n"
}

fn angles(axis: Direction) -> List<Text> {
  [degrees(sphere.azimuth(axis)), degrees(sphere.elevation(axis))]
}

// Adding zero turns -0 into 0.
fn degrees(angle: F64) -> Text { (angle.to_degrees().round_to(2) + 0.0).to_fixed(2) }
