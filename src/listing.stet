// A preset or a stage's plan as a table for people to read, with angles in degrees and light in
// whole units.
import ./preset { Preset }
import ./sphere { Direction }
import ./stage { Plan }

pub fn text(preset: Preset) -> Text {
  claim never panics

  amounts = [preset.amounts(0), preset.amounts(1), preset.amounts(2)]
  var out =
    line("source", ["azimuth", "elevation", "radius", "sharpness"], ["red", "green", "blue"])
  for i, lamp in preset.lamps {
    disc = lamp.disc()
    shape = angles(disc.axis) + [degrees(disc.radius), "-"]
    out += line("lamp {i + 1}", shape, amounts.map(color => "{color[i]}"))
  }

  for i, lobe in preset.lobes {
    glow = lobe.glow()
    shape = angles(glow.axis) + ["-", glow.sharpness.to_fixed(2)]
    out += line("lobe {i + 1}", shape, amounts.map(color => "{color[preset.lamps.size + i]}"))
  }

  // The totals are added up from the lines above, and not copied from the preset's header.
  out += line("total", ["", "", "", ""], amounts.map(color => "{color.sum()}"))
  out + unit_line(preset.totals.exponent)
}

pub fn plan_text(plan: Plan) -> Text {
  var out =
    plan_line("fixture", ["red", "green", "blue"], ["red %", "green %", "blue %"]) + "  lamps\n"
  var total = plan.wall
  for setting in plan.settings {
    light = List.filled_by(3, channel => setting.light(channel))
    levels = List.filled_by(3, channel => percent(setting.level(channel)))
    lamps = if setting.lamps.is_empty() { "-" } else { setting.lamps.map(i => "{i + 1}").join(",") }
    out += plan_line(setting.name, numbers(light), levels) + "  {lamps}\n"
    for channel in 0..3 { total[channel] += light[channel] }
  }

  out += plan_line("wall", numbers(plan.wall), []) + "\n"
  out += plan_line("total", numbers(total), []) + "\n"
  out + unit_line(plan.preset.totals.exponent)
}

fn plan_line(name: Str, light: [Text], levels: [Text]) -> Text {
  var out = name.pad_end(12)
  for cell in light { out += cell.pad_start(11) }
  for cell in levels { out += cell.pad_start(9) }
  out
}

fn numbers(light: [Int]) -> List<Text> { light.map(color => "{color}") }

fn percent(hundredths: Int) -> Text { "{hundredths / 100}.{(hundredths % 100).zero_pad(2)}" }

fn unit_line(exponent: i8) -> Text {
  "One unit is 1e{exponent} of a pixel value times a steradian.\n"
}

fn line(name: Str, shape: [Text], light: [Text]) -> Text {
  var out = name.pad_end(8)
  for cell in shape { out += cell.pad_start(10) }
  for cell in light { out += cell.pad_start(11) }
  out + "\n"
}

fn angles(axis: Direction) -> List<Text> {
  [degrees(sphere.azimuth(axis)), degrees(sphere.elevation(axis))]
}

// Adding zero turns -0 into 0.
fn degrees(angle: F64) -> Text { (angle.to_degrees().round_to(2) + 0.0).to_fixed(2) }
