// Adds up light, and proves the sum against one that has no rounding.
//
// A claim has no real numbers, so the exact sum is a count of grains, in integers. The claims hold
// for a grain of any size, including one that's only 2 ^ -50 of the sum.
import ./sphere { Channel, Rgb }

// A way to count one color.
pub data Scale { channel: Channel, grain: F64 } where 1e-30 <= grain <= 1e30

const max_grains = 1 << 50
const max_slack = 1 << 28

// Whether a sum is within `slack` grains of the exact count of the lights, if they can be counted.
pub spec fn Scale.agrees(self, sum: Rgb, lights: [Rgb], slack: Int) -> Bool {
  exact = lights.sum(light => @grains(light))
  can_count = exact <= max_grains
    and slack <= max_slack
    and every light in lights { 0.0 <= light.channel(@channel) <= 1e50 }
  not can_count or @is_within(sum.channel(@channel), exact, slack)
}

spec fn Scale.grains(self, light: Rgb) -> Int {
  claim result >= 0

  (light.channel(@channel) / @grain).to_int_clamped(0, 2 * max_grains)
}

spec fn Scale.is_within(self, value: F64, grains: Int, slack: Int) -> Bool {
  opaque
  0 <= grains <= max_grains
    and 0 <= slack <= max_slack
    and 0.0 <= value <= 1e50
    and F64(grains - slack) <= value / @grain <= F64(grains + slack)
}

pub fn total(lights: [Rgb]) -> Rgb {
  claim every scale: Scale { scale.agrees(result, lights, 2 * lights.size) }

  var sum = Rgb {}
  for at, light in lights {
    // Each light costs one grain when it's counted, and another when it's added.
    invariant every scale: Scale { scale.agrees(sum, lights[..at], 2 * at) }

    prove every scale: Scale { scale.agrees(light, [light], 1) } by { counts_one(scale, light) }
    proof sums_join(sum, light, lights[..at + 1], at, 2 * at, 1)
    sum += light
  }

  sum
}

// Adding the sums of a list's two parts costs at most one more grain.
pub proof fn sums_join(a: Rgb, b: Rgb, lights: [Rgb], cut: Int, a_slack: Int, b_slack: Int) {
  require 0 <= cut <= lights.size, a_slack >= 0, b_slack >= 0
  require every scale: Scale { scale.agrees(a, lights[..cut], a_slack) }
  require every scale: Scale { scale.agrees(b, lights[cut..], b_slack) }
  claim every scale: Scale { scale.agrees(a + b, lights, a_slack + b_slack + 1) } by {
    spec first = lights[..cut].sum(light => scale.grains(light))
    spec second = lights[cut..].sum(light => scale.grains(light))
    adds_two(
      scale,
      a.channel(scale.channel),
      b.channel(scale.channel),
      first,
      second,
      a_slack,
      b_slack,
    )
  }
}

proof fn counts_one(scale: Scale, light: Rgb) {
  spec value = light.channel(scale.channel)
  claim if 0.0 <= value <= 1e50 and scale.grains(light) <= max_grains {
    scale.is_within(value, scale.grains(light), 1)
  }
}

proof fn adds_two(scale: Scale, x: F64, y: F64, a: Int, b: Int, a_slack: Int, b_slack: Int) {
  claim if scale.is_within(x, a, a_slack)
      and scale.is_within(y, b, b_slack)
      and a + b <= max_grains
      and a_slack + b_slack < max_slack {
    scale.is_within(x + y, a + b, a_slack + b_slack + 1)
  }
}
