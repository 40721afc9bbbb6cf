// A plausible current, drawn from noise.
import extra/perlin
import ./vector { Vector }

const mean_current = Vector { along: 0.3, across: 0.0 }
const max_variation = Vector { along: 0.25, across: 0.08 }

// A river's fast and slow water lies in long streaks, which is why lanes differ over a whole race.
const streak_length = 1200.0  // meters
const streak_width = 90.0

pub type River { along: perlin.Noise, across: perlin.Noise }

pub fn River.new(seed: u64) -> River { River { along: noise(seed), across: noise(~seed) } }

fn noise(seed: u64) -> perlin.Noise { perlin.Noise { grid_spacing: 1.0, seed, octaves: 2 } }

pub fn River.current_at(self, position: Vector) -> Vector {
  x = position.along / streak_length
  y = position.across / streak_width
  mean_current + Vector {
    along: max_variation.along * @along.sample(x, y),
    across: max_variation.across * @across.sample(x, y),
  }
}
