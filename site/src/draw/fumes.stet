// The mist, steam and sawdust that rise from a slot while its booth is working there. A puff has no
// state, since the time says how far it has drifted.
import gpu
import graphics { RenderPass }
import math { tau }
import shading {
  Quad, Rgb, Rgba, Vec2, direction, floor, fract, mix, noise, smoothstep, sqrt, srgb, vec2,
}
import ../floor/pile { jitter }
import ../rules/plan { Kind }
import ./booths { Slot }
import ./ink { Ink }

const steam = srgb(0xffeee0)
const sawdust = srgb(0xf0cfa4)

// The draft carries a puff this far in its life.
const draft = vec2(0.9, -1.3)

// `reach` is how far a puff flies, and `pace` is how many lives it has in a second.
data Fume { count: Size, reach: F32, radius: F32, opacity: F32, pace: F32 }

fn fume_of(kind: Kind) -> Fume {
  match kind {
    :paint => Fume { count: 14, reach: 2.2, radius: 1.1, opacity: 0.3, pace: 0.9 }
    :dryer => Fume { count: 10, reach: 1.7, radius: 1.5, opacity: 0.2, pace: 0.45 }
    :sander => Fume { count: 50, reach: 3, radius: 0.13, opacity: 1, pace: 1.3 }
  }
}

data Puff { at: Vec2, radius: F32, color: Rgb, opacity: F32 }

pub fn draw(edit pass: RenderPass, slots: [Slot], ink: Ink) {
  puffs = slots.filter(slot => slot.activity > 0.02).flat_map(slot => puffs_from(slot, ink.time))
  pass.draw_quads(
    gpu.Buffer.of(puffs),
    :alpha,
    puff => Quad.square(puff.at, puff.radius),
    (pixel, puff) => puff.color_at(pixel.position_2d()),
  )
}

fn puffs_from(slot: Slot, time: F32) -> List<Puff> {
  fume = fume_of(slot.kind)
  color = match slot.kind {
    :paint => slot.color
    :dryer => steam
    :sander => sawdust
  }

  List.filled_by(fume.count, k => {
    lives = time * fume.pace + F32(k) / F32(fume.count)
    (age, seed) = (fract(lives), floor(lives).to_int_clamped(0, 99_999) * fume.count + k)
    flight = direction(jitter(seed, 1) * tau) * (fume.reach * mix(0.4, 1, jitter(seed, 2)))
    Puff {
      at: slot.at + flight * sqrt(age) + draft * (age * age),
      radius: fume.radius * mix(0.45, 1, age),
      color,
      opacity: fume.opacity * slot.activity * smoothstep(0, 0.15, age) * smoothstep(1, 0.4, age),
    }
  })
}

fn Puff.color_at(self, point: Vec2) -> Rgba {
  thickness = smoothstep(1, 0.2, (point - @at).length() / @radius)
  @color.with_alpha(@opacity * thickness * (0.5 + 0.5 * noise((point - @at * 0.5) * 2.5)))
}
