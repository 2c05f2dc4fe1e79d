// A made-up palimpsest, so that the command can be tried, and tested against a known truth.
//
// The old text is fainter than the mottling of the parchment under every light, and fades further
// toward the lower left. The later text runs down the page. There's also a spot of glare, a stain,
// and a lamp whose brightest point differs for each color.
import random
import shading { noise, saturate, vec2 }
import splitmix
import ../samples { Kind, Sample }
import ../tiff { Extent }
import ./lettering { Lettering }

// The share of each light that the inks and the stain absorb.
pub table Light | nanometers: Int | old_ink: F32 | new_ink: F32 | stain: F32 {
  ultraviolet   | 365             | 0.115        | 0.84         | 0.02
  violet        | 420             | 0.110        | 0.84         | 0.12
  royal_blue    | 450             | 0.100        | 0.83         | 0.24
  blue          | 470             | 0.085        | 0.83         | 0.30
  cyan          | 505             | 0.060        | 0.82         | 0.28
  green         | 530             | 0.040        | 0.81         | 0.16
  amber         | 590             | 0.020        | 0.79         | 0.03
  red           | 625             | 0.010        | 0.77         | 0.00
  deep_red      | 700             | 0.005        | 0.72         | 0.00
  far_red       | 735             | 0.000        | 0.68         | 0.02
  near_infrared | 870             | 0.000        | 0.58         | 0.08
  infrared      | 940             | 0.000        | 0.52         | 0.10
}

// What's really at a pixel. Each is from 0 to 1.
pub data Truth { old_ink: F32, new_ink: F32, stain: F32, glare: F32 }

pub type Scene { pub readonly extent: Extent, old_text: Lettering, new_text: Lettering }

pub fn Scene.new(extent: Extent) -> Scene {
  Scene {
    extent,
    old_text: Lettering("GIVE ME A PLACE TO STAND AND I WILL MOVE THE EARTH ", 2.0),
    new_text: Lettering("THE LORD IS MY SHEPHERD I SHALL NOT WANT ", 2.2),
  }
}

pub fn Scene.truth(self, x: Size, y: Size) -> Truth {
  fading = saturate(2.0 * @spot(x, y, 0.2, 0.8, 0.22))
  Truth {
    old_ink: @old_text.coverage(x, y) * (1.0 - 0.5 * fading),
    new_ink: if x / 44 % 2 == 1 {
      @new_text.coverage(y, @extent.width / 44 * 44 + 43 - x)
    } else {
      0.0
    },
    stain: saturate(4.0 * @spot(x, y, 0.8, 0.75, 0.08)),
    glare: saturate(3.0 * @spot(x, y, 0.72, 0.22, 0.07)),
  }
}

// Falls from 1 at the center to 0 at the radius. All three are fractions of the page.
fn Scene.spot(self, x: Size, y: Size, center_x: F32, center_y: F32, radius: F32) -> F32 {
  dx = F32(x) / F32(@extent.width) - center_x
  dy = F32(y) / F32(@extent.height) - center_y
  saturate(1.0 - (dx * dx + dy * dy) / (radius * radius))
}

pub fn Scene.photograph_row(self, light: Light, y: Size) -> List<u16> {
  List.filled_by(@extent.width, x => @photograph(light, x, y))
}

fn Scene.photograph(self, light: Light, x: Size, y: Size) -> u16 {
  redness = F32(light.nanometers - 365) / 575.0
  lamp = 0.45 + 0.55 * @spot(x, y, 0.35 + 0.3 * redness, 0.4, 1.0)
  mottling = 0.2 * (noise(vec2(F32(x) / 7.0, F32(y) / 5.0)) - 0.5)
  truth = @truth(x, y)
  reflected = (0.35 + 0.3 * redness) * (1.0 + mottling) * (1.0 - truth.old_ink * light.old_ink)
    * (1.0 - truth.new_ink * light.new_ink) * (1.0 - truth.stain * light.stain)

  level = lamp * reflected * (1.0 + 0.013 * grain(light, x, y)) + 1.2 * truth.glare
  u16((level * 65_535.0).to_int_clamped(0, 65_535))  // A sensor clips.
}

// The sensor's noise. A sum of four random bytes is nearly normal, and this has a variance of 1.
fn grain(light: Light, x: Size, y: Size) -> F32 {
  bytes = splitmix.mix(splitmix.mix(u64(y) * 16 + u64(Int(light))) +% u64(x)).le_bytes()
  F32(Int(bytes[0]) + bytes[1] + bytes[2] + bytes[3] - 510) / 147.8
}

// Marks small squares where each kind is plain to see, as a lab would.
pub fn Scene.samples(self) -> List<Sample> {
  require @extent.width >= 2, @extent.height >= 2

  var rng = random.new(1), marked = List<Sample>()
  for kind in Kind.all {
    wanted = marked.size + 60
    for _ in 0..20_000 {
      (x, y) = (rng.below(@extent.width - 1), rng.below(@extent.height - 1))
      corners = [(x, y), (x + 1, y), (x, y + 1), (x + 1, y + 1)]
      if corners.all(((column, row)) => @truth(column, row) == pure(kind)) {
        marked.push(Sample { kind, x, y, width: 2, height: 2 })
        if marked.size == wanted { break }
      }
    }
  }

  marked
}

pub fn pure(kind: Kind) -> Truth {
  Truth {
    old_ink: if kind == :old_ink { 1.0 } else { 0.0 },
    new_ink: if kind == :new_ink { 1.0 } else { 0.0 },
    stain: 0.0,
    glare: 0.0,
  }
}
