// The evening sky, whose light colors everything else.
import shading {
  Rgb, Vec2, abs, exp, floor, fract, noise, rgb, saturate, sin, smoothstep, srgb, vec2,
}

const sun_radius: F32 = 3.4

// The sky's colors from top to bottom, and those of the glow around the sun and of a cloud's shade.
pub data Palette { zenith: Rgb, middle: Rgb, horizon: Rgb, glow: Rgb, shade: Rgb }

fn Palette.new(zenith: u32, middle: u32, horizon: u32, glow: u32, shade: u32) -> Palette {
  Palette {
    zenith: srgb(zenith),
    middle: srgb(middle),
    horizon: srgb(horizon),
    glow: srgb(glow),
    shade: srgb(shade),
  }
}

const golden_hour = Palette(0x5f8cc4, 0xf0c8ae, 0xffa650, 0xffae62, 0x9c7f96)
const sunset = Palette(0x5670b0, 0xe6aaa6, 0xff8343, 0xff7d3e, 0x86628a)
const afterglow = Palette(0x39488c, 0xb487b4, 0xf9855a, 0xe8594a, 0x57437a)
const nightfall = Palette(0x101a44, 0x4c528f, 0xb8666a, 0x70303a, 0x27284f)

fn Palette.mix(self, other: Palette, share: F32) -> Palette {
  Palette {
    zenith: @zenith.mix(other.zenith, share),
    middle: @middle.mix(other.middle, share),
    horizon: @horizon.mix(other.horizon, share),
    glow: @glow.mix(other.glow, share),
    shade: @shade.mix(other.shade, share),
  }
}

// `dusk` runs from 0 when the evening begins to 1 at nightfall. `time` is in seconds.
pub data Sky { time: F32, dusk: F32, sun: Vec2, colors: Palette }

pub fn Sky.new(time: F32, dusk: F32) -> Sky {
  colors = golden_hour
    .mix(sunset, saturate(dusk / 0.45))
    .mix(afterglow, saturate((dusk - 0.45) / 0.3))
    .mix(nightfall, smoothstep(0.75, 1, dusk))
  Sky { time, dusk, sun: vec2(-42 + dusk * 12, -13 + dusk * 25), colors }
}

pub fn Sky.color_at(self, at: Vec2) -> Rgb {
  clear = @air(at) + @sun_disc(at) + @night_lights(at)
  @behind_clouds(clear, at)
}

// The sky with nothing in it.
fn Sky.air(self, at: Vec2) -> Rgb {
  height = max(-at.y, 0)
  upper = @colors.middle.mix(@colors.zenith, 1 - exp(-(height / 56).pow(2.6)))
    * (1 - smoothstep(50, 260, height) * 0.6)
  from_sun = ((at - @sun) * vec2(0.55, 1)).length()
  warmth = exp(-height / 15) * (0.6 + 0.4 * exp(-abs(at.x - @sun.x) / 70))
  upper.mix(@colors.horizon, saturate(warmth * 1.25)) + @colors.glow * (0.55 * exp(-from_sun / 9))
}

fn Sky.sun_disc(self, at: Vec2) -> Rgb {
  outside = (at - @sun).length() - sun_radius
  (@colors.glow * 1.6 + 0.22)
    * (smoothstep(0.15, -0.15, outside) + 0.16 * exp(-max(outside, 0) / 2))
}

// The stars and a young moon, which come out as the light goes.
fn Sky.night_lights(self, at: Vec2) -> Rgb {
  from_moon = at - vec2(52, -56)
  crescent = smoothstep(2.3, 2.15, from_moon.length())
    * smoothstep(2.1, 2.4, (from_moon - vec2(0.7, -0.4)).length())

  // There's a star somewhere in each square of a grid, but most are too faint to see.
  square = (at / 3).map(floor)
  luck = noise(square)
  star = (square + 0.15 + vec2(fract(luck * 37), fract(luck * 91)) * 0.7) * 3
  twinkle = 0.75 + 0.25 * sin(@time * 2 + luck * 900)
  starlight =
    smoothstep(0.17, 0, (at - star).length()) * luck.powi(9) * twinkle * smoothstep(-15, -50, at.y)

  rgb(1, 0.95, 0.85)
    * (crescent * smoothstep(0, 0.9, @dusk) + starlight * smoothstep(0.7, 1, @dusk))
}

// Long, thin clouds, whose undersides catch the sun.
fn Sky.behind_clouds(self, clear: Rgb, at: Vec2) -> Rgb {
  // The clouds lie on a level sheet, so they crowd together toward the horizon.
  on_sheet = vec2(at.x * 0.9, 420) / (max(-at.y, 0) + 22) + vec2(@time * 0.008 + 3, at.x * 0.004)
  thickness = wisps(on_sheet)
  underside = saturate(0.5 + (thickness - wisps(on_sheet + vec2(-0.03, 0.14))) * 5)
  lit = @colors.horizon.mix(@colors.middle, 0.3)
    + @colors.glow * (0.7 * exp(-(at - @sun).length() / 35))
  cover = smoothstep(0.52, 0.78, thickness) * smoothstep(0, -6, at.y)
  clear.mix(@colors.shade.mix(lit, underside), cover * 0.7)
}

fn wisps(at: Vec2) -> F32 {
  broad = noise(at)
  broad * 0.56
    + noise(at * 2.7 + broad) * 0.26
    + noise(at * vec2(6.1, 8.3)) * 0.12
    + noise(at * 19) * 0.06
}
