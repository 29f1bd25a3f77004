fn ten_pins(dots: [Vec2]) -> List<Pin> {
  List.filled_by(dots.size, k => match k {
    0 => Pin("Seed", :seed, dots[k])
    9 => Pin("100", :fatal, dots[k])
    else => Pin("{k * 13}", :choice, dots[k])
  })
}

test "a pin that has room stays at its tile, and so does one that's out of the window" {
  pins = ten_pins([vec2(600, 300), vec2(700, 300), vec2(-200, 300), vec2(-200, 301)])
  expect spread(pins, Camera {}) == pins
}

type Scatter = Int where 0 <= it <= 6

// The dots are anywhere in the window, from all on one spot to a few hundred pixels apart.
test "ten labels are clear of each other, the dots and the panel, however close their tiles are" (
  is_phone: Bool,
  center: (u8, u8),
  scatter: Scatter,
  offsets: [(i8, i8); 10],
) {
  camera = Camera { window: if is_phone { vec2(390, 750) } else { vec2(1100, 700) } }
  middle = vec2(F32(center.0), F32(center.1)) / 255 * camera.window
  dots = offsets.map(((x, y)) => {
    (middle + vec2(F32(x), F32(y)) * F32(scatter * scatter) / 24).max(vec2(1, 1))
      .min(camera.window - 1)
  })

  pins = spread(ten_pins(dots), camera)
  for k, pin in pins {
    expect pin.dot == dots[k] and camera.clear_part().holds(Extent.around(pin.box.middle(), 11))
    for other in pins[..k] { expect not pin.box.overlaps(other.box) }
    for dot in dots { expect not pin.box.overlaps(Extent.around(dot)) }
  }
}

test "however many labels there are, none is under the panel or hides the hole" (
  offsets: List<(i8, i8)>,
  hole: (i8, i8),
) {
  camera = Camera { window: each(vec2(320, 568), vec2(568, 320)) }
  clear = camera.clear_part()
  pixels =
    ([hole] + offsets).map(((x, y)) => clear.middle() + vec2(F32(x), F32(y)) / 260 * clear.size())
  pins = pixels.flat_map(dot => [Pin("Seed", :seed, dot), Pin("100", :fatal, dot)])
  for pin in spread(pins, camera, hole: pixels[0]) {
    expect clear.widened(0.01).holds(pin.box) and not pin.box.overlaps(Extent.around(pixels[0], 8))
  }
}

test "no line runs under another label, when ten tiles are a few pixels apart" (
  offsets: [(i8, i8); 10],
) {
  shrink: F32 = each(2, 8, 40)
  dots = offsets.map(((x, y)) => vec2(195, 300) + vec2(F32(x), F32(y)) / shrink)
  pins = spread(ten_pins(dots), Camera { window: vec2(390, 750) })
  for pin in pins {
    for step in 0..=50 {
      pixel = pin.dot.mix(pin.box.middle(), F32(step) / 50)
      expect pins.all(other => other == pin or not other.box.overlaps(Extent.around(pixel)))
    }
  }
}
