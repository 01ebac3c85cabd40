// Draws a 2/2 twill as a binary PPM. The warp runs down the picture, and the weft runs across it.
import colors { Color }
import ./winding { Winding }

// Pixels for each thread.
pub type Zoom = Int where 1 <= it <= 32

// That's a file of 600 MB. Without a limit, one slip in a number could fill the disk.
const max_pixels = 200_000_000

// `largest_zoom` is none if the cloth is too large even at one pixel a thread.
pub data TooLarge { largest_zoom: Zoom? }

TooLarge is Shown {
  fn text(self) -> LogLine {
    if @largest_zoom is some(zoom) {
      "the picture would have over {max_pixels} pixels, and --zoom {zoom} is the largest that would do"
    } else {
      "the cloth is too large to draw at any zoom, since it has over {max_pixels} crossings"
    }
  }
}

// A color for each warp thread from the left, and for each weft thread from the top.
pub data Cloth { warp: List<Color>, weft: List<Color> }

// There's a color for each thread of the winding, in its order, and it's that of the thread's
// stripe.
pub spec fn is_wound(threads: [Color], winding: Winding, stripe_colors: [Color]) -> Bool {
  threads.size == winding.threads() and every at, run in winding.runs {
    first = winding.runs[..at].sum(before => before.threads)
    every thread in first..first + run.threads {
      threads.get(thread) is some(color) and stripe_colors.get(run.stripe) == color
    }
  }
}

pub fn thread_colors(winding: Winding, stripe_colors: [Color]) -> List<Color> {
  claim is_wound(result, winding, stripe_colors)

  var threads = List<Color>()
  for run in winding.runs { threads.grow_by(run.threads, stripe_colors[run.stripe]) }
  threads
}

// At a column and a row, 0 and 1 are the two crossings for which the warp thread is on top, and 2
// and 3 are those for the weft.
fn phase(column: Size, row: Size) -> Int { (column + row) % 4 }

fn is_warp_on_top(column: Size, row: Size) -> Bool { phase(column, row) < 2 }

// Each thread goes over two and under two, and each row is the one above it, moved left by one.
pub proof fn is_a_twill(column: Size, row: Size) {
  require column <= 1 << 48, row <= 1 << 48
  claim is_warp_on_top(column + 2, row) != is_warp_on_top(column, row)
  claim is_warp_on_top(column, row + 2) != is_warp_on_top(column, row)
  claim is_warp_on_top(column, row + 1) == is_warp_on_top(column + 1, row)
}

pub spec fn is_small_enough(ends: Int, picks: Int, zoom: Int) -> Bool {
  (ends * zoom) * (picks * zoom) <= 200_000_000
}

// Fails if the picture would have too many pixels.
pub fn Cloth.check_size(self, zoom: Zoom) {
  claim succeeds == is_small_enough(@warp.size, @weft.size, zoom)

  // The zoom that's named is the largest that would do, and none is named only if none would.
  claim if fails TooLarge(reason) {
    every other: Zoom {
      is_small_enough(@warp.size, @weft.size, other) == (other <= (reason.largest_zoom else 0))
    }
  }

  crossings = @warp.size * @weft.size
  if crossings * zoom * zoom > max_pixels {
    fail TooLarge { largest_zoom: Zoom.of((max_pixels / crossings).isqrt()) }
  }
}

// Passes the picture to `add` a line at a time, so a long scarf takes little memory.
pub fn Cloth.draw<E>(self, zoom: Zoom, add: fn([u8]) fails E) {
  // The lines are drawn from the top, `zoom` of them for each weft thread, and none is left out.
  claim before Cloth.draw_line(_, row, y, _, _, _) {
    y < zoom and row * zoom + y == Cloth.draw_line.calls.size
  }

  claim if succeeds { Cloth.draw_line.calls.size == @weft.size * zoom }

  add("P6\n{@warp.size * zoom} {@weft.size * zoom}\n255\n")

  light = lighting(zoom)
  var line = List<u8>()
  for row in 0..@weft.size {
    for y in 0..zoom {
      @draw_line(row, y, zoom, light, edit line)
      add(line)
    }
  }
}

// The color that shows where two threads cross.
spec fn Cloth.color_at(self, column: Size, row: Size) -> Color {
  if is_warp_on_top(column, row) { @warp[column] } else { @weft[row] }
}

spec fn is_shade_of(line: [u8], pixel: Int, color: Color, brightness: F64) -> Bool {
  line[3 * pixel] == lit(color.red(), brightness)
    and line[3 * pixel + 1] == lit(color.green(), brightness)
    and line[3 * pixel + 2] == lit(color.blue(), brightness)
}

// Replaces `line` with the pixels that are `y` down from the top of one weft thread.
fn Cloth.draw_line(self, row: Size, y: Size, zoom: Zoom, light: [F64], edit line: List<u8>) {
  require row < @weft.size, y < zoom, light.size == 4 * zoom * zoom
  claim line.size == 3 * zoom * @warp.size
  claim every column in 0..@warp.size {
    every x in 0..zoom {
      brightness = light[(phase(column, row) * zoom + y) * zoom + x]
      is_shade_of(line, column * zoom + x, @color_at(column, row), brightness)
    }
  }

  line.clear()
  weft_color = @weft[row]
  for column, warp_color in @warp {
    color = if is_warp_on_top(column, row) { warp_color } else { weft_color }
    start = (phase(column, row) * zoom + y) * zoom
    for brightness in light[start..start + zoom] {
      line.extend([
        lit(color.red(), brightness),
        lit(color.green(), brightness),
        lit(color.blue(), brightness),
      ])
    }
  }
}

// Returns the brightness of each pixel of a crossing, by its phase, then its y, then its x. Without
// this shading the twill's diagonal would vanish wherever a color crosses itself.
fn lighting(zoom: Zoom) -> List<F64> {
  if zoom == 1 { return List.filled(4, 0.0) }

  var light = List<F64>()
  for crossing in 0..4 {
    for y in 0..zoom {
      for x in 0..zoom {
        (along, across) = if crossing < 2 { (y, x) } else { (x, y) }
        light.push(
          float_light(centered(crossing % 2 * zoom + along, 2 * zoom), centered(across, zoom))
        )
      }
    }
  }

  light
}

// Returns where a pixel's middle is in a stretch of pixels, from -1 to 1.
fn centered(pixel: Int, size: Int) -> F64 { F64(2 * pixel + 1 - size) / F64(size) }

// A float is the length of thread that shows between two dives. It's brightest at its crown, and
// falls into shadow at its sides and its ends. 0 is the yarn's own color.
fn float_light(along: F64, across: F64) -> F64 {
  0.16 - 0.36 * along * along - 0.2 * across * across
}

// A little of the light is sheen, which doesn't depend on the dye, so black yarn has texture too.
fn lit(channel: u8, brightness: F64) -> u8 {
  u8((F64(channel) + brightness * (0.6 * F64(channel) + 50.0)).round().to_int_clamped(0, 255))
}
