// Weaves a printed plan on a four-shaft loom, and compares that cloth with the saved picture.
import ./printout { Printout, threads_of }

// Each dye has its own mix of dark and bright channels, so it can be told apart even when shaded.
table dye(yarn: Str) -> [u8; 3] {
  "K"  => [1, 2, 3]
  "R"  => [250, 4, 5]
  "DB" => [6, 7, 251]
  "Y"  => [252, 253, 8]
  else => [9, 254, 10]
}

// The shafts that each treadle lifts. The warp is threaded, and the treadles trodden, in turn.
const tie_up = [[0, 1], [3, 0], [2, 3], [1, 2]]

pub fn dye_arguments(printed: Printout) -> Text {
  Set.of(printed.sett.map(stripe => stripe.yarn))
    .map(yarn => {
      [red, green, blue] = dye(yarn)
      "--color '{yarn}=rgb({red},{green},{blue})'"
    })
    .join(" ")
}

pub fn check_picture(picture: [u8], printed: Printout, zoom: Size) {
  warp = threads_of(printed.warp()).map(yarn => dye(yarn))
  weft = if printed.picks is none { warp } else { threads_of(printed.weft).map(yarn => dye(yarn)) }
  (width, height) = (warp.size * zoom, weft.size * zoom)
  pixels = picture.strip_prefix("P6\n{width} {height}\n255\n") else panic("the header is wrong")
  expect pixels.size == 3 * width * height

  for pick, weft_dye in weft {
    var woven = List<u8>()
    for end, warp_dye in warp {
      on_top = if tie_up[pick % 4].has(end % 4) { warp_dye } else { weft_dye }
      for _ in 0..zoom { woven.extend(on_top) }
    }

    for y in pick * zoom..(pick + 1) * zoom {
      line = pixels[3 * width * y..3 * width * (y + 1)]
      if zoom == 1 { expect line == woven } else { expect brights(line) == brights(woven) }
    }
  }
}

fn brights(channels: [u8]) -> List<Bool> { channels.map(channel => channel >= 128) }
