fn black() -> Color { colors.rgb(0, 0, 0) }
fn white() -> Color { colors.rgb(255, 255, 255) }

fn picture(cloth: Cloth, zoom: Zoom) -> List<u8> {
  var bytes = List<u8>()
  cloth.draw(zoom, piece => bytes.extend(piece))
  bytes
}

// Shows each pixel as # if it's dark, or as a dot.
fn sketch(cloth: Cloth, zoom: Zoom) -> List<Text> {
  (width, height) = (cloth.warp.size * zoom, cloth.weft.size * zoom)
  bytes = picture(cloth, zoom)
  pixels = bytes.strip_prefix("P6\n{width} {height}\n255\n") else panic("the header is wrong")
  pixels.chunks(3 * width).map(line => {
    var text = ""
    for pixel in line.chunks(3) {
      text.add(if pixel[0] < 128 { "#" } else { "." })
    }

    text
  })
}

test "a black warp and a white weft show the diagonal" {
  cloth = Cloth { warp: List.filled(8, black()), weft: List.filled(5, white()) }
  expect sketch(cloth, 1) == ["##..##..", "#..##..#", "..##..##", ".##..##.", "##..##.."]
}

test "zooming makes each crossing a square" {
  cloth = Cloth { warp: List.filled(4, black()), weft: List.filled(2, white()) }
  expect sketch(cloth, 2) == ["####....", "####....", "##....##", "##....##"]
}

test "at one pixel a thread, the colors are exactly the yarns'" {
  cloth = Cloth { warp: List.filled(3, colors.rgb(1, 2, 3)), weft: [colors.rgb(250, 128, 0)] }
  expect picture(cloth, 1) == concat(["P6\n3 1\n255\n", [1, 2, 3, 1, 2, 3, 250, 128, 0]])
}

test "the weave shows even in solid black" {
  bytes = picture(Cloth { warp: List.filled(4, black()), weft: List.filled(4, black()) }, 4)
  expect bytes.last_items(3 * 16 * 16).any(channel => channel > 0)
}

test "no color is changed at one pixel a thread, or shaded by more than a third of the range" {
  channel = u8(each(0..256))
  expect lighting(1).all(brightness => lit(channel, brightness) == channel)
  for brightness in lighting(each(2, 4, 32)) {
    expect (Int(lit(channel, brightness)) - channel).abs() <= 255 / 3
  }
}

fn plain_cloth(ends: Size, picks: Size) -> Cloth {
  Cloth { warp: List.filled(ends, black()), weft: List.filled(picks, white()) }
}

test "a picture may have 200,000,000 pixels, and no more" {
  plain_cloth(10_000, 20_000).check_size(1)
  expect plain_cloth(10_000, 20_000).check_size(2) fails TooLarge { largest_zoom: 1 }
  expect plain_cloth(10_000, 20_001).check_size(1) fails TooLarge { largest_zoom: none }

  plain_cloth(2500, 5000).check_size(4)
  expect plain_cloth(2500, 5000).check_size(32) fails TooLarge { largest_zoom: 4 }
  expect plain_cloth(2501, 5000).check_size(each(4, 32)) fails TooLarge { largest_zoom: 3 }
}
