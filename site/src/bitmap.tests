// Reads the pixels of a PNG that a canvas has saved.
import gzip

// Red, green, blue and alpha, each from 0 to 255.
pub type Color = [Int; 4]

// Each row is a byte that names its filter, and then four bytes for each pixel.
pub type Bitmap { pub readonly width: Int, pub readonly height: Int, rows: List<u8> }

pub fn Bitmap.new(png: [u8]) -> Bitmap {
  // It has to have 8 bits of each of the four channels, and no interlacing.
  require png[1..4] == "PNG".bytes, png[24..29] == [8, 6, 0, 0, 0]

  var packed = List<u8>(), at = 8
  while at < png.size {
    size = number_at(png, at)
    if png[at + 4..at + 8] == "IDAT".bytes { packed.extend(png[at + 8..at + 8 + size]) }
    at += size + 12
  }

  width = number_at(png, 16)
  var rows = gzip.decompress(packed, format: :zlib)
  unfilter(edit rows, 1 + 4 * width)
  Bitmap { width, height: number_at(png, 20), rows }
}

pub fn Bitmap.color_at(self, x: Int, y: Int) -> Color {
  at = y * (1 + 4 * @width) + 1 + 4 * x
  [Int(@rows[at]), Int(@rows[at + 1]), Int(@rows[at + 2]), Int(@rows[at + 3])]
}

fn number_at(png: [u8], at: Int) -> Int { Int(png.be32(at) else panic("the PNG is cut short")) }

// A PNG stores how far each byte is from a guess that's made from its neighbors.
fn unfilter(edit rows: List<u8>, row_size: Int) {
  for start in 0..rows.size by row_size {
    filter = rows[start]
    for at in start + 1..start + row_size {
      left = if at > start + 4 { Int(rows[at - 4]) } else { 0 }
      above = if start > 0 { Int(rows[at - row_size]) } else { 0 }
      guess = match filter {
        0 => 0
        1 => left
        2 => above
        3 => (left + above) / 2
        4 => paeth(
          left,
          above,
          if start > 0 and at > start + 4 { Int(rows[at - row_size - 4]) } else { 0 },
        )
        else => panic("there's no such filter")
      }

      rows[at] = u8.wrap(Int(rows[at]) + guess)
    }
  }
}

fn paeth(left: Int, above: Int, corner: Int) -> Int {
  aim = left + above - corner
  var nearest = left
  for other in [above, corner] {
    if (other - aim).abs() < (nearest - aim).abs() { nearest = other }
  }

  nearest
}
