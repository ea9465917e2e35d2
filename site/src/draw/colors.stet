// The town's palette.
import shading { Rgb, srgb }

pub const stone = srgb(0xd9c09a)
pub const whitewash = srgb(0xf8f0e0)
pub const terracotta = srgb(0xc0583a)
pub const timber = srgb(0x6b4429)
pub const iron = srgb(0x33303a)
pub const leaves = srgb(0x4f8a36)
pub const blossom = srgb(0xe0357f)

const plasters = [
  srgb(0xee6f52),
  srgb(0xf7c548),
  srgb(0xf3a6ad),
  srgb(0x6fb7cc),
  srgb(0xf29a45),
  srgb(0xf6e7c6),
  srgb(0xd2505a),
  srgb(0x93c9a2),
  srgb(0xf8dc7c),
  srgb(0xf5b48c),
  srgb(0xa79bd4),
]

const woodwork = [srgb(0x24684c), srgb(0x2a5f9c), srgb(0x1f7a78), srgb(0x74402a)]

pub fn plaster_of(family: Int) -> Rgb { plasters[family.floor_mod(plasters.size)] }
pub fn woodwork_of(family: Int) -> Rgb { woodwork[family.floor_mod(woodwork.size)] }
