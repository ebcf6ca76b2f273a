// Each giraffe's color, which is far from a leaf's green, amber or plum.
import ../rules/kin { Kin }

pub table color_of(kin: Kin) -> (u8, u8, u8) {
  :mosi  => (0x22, 0x3c, 0xe0)
  :zuri  => (0xf2, 0x24, 0x18)
  :amani => (0x10, 0xd4, 0xf0)
  :jabu  => (0x1c, 0x1a, 0x22)
  :nia   => (0xb0, 0x70, 0xff)
  :pip   => (0xff, 0xf6, 0x3c)
}
