test "a color's pixel is premultiplied" {
  expect Color(0x12, 0x34, 0x56).pixel() == 0xff12_3456
  expect Color(255, 128, 0, 128).pixel() == 0x8080_4000
}

test blend {
  0xff12_3456, 255, 0xffab_cdef => 0xff12_3456
  0xff12_3456, 0, 0xffab_cdef   => 0xffab_cdef
  0xff00_0000, 128, 0xffff_ffff => 0xff7f_7f7f
  0x8080_0000, 255, 0xff00_00ff => 0xff80_007f
  0x8080_0000, 128, 0x0000_0000 => 0x4040_0000
}

test "every channel is rounded to the nearest, for every factor" {
  for factor in 0..256 {
    for value in 0..256 {
      channels = [u8(value), u8(255 - value), u8(value ^ 0x55), u8(value ^ 0xaa)]
      expected = channels.map(channel => u8((Int(channel) * factor + 127) / 255))
      expect expected == scaled(channels.load_le32(0), u8(factor)).le_bytes()
    }
  }
}
