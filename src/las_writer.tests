// Makes LAS files for tests, from the standard's tables.

// `flags` is byte 15, which also holds the class before format 6. From then on, byte 16 does.
pub data Record { x: i32, y: i32, z: i32, flags: u8 = 0, byte_16: u8 = 0xff }

// The scale is a quarter of a metre, and the offset is (1000, 2000, 0). A variable-length record
// comes before the points.
pub fn las_file(
  records: [Record],
  minor: u8 = 2,
  format: u8 = 0,
  record_size: u16 = 20,
) -> List<u8> {
  header_size = match minor {
    4 => 375
    3 => 235
    else => 227
  }

  var file = List<u8>.filled(header_size + 54, 0)
  file[..4].copy_from("LASF")
  (file[24], file[25], file[104]) = (1, minor, format)
  file.store_le16(94, u16(header_size))
  file.store_le32(96, u32(file.size))
  file.store_le32(100, 1)
  file.store_le16(105, record_size)
  if minor == 4 {
    file.store_le64(247, u64(records.size))
  } else {
    file.store_le32(107, u32(records.size))
  }

  for i, number in [0.25, 0.25, 0.25, 1000.0, 2000.0, 0.0] {
    file.store_le64(131 + 8 * i, number.bits())
  }

  for record in records {
    for number in [record.x, record.y, record.z] { file.put_le32(u32.wrap(number)) }
    file.extend([0xff, 0xff, 0xff, record.flags, record.byte_16])
    file.grow_by(Int(record_size) - 17, 0xff)
  }

  file
}

// Adds an extended record of each size after the points. In version 1.3, that's the one that holds
// the waveforms.
pub fn with_trailer(take file: List<u8>, sizes: [Size]) -> List<u8> {
  if sizes.is_empty() { return file }
  if file[25] == 3 {
    file.store_le64(227, u64(file.size))
  } else {
    file.store_le64(235, u64(file.size))
    file.store_le32(243, u32(sizes.size))
  }

  for size in sizes {
    start = file.size
    file.grow_by(60 + size, 'a')
    file.store_le64(start + 20, u64(size))
  }

  file
}

// Gives all three axes that scale and that offset.
pub fn with_grid(take file: List<u8>, scale: F64, offset: F64) -> List<u8> {
  for axis in 0..3 {
    file.store_le64(131 + 8 * axis, scale.bits())
    file.store_le64(155 + 8 * axis, offset.bits())
  }

  file
}
