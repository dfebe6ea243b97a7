import ./block { block_pixels }

test "each sample gets to its row and back, and no other is touched" {
  bands = each(1..=18)
  slots = List<Size>.filled_by(bands, band => (band + 1) % bands)
  for count in [0, 1, 7, 8, 9, 16, 17, block_pixels - 1, block_pixels] {
    samples = List.filled_by(count * bands, at => i32(at))
    var rows = List<Row>.filled(bands, [i32(-1); block_pixels])
    gather(samples, count, slots, edit rows)
    for band, slot in slots {
      expect rows[slot][..] == List.filled_by(
        block_pixels,
        pixel => i32(if pixel < count { pixel * bands + band } else { -1 }),
      )
    }

    var written = List.filled(samples.size + lanes, i32(-2))
    scatter(edit written, count, slots, rows)
    expect written == samples + List.filled(lanes, i32(-2))
  }
}
