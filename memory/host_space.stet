// Giving space back to the host, when an image or the core gets shorter.
//
// That copies the bytes that remain, so it can't be done at every cut. Both functions here do it
// about once for each halving. They tell when in different ways, because only the core can regrow.

part of segments

// Drops the bytes past `length`. An image never grows, so it falls below each power of two only
// once, and can give its space back there without keeping a peak.
fn cut_image(edit image: List<u8>, length: Size) {
  was = image.size
  image.truncate(length)

  is_worth_a_copy = image.size.bit_width() < was.bit_width()
  if is_worth_a_copy { image.shrink_to_fit() }
}

// Drops the bytes past `size`, or adds zeros. The core can go back and forth across any fixed size,
// so it waits until it's down to half of its peak.
fn set_core_size(edit core: List<u8>, edit peak_size: Size, size: Size) {
  if size < core.size { core.truncate(size) } else { core.grow_to(size, 0) }
  peak_size = max(peak_size, size)

  is_worth_a_copy = size <= peak_size / 2
  if is_worth_a_copy {
    core.shrink_to_fit()
    peak_size = size
  }
}
