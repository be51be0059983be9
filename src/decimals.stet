// Prints floats as the shortest decimals that read back the same, eight at a time.
//
// A float is scaled by a power of ten, to 15 or 16 whole digits and a fraction. If the nearest
// whole number is within half the gap between floats, it has all the digits that are needed.
// Otherwise one more is. The scaling errs by less than 2^-40, so a float that's too close to call
// goes to the library's printer, as do the forms that are rare.

import hint

const lanes = 8
const batch_size = 256
const too_close = 1.0e-9

// No number takes more than this with its space, and none is written further past its start.
const most_bytes = 26
const window_bytes = 48

const ascii_zeros: u64 = 0x3030_3030_3030_3030
const fraction_bits: u64 = (1 << 52) - 1

// The plain version, which is followed by a space.
fn plain_decimal(number: F64) -> Text {
  // A negative zero would otherwise print without its sign.
  if number.bits() == 1 << 63 { "-0 " } else { "{number} " }
}

// The gap between floats with some exponent, times the power of ten that puts it in 0.1..1. It's
// the sum of two floats, for twice the precision.
data Gap { high: F64, low: F64 }

fn Gap.times(self, factor: F64) -> Gap {
  high = @high * factor
  Gap.of_sum(high, @high.mul_add(factor, -high) + @low * factor)
}

fn Gap.over(self, divisor: F64) -> Gap {
  high = @high / divisor
  Gap.of_sum(high, (high.mul_add(-divisor, @high) + @low) / divisor)
}

fn Gap.of_sum(large: F64, small: F64) -> Gap {
  high = large + small
  Gap { high, low: small - (high - large) }
}

// By the exponent's bits. The gap is 1 at 1075.
const gaps: [Gap; 2048] = list_gaps()

fn list_gaps() -> [Gap; 2048] {
  var all = [Gap { high: 1.0, low: 0.0 }.over(10.0); 2048]
  for exponent in 1076..2048 {
    gap = all[exponent - 1].times(2.0)
    all[exponent] = if gap.high >= 1.0 { gap.over(10.0) } else { gap }
  }

  for exponent in reverse 0..1075 {
    gap = all[exponent + 1].times(0.5)
    all[exponent] = if gap.high < 0.1 { gap.times(10.0) } else { gap }
  }

  all
}

// What follows the digits, with its size in the top byte. A number of the form 0.ddd times 10^p has
// the ending at `p + point_bias`.
const point_bias = 512
const endings: [u64; 1024] = list_endings()

fn list_endings() -> [u64; 1024] {
  var all = [u64(0); 1024]
  for at in 0..1024 {
    power = at - point_bias - 1
    text = if power < -6 { "e{power} " } else if power > 20 { "e+{power} " } else { " " }
    all[at] = text.bytes.load_le64_padded() | u64(text.size) << 56
  }

  all
}

// The pieces of some numbers' texts. Each is a word of bytes, or an offset from the text's start.
type Batch {
  bits: [u64; batch_size] = [0; batch_size],
  gap_high: [F64; batch_size] = [0.0; batch_size],
  gap_low: [F64; batch_size] = [0.0; batch_size],
  lead: [u64; batch_size] = [0; batch_size],     // the sign, and any "0.00"
  pointed: [u64; batch_size] = [0; batch_size],  // the first digits, with any point among them
  first: [u64; batch_size] = [0; batch_size],    // digits 1 to 8
  second: [u64; batch_size] = [0; batch_size],   // digits 9 to 16

  // From the low byte: the offsets of `pointed`, `first` and the ending, digit 17, and the ending's
  // index. It's 0 for a number that's left to the plain version.
  shape: [u64; batch_size] = [0; batch_size],
}

// Collects lines of text. Its memory is used again after `clear`.
pub type Printer { bytes: List<u8> = [], size: Size = 0, batch: Batch = Batch {} }

pub fn Printer.new() -> Printer { Printer {} }

pub fn Printer.text(self) -> [u8] { @bytes[..@size] }

pub fn Printer.clear(edit self) { @size = 0 }

pub fn Printer.add_line(edit self, numbers: [F64]) {
  require not numbers.is_empty()

  @bytes.grow_to(@size + numbers.size * most_bytes + window_bytes, 0)
  @size += print_numbers(numbers, edit @batch, edit @bytes[@size..])
  @bytes[@size - 1] = '\n'
}

// Returns how many bytes were printed.
simd fn print_numbers(numbers: [F64], edit batch: Batch, edit out: [u8]) -> Size {
  var size: Size = 0
  for start in 0..numbers.size by batch_size {
    some_numbers = numbers[start..min(start + batch_size, numbers.size)]
    for at, number in some_numbers { batch.bits[at] = number.bits() }
    for at in 0..some_numbers.size {
      gap = gaps[batch.bits[at] >> 52 & 2047]
      batch.gap_high[at] = gap.high
      batch.gap_low[at] = gap.low
    }

    for at in 0..some_numbers.size by lanes { batch.find_digits(at) }
    for at in 0..some_numbers.size by lanes { batch.arrange(at) }
    for at in 0..some_numbers.size { size += batch.write(at, edit out[size..size + window_bytes]) }
  }

  size
}

// Leaves the digits as plain numbers in `first`, `second` and `pointed`, and the ending's index in
// `shape`, or 0 if it's too close to call.
inline fn Batch.find_digits(edit self, start: Size) {
  require start + lanes <= batch_size

  var first = [u64(0); lanes], second = [u64(0); lanes], last = [u64(0); lanes]
  var point = [u64(0); lanes]
  for lane in 0..lanes {
    bits = @bits[start + lane]
    gap = @gap_high[start + lane]
    exponent = bits >> 52 & 2047
    gap_count = F64.from_bits(bits & fraction_bits | 1075 << 52)
    scaled = gap_count * gap
    error = gap_count.mul_add(@gap_low[start + lane], gap_count.mul_add(gap, -scaled))
    rough = scaled.floor()
    rest = scaled - rough + error

    // The highest whole number that may read back right, and how far the float is above it.
    carry = (rest + gap * 0.5).floor()
    whole = rough + carry
    above = rest - carry
    tenths = above.mul_add(10.0, 0.5)
    digit = if above < gap * 0.5 { 0.0 } else { tenths.floor() }
    distance = (above - above.round_half_even()).abs()
    is_clear = ((distance - gap * 0.5).abs() > too_close)
      & ((tenths - tenths.round_half_even()).abs() > too_close)

    is_short = whole < 1.0e15
    unit = if is_short { 1.0e7 } else { 1.0e8 }
    high = (whole / unit).floor()
    low = high.mul_add(-unit, whole)
    first[lane] = to_word(high)
    second[lane] = to_word(if is_short { low.mul_add(10.0, digit) } else { low })
    last[lane] = to_word(if is_short { 0.0 } else { digit })

    // 78,913 / 2^18 is near enough to log10(2). Below a power of two, the gap is narrower.
    index = (exponent * 78_913 + (((point_bias + 17) << 18) - 1075 * 78_913)) >> 18
    is_sure = is_clear & (bits & fraction_bits != 0) & (exponent -% 1 < 2046)
    point[lane] = if is_sure {
      if is_short { index -% 1 } else { index }
    } else {
      0
    }
  }

  for lane in 0..lanes { @first[start + lane] = first[lane] }
  for lane in 0..lanes { @second[start + lane] = second[lane] }
  for lane in 0..lanes { @pointed[start + lane] = last[lane] }
  for lane in 0..lanes { @shape[start + lane] = point[lane] }
}

// Converts a whole number below 2^32, in a way that every processor has vector instructions for.
inline fn to_word(whole: F64) -> u64 { (whole + 4_503_599_627_370_496.0).bits() & 0xffff_ffff }

// Returns the 8 digits of a number below 10^8 in a byte each, with the last in the lowest. Each
// step divides all the fields of the word at once, and none of them overflows.
inline fn spread_digits(number: u64) -> u64 {
  halves = number +% (((number & 0xffff_ffff) * 109_951_163) >> 40) * ((1 << 32) - 10_000)
  pairs = halves +% ((halves *% 10_486) >> 20 & 0x7f_0000_007f) *% ((1 << 16) - 100)
  pairs +% ((pairs *% 103) >> 10 & 0x000f_000f_000f_000f) *% ((1 << 8) - 10)
}

// Turns the digits into text, and works out where each piece goes.
inline fn Batch.arrange(edit self, start: Size) {
  require start + lanes <= batch_size

  var lead = [u64(0); lanes], pointed = [u64(0); lanes], shape = [u64(0); lanes]
  var first = [u64(0); lanes], second = [u64(0); lanes], zeros = [u64(0); lanes]
  for lane in 0..lanes {
    first[lane] = spread_digits(@first[start + lane]).swap_bytes()
  }

  for lane in 0..lanes {
    second[lane] = spread_digits(@second[start + lane]).swap_bytes()
  }

  for lane in 0..lanes {
    zeros[lane] = u64((if second[lane] != 0 { second[lane] } else { first[lane] }).leading_zeros())
  }

  for lane in 0..lanes {
    last = @pointed[start + lane]
    index = @shape[start + lane]
    sign = @bits[start + lane] >> 63
    padded: u64 = if second[lane] != 0 { 16 } else { 8 }
    digits = if last != 0 { 17 } else { padded -% (zeros[lane] >> 3) }

    // The forms are 0.00123, 12.3 and 1.23e-7.
    is_small = point_bias -% index < 6
    is_large = index -% (point_bias + 1) < 21
    before_point = if is_large { index -% point_bias } else { 1 }
    pointed_at = if is_small { sign +% (point_bias + 2) -% index } else { sign }
    first_at = if is_small { pointed_at } else { pointed_at +% 1 }
    has_fraction = is_small | (digits > before_point)
    ending_at = if has_fraction { first_at +% digits } else { pointed_at +% before_point }

    text = first[lane] | ascii_zeros
    shift = (before_point & 7) << 3
    with_point = text & ~(u64.max_value() <<% shift) | ((text >> shift <<% 8 | u64('.')) <<% shift)
    pointed[lane] = if is_small { text } else { with_point }
    lead[lane] = if sign != 0 { 0x3030_3030_302e_302d } else { 0x3030_3030_3030_2e30 }
    packed =
      pointed_at | first_at <<% 8 | ending_at <<% 16 | (last | u64('0')) <<% 24 | index <<% 32
    shape[lane] = if (index != 0) & (before_point < 8) { packed } else { 0 }
  }

  for lane in 0..lanes { @lead[start + lane] = lead[lane] }
  for lane in 0..lanes { @pointed[start + lane] = pointed[lane] }
  for lane in 0..lanes { @first[start + lane] = first[lane] | ascii_zeros }
  for lane in 0..lanes { @second[start + lane] = second[lane] | ascii_zeros }
  for lane in 0..lanes { @shape[start + lane] = shape[lane] }
}

// Each piece is stored whole, and the next covers the part that isn't wanted. Returns the size.
inline fn Batch.write(self, at: Size, edit window: [u8]) -> Size {
  require at < batch_size, window.size == window_bytes

  shape = @shape[at]
  if shape == 0 { return write_plainly(F64.from_bits(@bits[at]), edit window) }
  first_at = Int(shape >> 8 & 15)
  ending_at = Int(shape >> 16 & 31)
  ending = endings[shape >> 32 & 1023]
  window.store_le64(0, @lead[at])
  window.store_le64(first_at, @first[at])
  window.store_le64(first_at + 8, @second[at])
  window[first_at + 16] = u8.wrap(shape >> 24)
  window.store_le64(Int(shape & 15), @pointed[at])
  window.store_le64(ending_at, ending)
  ending_at + Int(ending >> 56)
}

fn write_plainly(number: F64, edit window: [u8]) -> Size {
  hint.no_inline()
  if number.bits() == 0 {
    window[..2].copy_from("0 ")
    return 2
  }

  text = plain_decimal(number)
  window[..text.size].copy_from(text)
  text.size
}
