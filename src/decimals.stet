// Prints floats as the shortest decimals that read back the same, many at a time.
//
// A float is scaled by a power of ten, to 15 or 16 whole digits and a fraction. If the nearest
// whole number is within half the gap between floats, it has all the digits that are needed.
// Otherwise one more is. The scaling errs by less than 2^-40, so a float that's too close to call
// goes to the library's printer, as do the forms that are rare.
//
// A vector works out both sides of each choice, and the side that isn't taken may wrap.

const lanes = 8
const batch_size = 256
const too_close = 1.0e-9

// No number takes more than this with its space.
const most_bytes = 26

// A number is written in a window that has room for a piece at any offset that a byte can hold.
const window_bytes = 256 + 24

const ascii_zeros: u64 = 0x3030_3030_3030_3030
const minus_zero_point: u64 = "-0.00000".bytes.load_le64(0)
const fraction_bits: u64 = (1 << 52) - 1

// The plain version, by the library's printer.
pub fn plain_decimal(number: F64) -> Text {
  // A negative zero would otherwise print without its sign.
  if number.bits() == 1 << 63 { "-0" } else { "{number}" }
}

// The gap between floats with some exponent, times the power of ten that puts it in 0.1..1. It's
// the sum of two floats, for twice the precision.
data Gap { high: F64, low: F64 }

fn Gap.times(self, factor: F64) -> Gap {
  high = @high * factor
  Gap.of_sum(high, @high.mul_add(factor, -high) + @low * factor)
}

fn Gap.over(self, divisor: F64) -> Gap {
  high = @high / divisor
  Gap.of_sum(high, (high.mul_add(-divisor, @high) + @low) / divisor)
}

fn Gap.of_sum(large: F64, small: F64) -> Gap {
  high = large + small
  Gap { high, low: small - (high - large) }
}

// By the exponent's bits. The gap is 1 at 1075.
const gaps: [Gap; 2048] = list_gaps()

fn list_gaps() -> [Gap; 2048] {
  var all = [Gap { high: 1.0, low: 0.0 }.over(10.0); 2048]
  for exponent in 1076..2048 {
    gap = all[exponent - 1].times(2.0)
    all[exponent] = if gap.high >= 1.0 { gap.over(10.0) } else { gap }
  }

  for exponent in reverse 0..1075 {
    gap = all[exponent + 1].times(0.5)
    all[exponent] = if gap.high < 0.1 { gap.times(10.0) } else { gap }
  }

  all
}

// What follows the digits, with its size in the top byte. A number of the form 0.ddd times 10^p has
// the ending at `p + point_bias`.
const point_bias = 512
const endings: [u64; 1024] = list_endings()

fn list_endings() -> [u64; 1024] {
  var all = [u64(0); 1024]
  for at in 0..1024 {
    power = at - point_bias - 1
    text = if power < -6 { "e{power} " } else if power > 20 { "e+{power} " } else { " " }
    all[at] = text.bytes.load_le64_padded() | u64(text.size) << 56
  }

  all
}

// Some numbers on their way to text. Each step is a loop over all of them, in the narrowest type
// that will do, since a vector then holds the most.
type Batch {
  bits: [u64; batch_size] = [0; batch_size],
  tops: [Top; batch_size] = [0; batch_size],
  gaps: [Gap; batch_size] = [Gap { high: 0.0, low: 0.0 }; batch_size],
  wholes: [F64; batch_size] = [0.0; batch_size],
  extras: [F64; batch_size] = [0.0; batch_size],  // the digit after those, or -1 if it's not sure

  // Digits 1 to 16 of each number, four to a u16, then two, and at last as characters.
  fours: [u8; 8 * batch_size] = [0; 8 * batch_size],
  twos: [u8; 16 * batch_size] = [0; 16 * batch_size],
  text: [u8; 16 * batch_size] = [0; 16 * batch_size],

  facts: [u16; batch_size] = [0; batch_size],  // digit 17, and the two flags below
  zeros: [u16; batch_size] = [0; batch_size],  // how many of the 16 digits are trailing zeros

  // The index of the ending, or 0 for a number that's left to the plain version.
  points: [Point; batch_size] = [0; batch_size],
  first_at: [u8; batch_size] = [0; batch_size],
  ending_at: [u8; batch_size] = [0; batch_size],
  last: [u8; batch_size] = [0; batch_size],  // digit 17

  // The text starts with some characters of `minus_zero_point`, and may have a point among its
  // first digits. That makes up the first 8 characters, which are its head.
  lead_bits: [u8; batch_size] = [0; batch_size],
  point_bits: [u8; batch_size] = [0; batch_size],
  heads: [u64; batch_size] = [0; batch_size],
}

const has_15_digits: u16 = 16
const is_unsure: u16 = 32

// A float's sign and exponent.
type Top = u16 where it < 4096
type Point = u16 where it < 1024

// Collects lines of text. Its memory is used again after `clear`.
pub type Printer { bytes: List<u8> = [], size: Size = 0, batch: Batch = Batch {} }

pub fn Printer.new() -> Printer { Printer {} }

pub fn Printer.text(self) -> [u8] { @bytes[..@size] }

pub fn Printer.clear(edit self) { @size = 0 }

pub fn Printer.add_line(edit self, numbers: [F64]) {
  require not numbers.is_empty()

  @bytes.grow_to(@size + numbers.size * most_bytes + window_bytes, 0)
  @size += print_numbers(numbers, edit @batch, edit @bytes[@size..])
  @bytes[@size - 1] = '\n'
}

// Returns how many bytes were printed.
simd fn print_numbers(numbers: [F64], edit batch: Batch, edit out: [u8]) -> Size {
  var size = 0
  for start in 0..numbers.size by batch_size {
    some_numbers = numbers[start..min(start + batch_size, numbers.size)]
    count = some_numbers.size
    for at, number in some_numbers { batch.bits[at] = number.bits() }
    for at in 0..count { batch.tops[at] = Top(batch.bits[at] >> 52) }
    for at in 0..count { batch.gaps[at] = gaps[batch.tops[at] & 2047] }
    for at in 0..count by lanes { batch.scale(at) }
    for at in 0..count by lanes { batch.split(at) }
    batch.spell(count)
    for at in 0..count by lanes { batch.count_zeros(at) }
    for at in 0..count { batch.arrange(at) }
    for at in 0..count by lanes { batch.make_heads(at) }
    for at in 0..count { size += batch.write(at, edit out[size..size + window_bytes]) }
  }

  size
}

// Finds each float's digits, as a whole number and one more digit.
inline fn Batch.scale(edit self, start: Size) {
  require start + lanes <= batch_size

  var wholes = [0.0; lanes], extras = [0.0; lanes]
  for lane in 0..lanes {
    fraction = @bits[start + lane] & fraction_bits
    gap = @gaps[start + lane].high
    gap_count = F64.from_bits(fraction | 1075 << 52)
    scaled = gap_count * gap
    error = gap_count.mul_add(@gaps[start + lane].low, gap_count.mul_add(gap, -scaled))

    // The nearest whole number, and how far the float is above it.
    rough = scaled.round_half_even()
    rest = scaled - rough + error
    carry = rest.round_half_even()
    above = rest - carry
    tenths = (above * 10.0).round_half_even()

    // Below a power of two, the gap is narrower.
    excess = gap.mul_add(-0.5, above.abs())
    is_sure = (excess.abs() > too_close)
      & (above.mul_add(10.0, -tenths).abs() < 0.5 - too_close)
      & (fraction != 0)
    step = if excess < 0.0 { 0.0 } else { tenths }
    wholes[lane] = if step < 0.0 { rough + carry - 1.0 } else { rough + carry }
    extra = if step < 0.0 { step + 10.0 } else { step }
    extras[lane] = if is_sure { extra } else { -1.0 }
  }

  for lane in 0..lanes { @wholes[start + lane] = wholes[lane] }
  for lane in 0..lanes { @extras[start + lane] = extras[lane] }
}

// Cuts the first 16 digits into fours. After a whole number of 15, the extra digit is among them.
inline fn Batch.split(edit self, start: Size) {
  require start + lanes <= batch_size

  var fours = [u64(0); lanes], facts = [u64(0); lanes]
  for lane in 0..lanes {
    (whole, extra) = (@wholes[start + lane], @extras[start + lane])
    is_short = whole < 1.0e15
    unit = if is_short { 1.0e7 } else { 1.0e8 }
    high = (whole / unit).floor()
    low = high.mul_add(-unit, whole)
    second = if is_short { low.mul_add(10.0, extra) } else { low }
    fours[lane] = in_fours(to_word(high)) | in_fours(to_word(second)) <<% 32
    facts[lane] = if extra < 0.0 {
      is_unsure
    } else if is_short {
      has_15_digits
    } else {
      to_word(extra)
    }
  }

  for lane in 0..lanes { @fours.store_le64(8 * (start + lane), fours[lane]) }
  for lane in 0..lanes { @facts[start + lane] = u16.wrap(facts[lane]) }
}

// Converts a whole number below 2^32, in a way that every processor has vector instructions for.
inline fn to_word(whole: F64) -> u64 { (whole + 4_503_599_627_370_496.0).bits() & 0xffff_ffff }

// Returns the first four of 8 digits in the low 16 bits, and the rest in the next 16.
inline fn in_fours(number: u64) -> u64 {
  first = (number * 109_951_163) >> 40
  (number << 16) -% first * ((10_000 << 16) - 1)
}

// Each product and shift is an exact division, for numbers this small.
inline fn Batch.spell(edit self, count: Size) {
  require count <= batch_size

  for at in 0..4 * count {
    four = @fours.load_le16(2 * at)
    first = u16((u32(four) * 5243) >> 16) >> 3
    @twos.store_le32(4 * at, u32(first) | u32(four -% first *% 100) << 16)
  }

  for at in 0..8 * count {
    two = @twos.load_le16(2 * at)
    first = u16((u32(two) * 6554) >> 16)
    @text.store_le16(2 * at, ((two <<% 8) -% first *% ((10 << 8) - 1)) | 0x3030)
  }
}

inline fn Batch.count_zeros(edit self, start: Size) {
  require start + lanes <= batch_size

  var words = [u64(0); lanes], skipped = [u64(0); lanes]
  for lane in 0..lanes {
    first = @text.load_le64(16 * (start + lane)) ^ ascii_zeros
    second = @text.load_le64(16 * (start + lane) + 8) ^ ascii_zeros
    words[lane] = if second != 0 { second } else { first }
    skipped[lane] = if second != 0 { 0 } else { 64 }
  }

  for lane in 0..lanes { words[lane] = u64(words[lane].leading_zeros()) }
  for lane in 0..lanes {
    @zeros[start + lane] = u16.wrap((words[lane] +% skipped[lane]) >> 3)
  }
}

// The forms are 0.00123, 12.3 and 1.23e-7.
inline fn Batch.arrange(edit self, at: Size) {
  require at < batch_size

  (sign, exponent, facts) = (u16(@tops[at]) >> 11, u16(@tops[at]) & 2047, @facts[at])
  last = facts & 15
  digits = if last != 0 { 17 } else { 16 -% @zeros[at] }

  // 78,913 / 2^18 is near enough to log10(2).
  with_16 = u16((u32(exponent) * 78_913 + (((point_bias + 17) << 18) - 1075 * 78_913)) >> 18)
  point = if facts & has_15_digits != 0 { with_16 -% 1 } else { with_16 }

  is_small = point_bias -% point < 6
  before_point = if point -% (point_bias + 1) < 21 { point -% point_bias } else { 1 }
  lead_size = if is_small { sign +% (point_bias + 2) -% point } else { sign }
  first_at = if is_small { lead_size } else { lead_size +% 1 }
  has_fraction = is_small | (digits > before_point)
  is_usual = (facts & is_unsure == 0) & (exponent -% 1 < 2046) & (sign +% before_point < 8)

  @points[at] = Point(if is_usual { point & 1023 } else { 0 })
  @first_at[at] = u8.wrap(first_at)
  @ending_at[at] = u8.wrap(if has_fraction { first_at +% digits } else { sign +% before_point })
  @last[at] = u8.wrap(last | '0')
  @lead_bits[at] = u8.wrap(lead_size <<% 3)
  @point_bits[at] = u8.wrap(if is_small { 0 } else { before_point <<% 3 })
}

inline fn Batch.make_heads(edit self, start: Size) {
  require start + lanes <= batch_size

  var heads = [u64(0); lanes]
  for lane in 0..lanes {
    at = start + lane
    (lead_bits, point_bits) = (u64(@lead_bits[at]), u64(@point_bits[at]))
    first = @text.load_le64(16 * at)
    with_point = join(first, point_bits, first >> (point_bits & 63) <<% 8 | u64('.'))
    lead = if @bits[at] >> 63 != 0 { minus_zero_point } else { minus_zero_point >> 8 }
    joined = join(lead, lead_bits, if point_bits == 0 { first } else { with_point })
    heads[lane] = if lead_bits < 64 { joined } else { lead }
  }

  for lane in 0..lanes { @heads[start + lane] = heads[lane] }
}

// Returns the low `bits` of `low`, followed by as much of `high` as fits.
inline fn join(low: u64, bits: u64, high: u64) -> u64 {
  low & ~(u64.max_value() <<% (bits & 63)) | high <<% (bits & 63)
}

// Each piece is stored whole, and a later one covers the part that isn't wanted. Returns the size.
inline fn Batch.write(self, at: Size, edit window: [u8]) -> Size {
  require at < batch_size, window.size == window_bytes

  if @points[at] == 0 { return write_plainly(F64.from_bits(@bits[at]), edit window) }
  (first_at, ending_at) = (Int(@first_at[at]), Int(@ending_at[at]))
  ending = endings[@points[at]]
  window[first_at..first_at + 16].copy_from(@text[16 * at..16 * at + 16])
  window[first_at + 16] = @last[at]
  window.store_le64(0, @heads[at])
  window.store_le64(ending_at, ending)
  ending_at + Int(ending >> 56)
}

// Like `write`, this ends with a space, and returns the size.
fn write_plainly(number: F64, edit window: [u8]) -> u8 {
  if number.bits() == 0 {
    window[..2].copy_from("0 ")
    return 2
  }

  text = plain_decimal(number)
  window[..text.size].copy_from(text)
  window[text.size] = ' '
  u8(text.size + 1)
}
