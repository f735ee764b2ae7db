// A stack of bits, which holds what forward runs have destroyed.

import leb128
import ./state/words { max_list_size }

// How many bits of a word are used, when it isn't full.
type Width = Int where 0 <= it < 64

// The bits that it takes to write a Width.
const width_bits = 6

// The newest bits are in `top`, from its lowest bit up. The rest of `top` is zero, so tapes that
// hold the same bits are equal.
pub type Tape { full: List<u64>, top: u64, used: Width }
  claim (@top >> @used) == 0

Tape is Equal

// The tape has fewer bits than were asked for.
internal data RanOut {}

pub fn Tape.new() -> Tape {
  claim result.is_empty()

  Tape { full: [], top: 0, used: 0 }
}

pub fn Tape.size_in_bits(self) -> Int { @full.size * 64 + @used }

pub fn Tape.is_empty(self) -> Bool {
  claim result == (@size_in_bits() == 0)

  @full.is_empty() and @used == 0
}

internal fn Tape.push_bool(edit self, value: Bool) {
  claim @size_in_bits() == (old self).size_in_bits() + 1
  claim @last_bool() == (value, old self)
  claim self == (old self).with_bool(value)

  @push_bits(if value { 1 } else { 0 }, 1)
}

internal fn Tape.pop_bool(edit self) -> Bool {
  claim (old self).last_bool() == if succeeds { some((result, self)) } else { none }
  claim if succeeds { @with_bool(result) == old self }

  @pop_bits(1) == 1
}

// Numbers near zero take less room. Zero is one bit. Any other number is its digits, then how many
// there are, then a set bit. The leading digit is always 1, so it's left out.
internal fn Tape.push_int(edit self, value: Int) {
  claim if value == 0 { @size_in_bits() == (old self).size_in_bits() + 1 }
  claim @size_in_bits() <= (old self).size_in_bits() + 70
  claim @last_int() == (value, old self)
  claim self == (old self).with_int(value)

  code = leb128.zigzag(value)
  if code != 0 {
    width = code.bit_width() - 1
    prove with_leading_one(low_bits(code, width), width) == code
    @push_bits(low_bits(code, width), width)
    @push_bits(u64(width), width_bits)
  }

  @push_bool(code != 0)
}

internal fn Tape.pop_int(edit self) -> Int {
  claim (old self).last_int() == if succeeds { some((result, self)) } else { none }
  claim if succeeds { @with_int(result) == old self }

  if not @pop_bool() { return 0 }
  width = Int(@pop_bits(width_bits))
  digits = @pop_bits(width)
  proof digits_are_the_only_form(digits, width)
  leb128.from_zigzag(with_leading_one(digits, width))
}

fn Tape.push_bits(edit self, bits: u64, width: Width) {
  require (bits >> width) == 0

  claim @size_in_bits() == (old self).size_in_bits() + width
  claim @newest(width) == bits and @without(width) == old self
  claim self == (old self).with_bits(bits, width)

  room = 64 - @used
  if width < room {
    @top |= bits <<% @used
    @used += width
  } else {
    @full.push(@top | (bits <<% @used))
    @top = bits >> room
    @used = width - room
  }
}

fn Tape.pop_bits(edit self, width: Width) -> u64 {
  claim fails == ((old self).size_in_bits() < width)
  claim if succeeds {
    result == (old self).newest(width) and self == (old self).without(width)
  }

  claim if succeeds {
    (result >> width) == 0 and @with_bits(result, width) == old self
  }

  if width <= @used {
    @used -= width
    bits = @top >> @used
    @top = low_bits(@top, @used)
    prove (bits >> width) == 0
    prove (@top | (bits <<% @used)) == old @top
    return bits
  }

  word = @full.pop() else fail RanOut {}
  from_word = width - @used
  @used = 64 - from_word
  bits = (word >> @used) | (@top <<% from_word)
  @top = low_bits(word, @used)
  prove (bits >> width) == 0
  prove (@top | (bits <<% @used)) == word
  prove (bits >> from_word) == old @top
  bits
}

fn low_bits(word: u64, width: Width) -> u64 { word & ((u64(1) << width) - 1) }

fn with_leading_one(digits: u64, width: Width) -> u64 { (u64(1) << width) | digits }

// The rest is for the claims above.

// The newest bits of a tape that has at least that many.
spec fn Tape.newest(self, width: Width) -> u64 {
  opaque

  if width <= @used { return @top >> (@used - width) }
  word = @full.last() else return 0
  (word >> (64 + @used - width)) | (@top <<% (width - @used))
}

// What's left without those bits.
spec fn Tape.without(self, width: Width) -> Tape {
  opaque

  if width <= @used {
    return Tape { full: @full, top: low_bits(@top, @used - width), used: @used - width }
  }

  word = @full.last() else return self
  used = 64 + @used - width
  Tape { full: @full[..@full.size - 1], top: low_bits(word, used), used }
}

spec fn Tape.with_bits(self, bits: u64, width: Width) -> Tape {
  opaque

  if (bits >> width) != 0 { return self }
  (word, room) = (@top | (bits <<% @used), 64 - @used)
  if width < room { return Tape { full: @full, top: word, used: @used + width } }
  if @full.size >= max_list_size { return self }
  Tape { full: @full + [word], top: bits >> room, used: width - room }
}

// The tape with one more entry.
internal spec fn Tape.with_bool(self, value: Bool) -> Tape {
  opaque

  @with_bits(if value { 1 } else { 0 }, 1)
}

internal spec fn Tape.with_int(self, value: Int) -> Tape {
  opaque

  code = leb128.zigzag(Int.wrap(value))
  if code == 0 { return @with_bool(false) }
  width = code.bit_width() - 1
  @with_bits(low_bits(code, width), width).with_bits(u64(width), width_bits).with_bool(true)
}

// The newest entry, read as a Bool, and the tape without it.
internal spec fn Tape.last_bool(self) -> (Bool, Tape)? {
  opaque

  claim if result is some((_, below)) { below.size_in_bits() < @size_in_bits() }

  (bit, rest) = try @last_bits(1)
  (bit == 1, rest)
}

// The newest entry, read as a number, and the tape without it.
internal spec fn Tape.last_int(self) -> (Int, Tape)? {
  opaque

  claim if result is some((_, below)) { below.size_in_bits() < @size_in_bits() }

  (has_digits, after_flag) = try @last_bool()
  if not has_digits { return (0, after_flag) }
  (count, after_count) = try after_flag.last_bits(width_bits)
  if count >= 64 { return none }
  (digits, rest) = try after_count.last_bits(Int(count))
  (leb128.from_zigzag(with_leading_one(digits, Int(count))), rest)
}

spec fn Tape.last_bits(self, width: Width) -> (u64, Tape)? {
  claim if result is some((_, below)) { below.size_in_bits() == @size_in_bits() - width }

  if @size_in_bits() < width { none } else { (@newest(width), @without(width)) }
}

// A number that's popped would be pushed again with the very same digits.
proof fn digits_are_the_only_form(digits: u64, width: Width) {
  require (digits >> width) == 0

  code = with_leading_one(digits, width)

  claim leb128.zigzag(leb128.from_zigzag(code)) == code
  claim code != 0 and code.bit_width() - 1 == width
  claim low_bits(code, width) == digits
}
