// Turns a prediction's error into one of 32 tokens, which is range-coded, and some extra bits that
// are too random to be worth it.

pub const token_count = 32

// Codes below this, once their low bits are set aside, have a token each.
const exact_tokens = 16

pub type Token = u8 where it < token_count

// How many of a code's low bits are left out of its token.
pub type Shift = u32 where it < 16

pub data Split { token: Token, extra: u32 }

// Returns the code of an error. The errors 0, -1, 1, -2, 2… have the codes 0, 1, 2, 3, 4… The
// subtraction wraps, so that a code fits in 16 bits however bad the prediction is.
pub fn to_code(count: u16, predicted: u16) -> u16 {
  claim from_code(result, predicted) == count by bits

  error = i16.wrap(count -% predicted)
  (u16.wrap(error) <<% 1) ^ u16.wrap(error >> 15)
}

pub fn from_code(code: u16, predicted: u16) -> u16 {
  predicted +% ((code >> 1) ^ (u16(0) -% (code & 1)))
}

// Past the exact tokens, each one covers twice as many codes as the one before. This and the
// functions below keep to 32 bits and have no branches, so that a loop over them is vectorized.
pub inline fn split(code: u16, shift: Shift) -> Split {
  claim join(result.token, result.extra, shift) == code by bits
  claim result.extra >> extra_width(result.token, shift) == 0 by bits
  claim extra_width(result.token, shift) <= 15 by bits

  high = u32(code) >> shift
  exact = min(high, exact_tokens - 1)
  token = u8(exact + u32((high - exact).bit_width()))
  Split { token, extra: u32(code) -% first_code(token, shift) }
}

// The result is above 65,535 for some tokens and extra bits that `split` never gives.
pub inline fn join(token: Token, extra: u32, shift: Shift) -> u32 {
  first_code(token, shift) +% extra
}

pub inline fn extra_width(token: Token, shift: Shift) -> u32 { shift + doublings(token) }

inline fn doublings(token: Token) -> u32 { u32(token) - min(u32(token), exact_tokens) }

inline fn first_code(token: Token, shift: Shift) -> u32 {
  (min(u32(token), exact_tokens) + (u32(1) << doublings(token)) - 1) << shift
}
