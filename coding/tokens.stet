// Turns a prediction's error into one of 32 tokens, which is range-coded, and some extra bits that
// are too random to be worth it.

pub const token_count = 32

// Codes below this, once their low bits are set aside, have a token each.
const exact_tokens = 16

pub type Token = Int where 0 <= it < token_count

// How many of a code's low bits are left out of its token.
pub type Shift = Int where 0 <= it < 16

pub data Split { token: Token, extra: u32 }

// Returns the code of an error. The errors 0, -1, 1, -2, 2… have the codes 0, 1, 2, 3, 4… The
// subtraction wraps, so that a code fits in 16 bits however bad the prediction is.
pub fn to_code(count: u16, predicted: u16) -> u16 {
  claim from_code(result, predicted) == count by bits

  error = i16.wrap(count -% predicted)
  (u16.wrap(error) <<% 1) ^ u16.wrap(error >> 15)
}

pub fn from_code(code: u16, predicted: u16) -> u16 {
  predicted +% ((code >> 1) ^ (u16(0) -% (code & 1)))
}

// Past the exact tokens, each one covers twice as many codes as the one before.
pub fn split(code: u16, shift: Shift) -> Split {
  claim join(result.token, result.extra, shift) == code by bits
  claim result.extra >> extra_width(result.token, shift) == 0 by bits

  high = Int(code) >> shift
  token = min(high, exact_tokens - 1) + max(high - (exact_tokens - 1), 0).bit_width()
  Split { token, extra: u32(Int(code) - first_code(token, shift)) }
}

// The result is above 65,535 for some tokens and extra bits that `split` never gives.
pub fn join(token: Token, extra: u32, shift: Shift) -> Int { first_code(token, shift) + extra }

pub fn extra_width(token: Token, shift: Shift) -> Int { shift + max(token - exact_tokens, 0) }

fn first_code(token: Token, shift: Shift) -> Int {
  (min(token, exact_tokens) - 1 + (1 << max(token - exact_tokens, 0))) << shift
}
