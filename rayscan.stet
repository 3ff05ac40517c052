// A lossless coder for the raw counts of a rotating X-ray scanner.

pub module
