// Runs one of the checks that read the gauge, which test/memory.sh names.

import ./growth
import ./half_turn

fn main() -> u8 {
  passed = match Env.args() {
    ["half-turn", "stream"] => half_turn.holds_for_a_stream()
    ["half-turn", "sections"] => half_turn.holds_with_sections()
    ["growth", "stream"] => growth.holds_for_a_stream()
    ["growth", "sections"] => growth.holds_with_sections()
    else => panic("that isn't a check")
  }

  if passed { 0 } else { 1 }
}
