// Watches the process's memory while views go by.

import rayscan { Decoder, Encoder, Geometry }
import unix { Machine, Process }

pub fn memory_in_use() -> Int {
  :ok(process) = Machine.process(Process.pid()) else panic("this process is running")
  process.memory else panic("the system reports memory")
}

// It takes a reading every `interval` views. `settled` is the peak up to view `settles_at`.
pub data Gauge { interval: Int, settles_at: Size = 0, settled: Int = 0, peak: Int = 0 }

pub fn Gauge.note_view(edit self, number: Size) {
  if number % @interval == 0 { @peak = max(@peak, memory_in_use()) }
  if number == @settles_at { @settled = @peak }
}

// Passes views through an encoder and straight into a decoder. They repeat those in `cycle`.
pub fn Gauge.watch_stream(edit self, geometry: Geometry, cycle: [List<u16>], views: Size) {
  var encoder = Encoder.new(geometry), decoder = Decoder.new(), packed = List<u8>()
  for number in 0..views {
    encoder.add(cycle[number % cycle.size], edit packed)
    decoder.push(packed)
    packed.clear()
    while decoder.next() is not none {}

    @note_view(number)
  }
}
