// The kinds of value that tests in several files have drawn for them.

// Paces and settings come from the same few times, so that they often tie. They're on both sides of
// the default window and timeout.
pub table Span | time: Duration {
  racing       | 100us
  quick        | 1ms
  lively       | 3ms
  brisk        | 4ms
  easy         | 10ms
  slow         | 40ms
  creeping     | 600ms
  stopped      | 1s
  crawling     | 3s
}

// For a time that may also be zero.
pub fn time_or_zero(span: Span?) -> Duration { span?.time else 0s }

pub type WindowMs = Int where 1 <= it <= 100

// The time for one count, from 256us to 65ms. Generated numbers alone would mostly be slow.
pub data Gap { bits: Int where 8 <= it <= 16 }

pub fn Gap.time(self) -> Duration { (1 << @bits) * 1us }
