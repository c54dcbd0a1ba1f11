// Keeps what's known of the movement, once an input has been decoded into counts.

pub type Direction = forward | backward

// Why an input was refused. A refused input changes nothing.
pub type Problem = time_went_backward | count_out_of_range | overflow

Problem is Shown {
  fn text(self) -> Text {
    match self {
      :time_went_backward => "the sample is older than the one before it"
      :count_out_of_range => "the count is negative, or isn't below the counter's modulus"
      :overflow => "the total no longer fits in an Int"
    }
  }
}

// What an encoder knows at one moment.
pub data Reading {
  // The counts moved forward since the start, less those moved backward.
  position: Int,
  // The way that the latest count went, or none before the first.
  direction: Direction?,
  // How many impossible transitions there have been.
  errors: Int,
}

pub type Tracker {
  pub readonly sampled_at: Duration,
  pub readonly position: Int = 0,
  pub readonly direction: Direction? = none,
  pub readonly errors: Int = 0,
}

pub fn Tracker.new(time: Duration) -> Tracker { Tracker { sampled_at: time } }

// Takes a sample that moved by some counts, or by none if its transition was impossible.
pub fn Tracker.update(edit self, time: Duration, counts: Int?) fails Problem {
  claim if succeeds { @has_counted(old self, counts) } else { identical(self, old self) }

  if time < @sampled_at { fail :time_went_backward }

  match counts {
    none => @errors = @errors.checked_add(1) else fail :overflow
    some(0) => {}
    some(moved) => {
      @position = @position.checked_add(moved) else fail :overflow
      @direction = if moved > 0 { :forward } else { :backward }
    }
  }

  @sampled_at = time
}

pub fn Tracker.reading(self) -> Reading {
  Reading { position: @position, direction: @direction, errors: @errors }
}

// Whether the totals are those of `before`, after one sample with these counts.
pub spec fn Tracker.has_counted(self, before: Tracker, counts: Int?) -> Bool {
  moved = counts else 0
  direction: Direction? = if moved > 0 {
    :forward
  } else if moved < 0 {
    :backward
  } else {
    before.direction
  }

  @position == before.position + moved
    and @direction == direction
    and @errors == before.errors + Int(counts is none)
}
