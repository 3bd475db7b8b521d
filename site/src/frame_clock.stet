// Keeps time from frame to frame. Its moments are the browser's, in milliseconds.
import ./world { step_seconds }

const milliseconds_between_counts = 200.0

pub type FrameClock { latest_frame: F64, next_count: F64 = 0.0 }

pub fn FrameClock.new(now: F64) -> FrameClock { FrameClock { latest_frame: now } }

// The seconds to play in the frame that begins `now`. A hidden tab gets no frames, so the gap is
// limited.
pub fn FrameClock.tick(edit self, now: F64) -> F64 {
  min((now - replace(edit @latest_frame, now)) / 1000.0, 2.0 * step_seconds)
}

// Returns true if the birds are to be counted in this frame.
pub fn FrameClock.take_turn_to_count(edit self) -> Bool {
  if @latest_frame < @next_count { return false }
  @next_count = @latest_frame + milliseconds_between_counts
  true
}
