// The paper that covers the mosaic, as it's rolled on and off.
import ./playback

// How much of the mosaic it covers, from 0 to 1.
pub var extent = 0.0

pub fn roll_on() { await roll_to(1.0, 1.0) }

pub fn roll_off() { await roll_to(0.0, 1.8) }

pub fn remove() { @extent = 0.0 }

fn roll_to(goal: F64, seconds: F64) {
  if playback.prefers_calm() { @extent = goal }
  var last_frame = await Window.next_frame()
  while @extent != goal {
    now = await Window.next_frame()
    step = playback.seconds_between(last_frame, now) / seconds
    @extent = goal.clamp(@extent - step, @extent + step)
    last_frame = now
  }
}
