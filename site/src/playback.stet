// The playhead, which both the hidden moves and their replay follow.
import json { Json }
import storage
import ./art/motion { travel_at }
import ./record
import ./waiting

pub table Pace | label: Str | seconds_a_move: F64 {
  stepwise     | "By step"  | 2.8
  slow         | "Slow"     | 4.5
  steady       | "Steady"   | 2.8
  quick        | "Quick"    | 1.6
}

Pace is Json

live saved_pace = storage.slot("pace", Pace.steady)
pub live pace = @saved_pace.value

// How many moves have been made. At 1.5, the second move is half over.
pub var time = 0.0
var destination = 0.0
var runs_through = false

pub live is_playing = @time != @destination
pub live is_moving = @is_playing and not waiting.holds_moves
pub live moves_made = @time.floor().to_int_clamped(0, 999)
pub live moves_begun = @time.ceil().to_int_clamped(0, 999)
pub live is_mid_move = @moves_made != @moves_begun
pub live progress = @time - @time.floor()

// Someone who asked for less motion sees a move's arrow, and then its result.
var is_calm = false
pub live travel = if @is_calm { 0.0 } else { travel_at(@progress) }

pub fn prefers_calm() -> Bool { Window.matches_media("(prefers-reduced-motion: reduce)") }

pub fn jump_to(moment: F64) {
  @time = moment
  @destination = moment
}

// Moves that make one step, as an exchange's two do, aren't parted even by the stepwise pace.
pub fn play_to(move_count: Int, is_one_step: Bool = false) {
  @runs_through = is_one_step
  @is_calm = prefers_calm()
  @destination = F64(move_count)
}

pub fn pause() { @destination = @time }

pub fn play_or_pause(move_count: Int) {
  if @is_playing { return pause() }
  if @moves_made == move_count { jump_to(0.0) }
  play_to(move_count)
}

pub fn set_pace(chosen: Pace) {
  // It doesn't use the record's slot, or give the record's key to `Storage.set`. No claim can see
  // which key its own slot saves under, so that much is only tested.
  claim never uses record.saved
  claim before Storage.set(_, key, _) { key != "record" }

  @saved_pace.set(chosen)
}

task advance {
  run while @is_moving

  var last_frame = await Window.next_frame()
  loop {
    now = await Window.next_frame()
    move_playhead(seconds_between(last_frame, now) / @pace.seconds_a_move)
    last_frame = now
  }
}

// A hidden tab gets no frames, so a long gap counts as a short one and no move is missed.
pub fn seconds_between(frame: F64, later: F64) -> F64 { min(later - frame, 100.0) / 1000.0 }

fn move_playhead(distance: F64) {
  if @pace == :stepwise and not @runs_through {
    @destination = min(@destination, @time.floor() + 1.0)
  }

  @time = @destination.clamp(@time - distance, @time + distance)
}
