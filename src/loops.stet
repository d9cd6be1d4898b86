// The rule for loop points.
import ./recordings { Frames }

pub type Point = frame(Int) | not_whole(Text)

// A fraction is never rounded, but 100.0 is frame 100.
pub fn parse_point(text: Str) -> Point {
  (whole, fraction) = text.cut('.')
  is_whole = (fraction else "").bytes.all(digit => digit == '0')
  if is_whole and whole.to_int() is some(frame) { :frame(frame) } else { :not_whole(text) }
}

// The first and last frames that a region asks to play. Its recording may run out sooner. Each
// note starts up to `offset_random` frames after `offset`.
pub data Playback { offset: Frames = 0, offset_random: Frames = 0, end: Frames? = none }

pub fn Playback.latest_start(self) -> i128 { i128(@offset) + i128(@offset_random) }

fn Playback.last_frame(self, frames: Int?) -> Int? {
  length = frames else return @end
  if @end is some(end) { min(end, length - 1) } else { length - 1 }
}

// Whether every note reaches the frame, wherever it starts.
spec fn Playback.reaches(self, frame: Int) -> Bool {
  @offset + @offset_random <= frame and not (@end is some(end) and end < frame)
}

// Frames are counted from 0, and `end` is the last one played. A point is none if the map leaves it
// out. The loop is then judged from frame 0, or to the playback's end or the recording's last
// frame, whichever comes first.
pub data Loop { start: Point?, end: Point? }

// A player takes any point that the map leaves out from the audio.
pub fn Loop.has_stored_point(self) -> Bool { @start is none or @end is none }

pub spec fn Loop.first_point(self) -> Point { @start else :frame(0) }

pub type Defect =
  | not_whole(Text)
  | backward(start: Int, end: Int)
  | before_recording(start: Int)
  | past_recording(end: Int, last_frame: Int)
  | after_playback(end: Int, last_played: Int)
  | before_playback(end: Int, first_played: Int)
  | before_latest_start(end: Int, latest_start: i128)

// `frames` is none if the recording is missing. What can be judged without it still is.
pub fn Loop.defect(self, frames: Int?, playback: Playback) -> Defect? {
  claim if frames is some(length) { (result is none) == @fits(length, playback) }

  claim if frames is none { (result is none) == @could_fit(playback) }

  // A player that follows a loop that passed never reads outside the recording.
  claim if result is none
      and frames is some(length)
      and @first_point() is :frame(start)
      and @end is some(:frame(end)) {
    every frame in start..=end { 0 <= frame < length }
  }

  start = match @start {
    some(:frame(frame)) => frame
    some(:not_whole(text)) => return :not_whole(text)
    none => 0
  }

  if start < 0 { return :before_recording(start) }
  end = match @end {
    some(:frame(frame)) => frame
    some(:not_whole(text)) => return :not_whole(text)
    none => try playback.last_frame(frames)
  }

  if start >= end { return :backward(start, end) }
  if frames is some(length) and end >= length { return :past_recording(end, length - 1) }
  if playback.end is some(stop) and end > stop { return :after_playback(end, stop) }
  if end < playback.offset { return :before_playback(end, playback.offset) }
  if end < playback.latest_start() { return :before_latest_start(end, playback.latest_start()) }
  none
}

// "A loop must start before it ends and lie wholly within its recording, counted in whole frames."
// Playing has to reach its last frame too.
pub spec fn Loop.fits(self, frames: Int, playback: Playback) -> Bool {
  match (@first_point(), @end) {
    (:frame(start), some(:frame(end))) => 0 <= start < end < frames and playback.reaches(end)
    (:frame(start), none) => {
      end = min(frames - 1, playback.end else frames)
      0 <= start < end and playback.reaches(end)
    }
    else => false
  }
}

// Whether the loop would fit a recording that was long enough.
pub spec fn Loop.could_fit(self, playback: Playback) -> Bool {
  match (@first_point(), @end) {
    (:frame(start), some(:frame(end))) => 0 <= start < end and playback.reaches(end)
    (:frame(start), none) => 0 <= start
      and if playback.end is some(end) { start < end and playback.reaches(end) }
    else => false
  }
}
