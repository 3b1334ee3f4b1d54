// Every time and length is a whole number of frames. A timecode is only a frame's name, which
// depends on the frame rate.

// `per_second` is how many frames a timecode counts to the second, so it's 24 at 23.976 too.
pub table Rate | label: Str             | per_second: Int | drops_frames: Bool {
  fps_23_976   | "23.976 fps"           | 24              | false
  fps_24       | "24 fps"               | 24              | false
  fps_25       | "25 fps"               | 25              | false
  fps_29_97_df | "29.97 fps drop-frame" | 30              | true
  fps_29_97    | "29.97 fps non-drop"   | 30              | false
  fps_30       | "30 fps"               | 30              | false
}

// Timecode starts over after 24 hours, and this is how many frames those have at the fastest rate.
pub const max_frames = 24 * 60 * 60 * 30

// A length, or a position that's counted from 00:00:00:00.
pub type Frames = Int where 0 <= it <= max_frames

pub data Timecode { hours: Int, minutes: Int, seconds: Int, frames: Int }

pub type Misreading =
  | malformed
  | mixed_marks
  | not_drop_frame
  | no_such_time
  | no_such_frame
  | dropped_frame

// Drop-frame timecode keeps up with the clock by skipping frame numbers 00 and 01 at the start of
// each minute, except every tenth. No picture is dropped.
const frames_in_short_minute = 60 * 30 - 2
const frames_in_ten_minutes = 10 * frames_in_short_minute + 2

pub fn Rate.frames_per_day(self) -> Frames {
  if @drops_frames { 24 * 6 * frames_in_ten_minutes } else { 24 * 60 * 60 * @per_second }
}

fn numbers_skipped_before(frame: Size) -> Int {
  short_minutes = max(0, frame % frames_in_ten_minutes - 2) / frames_in_short_minute
  2 * (9 * (frame / frames_in_ten_minutes) + short_minutes)
}

// This takes any count, since cues that overlap could add up to more than a day.
pub fn Rate.timecode_of(self, frame: Size) -> Timecode {
  number = if @drops_frames { frame + numbers_skipped_before(frame) } else { frame }
  seconds = number / @per_second
  Timecode {
    hours: seconds / 3600,
    minutes: seconds / 60 % 60,
    seconds: seconds % 60,
    frames: number % @per_second,
  }
}

fn Rate.fault_in(self, code: Timecode) -> Misreading? {
  if not (0 <= code.hours < 24 and 0 <= code.minutes < 60 and 0 <= code.seconds < 60) {
    return :no_such_time
  }

  if not (0 <= code.frames < @per_second) { return :no_such_frame }
  is_skipped = code.minutes % 10 != 0 and code.seconds == 0 and code.frames < 2
  if @drops_frames and is_skipped { :dropped_frame } else { none }
}

fn Rate.frame_at(self, code: Timecode) -> Frames {
  require @fault_in(code) is none

  minutes = code.hours * 60 + code.minutes
  skipped = if @drops_frames { 2 * (minutes - minutes / 10) } else { 0 }
  (minutes * 60 + code.seconds) * @per_second + code.frames - skipped
}

pub proof fn every_frame_has_a_timecode(rate: Rate, frame: Frames) {
  require frame < rate.frames_per_day()
  claim rate.fault_in(rate.timecode_of(frame)) is none
  claim rate.frame_at(rate.timecode_of(frame)) == frame
}

pub proof fn every_timecode_has_a_frame(rate: Rate, code: Timecode) {
  require rate.fault_in(code) is none
  claim rate.frame_at(code) < rate.frames_per_day()
  claim rate.timecode_of(rate.frame_at(code)) == code
}

// Returns the frame at which a second of timecode begins, or none if that's outside the day.
pub fn Rate.first_frame_of(self, second: Int) -> Frames? {
  code = Timecode {
    hours: second / 3600,
    minutes: second / 60 % 60,
    seconds: second % 60,
    frames: 0,
  }

  match @fault_in(code) {
    none => @frame_at(code)
    some(:dropped_frame) => @frame_at(Timecode { ..code, frames: 2 })
    some(_) => none
  }
}

// Writes a timecode such as 01:02:03:04. By custom, a semicolon marks drop-frame.
pub fn Rate.write(self, frame: Size) -> Text {
  code = @timecode_of(frame)
  clock = [code.hours, code.minutes, code.seconds].map(part => part.zero_pad(2)).join(":")
  separator = if @drops_frames { ";" } else { ":" }
  "{clock}{separator}{code.frames.zero_pad(2)}"
}

// Reads 01:02:03:04, or 1.2.3.4 or 01020304 from a number pad. All four parts are needed, since
// 1:30 could mean a minute and a half or a second and 30 frames.
pub fn Rate.read(self, text: Str) -> Frames {
  // Among colons, a point may begin part of a second.
  if text.has('.') and (text.has(':') or text.has(';')) { fail Misreading.mixed_marks }
  code = parse(text.trim()) else fail Misreading.malformed
  if text.has(';') and not @drops_frames { fail Misreading.not_drop_frame }
  if @fault_in(code) is some(fault) { fail fault }
  @frame_at(code)
}

// A length may also be a count of frames, such as 48f.
pub fn Rate.read_length(self, text: Str) -> Frames {
  digits = text.trim().strip_suffix("f") else return @read(text)
  count = digits.trim().parse_digits(10) else fail Misreading.malformed
  if count >= @frames_per_day() { fail Misreading.no_such_time }
  count
}

// Whether this was meant as a time, even a mistaken one. A catalog number can have a time's shape
// by chance, so one without colons has to exist at some rate.
pub fn looks_like_time(text: Str) -> Bool {
  code = parse(text) else return false
  text.has(':') or text.has(';') or Rate.fps_30.fault_in(code) is none
}

fn parse(text: Str) -> Timecode? {
  if text.size is 7 | 8 and text.parse_digits(10) is some(digits) {
    return Timecode {
      hours: digits / 1_000_000,
      minutes: digits / 10_000 % 100,
      seconds: digits / 100 % 100,
      frames: digits % 100,
    }
  }

  with_colons = text.replace(";", ":").replace(".", ":")
  parts = with_colons.split(':').list().map(part => part.parse_digits(10))
  [some(hours), some(minutes), some(seconds), some(frames)] = parts else return none
  Timecode { hours, minutes, seconds, frames }
}
