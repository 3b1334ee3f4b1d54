expect Rate.fps_24.read("01:02:03:04") == 89_356
expect Rate.fps_25.read("10:00:00:24") == 900_024
expect Rate.fps_24.write(89_356) == "01:02:03:04"

test "a timecode can be typed on a number pad" {
  expect Rate.fps_24.read(each("01020304", "1020304", "1.2.3.4", " 01:02:03:04 ")) == 89_356
}

test "a timecode needs four whole numbers" {
  text = each("", "1:30", "0130", "1:2:3", "1:2:3:4:5", "1:2::4", "-1:0:0:0", "soon")
  expect Rate.fps_24.read(text) fails :malformed
}

test "another notation is refused for what it is" {
  expect Rate.fps_24.read(" 01:02:03;04 ") fails :not_drop_frame
  rate = each(Rate.all)
  expect rate.read(each("1:0:0:1.5", "01:00:31.5", "0:02.5", "1.0.31;05")) fails :mixed_marks
}

test "a frame that doesn't exist is refused" {
  expect Rate.fps_24.read("00:00:00:24") fails :no_such_frame
  expect Rate.fps_24.read(each("24:00:00:00", "00:60:00:00", "00:00:60:00")) fails :no_such_time
  expect Rate.fps_29_97_df.read(each("00:01:00;00", "00:01:00;01")) fails :dropped_frame
}

test "drop-frame skips two numbers a minute, but not at the tenth" {
  rate = Rate.fps_29_97_df
  expect rate.write(1799) == "00:00:59;29" and rate.write(1800) == "00:01:00;02"
  expect rate.write(17_981) == "00:09:59;29" and rate.write(17_982) == "00:10:00;00"
  expect rate.read("01:00:00;00") == 107_892
  expect Rate.fps_29_97.read("01:00:00:00") == 108_000
}

test "an hour has the standard number of frames at each rate" {
  expect Rate.all.map(rate => "{rate.label}: {rate.read("01:00:00:00")}") == [
    "23.976 fps: 86400",
    "24 fps: 86400",
    "25 fps: 90000",
    "29.97 fps drop-frame: 107892",
    "29.97 fps non-drop: 108000",
    "30 fps: 108000",
  ]
}

test "a length can be a count of frames" {
  expect Rate.fps_24.read_length(each("60f", "60 f", "00:00:02:12")) == 60
  expect Rate.fps_24.read_length(each("f", "1.5f", "-2f", "60")) fails :malformed
  expect Rate.fps_24.read_length("9999999f") fails :no_such_time
}

test "what's written reads back as the same frame" (rate: Rate, count: Frames) {
  frame = count % rate.frames_per_day()
  expect rate.read(rate.write(frame)) == frame
}

// The 27 ways to put a colon, a semicolon or a point in each of a timecode's gaps.
fn notations() -> List<[Str; 3]> {
  marks = [":", ";", "."]
  List.filled_by(27, way => [marks[way / 9], marks[way / 3 % 3], marks[way % 3]])
}

test "in any notation, a time is read as its writer meant it, or refused" (
  rate: Rate,
  count: Frames,
) {
  for marks in notations() {
    // Whoever writes a semicolon is counting in drop-frame.
    writer = if marks.has(";") { Rate.fps_29_97_df } else { rate }
    frame = count % writer.frames_per_day()
    Timecode { hours, minutes, seconds, frames } = writer.timecode_of(frame)
    text = "{hours}{marks[0]}{minutes}{marks[1]}{seconds}{marks[2]}{frames}"

    // Only a number pad has points throughout. Among other marks, one may be a decimal point.
    if writer == rate and marks.count(mark => mark == ".") is 0 | 3 {
      expect rate.read(text) == frame and rate.read_length(text) == frame
    } else {
      expect rate.read(text) fails _
      expect rate.read_length(text) fails _
    }
  }
}
