import ../rules/composition { Composition, Split }
import ../rules/examples { all_to, cue_at, episode_with, frames }
import ../spreadsheet { to_csv }

fn read(lines: [Str]) -> Listing { read_listing(lines.join("\n"), :fps_24) }

fn faults(lines: [Str]) -> List<Text> {
  read(lines).faults.map(fault => "{fault.row}: {fault.reason}")
}

test "columns are found in any order and capitals, and others are ignored" {
  listing = read([
    " share % ,END,Track,composition,NAME,start,ROLE,use,Society",
    "\"12,5%\",00000200,MX1,'80s Montage,Zoë,0.0.1.0,sub-PUBLISHER,main title THEME,PRS,spare",
    ",,Reel 2",
    ",00:00:03:00,MX2,Galop,,00:00:02:00",
  ])
  zoe = Credit { name: "Zoë", role: :sub_publisher, society: "PRS", share: 12.5 }
  expect listing.faults == []
  expect listing.warnings == ["These columns are ignored: “Track”, column 10 (no heading)."]
  expect listing.rows == [
    ListedRow {
      number: 2,
      title: "'80s Montage",
      usage: :main_title,
      span: frames(24, 48),
      credit: :given(zoe),
    },
    ListedRow {
      number: 4,
      title: "Galop",
      usage: :background_instrumental,
      span: frames(48, 72),
      credit: :blank,
    },
  ]
}

test "an ignored column is named if it has a heading or any text, even in a list with errors" {
  expect read(["Title,,Start,End,Share,,", "Waltz,MX1,00000100,00000200,,,"]).warnings
    == ["These columns are ignored: “Title”, “Share”, column 2 (no heading)."]
  expect read([Column.all.map(column => column.heading.upper_ascii()).join(",")]).warnings == []
}

test "each use goes by its name or its code" {
  usage = each(Usage.all)
  typed = each(usage.code, usage.label).lower_ascii()
  expect read(["Composition,Start,End,Use", "A,00000100,00000200,{typed}"]).rows[0].usage == usage
}

test "a missing or repeated column is one error, and the rest is still checked" {
  expect faults(["Start,Use,use", "00000124,BI"]) == [
    "1: There's no column called Composition.",
    "1: There's no column called End.",
    "1: More than one column is called Use. Rename those to ignore.",
    "2: Start: at 24 fps, frames go from 00 to 23.",
  ]
}

test "broken quoting is an error in its row, even if that's the first" {
  reason = "The quoting is broken. A cell that begins with \" has to end with one."
  expect faults(["\"Composition,Start,End", "A,1,2"]) == ["1: {reason}"]
  expect faults(["Composition,Start,End", "\"A,1,2", "B,00000200,00000100"])
    == ["2: {reason}", "3: The end has to come after the start."]
}

test "every mistake in a row is noted" {
  header = "Composition,Use,Start,End,Role,Name,Share %,Frame rate,Status"
  expect faults([header, "\u{200b},XX,1:30,,Singer,\u{2060},33.333,24,\"Queried, doubled\""]) == [
    "2: Give the composition a title.",
    "2: “XX” isn't a use. Give the name or code of one: BI, BV, VI, VV, MT, ET, LG.",
    "2: Start: give hours, minutes, seconds and frames, as in 01:02:03:04.",
    "2: End: give hours, minutes, seconds and frames, as in 01:02:03:04.",
    "2: “Singer” isn't a role. Give one of these: Composer, Lyricist, Arranger, Publisher, Sub-publisher.",
    "2: Give the credit a name.",
    "2: Give the credit a share from 0.01 to 100, with at most two decimals.",
    "2: The frame rate is “24”, and this episode's is “24 fps”.",
    "2: This cue is queried, so nobody has confirmed its times.",
  ]
  expect faults([header, "A,,00000100,00000200,,,,24 fps,Doubled"]) == []
}

test "a role alone is no credit, and a credit needs a role" {
  (typed, credit, fault_count) = each(
    ("Composer,,", RowCredit.blank, 0),
    ("Singer,,", RowCredit.blank, 1),
    (",Ada,100", RowCredit.unreadable(none), 1),
    ("Composer,Ada,", RowCredit.unreadable(:writers), 1),
  )
  listing = read(["Composition,Start,End,Role,Name,Share %", "A,00000100,00000200,{typed}"])
  expect listing.rows[0].credit == credit and listing.faults.size == fault_count
}

test "the page's own CSV gives titles, names and societies as first typed" {
  typed = each("007", "'007", "'80s Montage", "'Twas \"Jam\"", "=A1", "-Intro-", "a,=b", "a\tb")
  var episode = episode_with([cue_at(1000, 1100)])
  credit = Credit { name: typed, role: :composer, society: typed, share: 100 }
  episode.replace_composition(1, Composition(typed, Split([credit]), all_to("Acme", :publisher)))
  listing = read_listing(to_csv(episode), :fps_24)
  expect listing.faults == []
  expect listing.rows[0].title == typed and listing.rows[0].credit == :given(credit)
}
