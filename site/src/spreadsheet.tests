import json
import test_tabs { BrowserTab, open_tab }
import ./readings { cells, download_csv, import_errors, sizes }
import ./rules/composition { Composition, Split }
import ./rules/cue { Cue }
import ./rules/episode { Details }
import ./rules/examples { all_to, cue_at, episode_with, trim }
import ./rules/span { Span }
import ./rules/timecode { Rate }
import ./sample { sample_details }
import ./steps { add_cue, choose_list, open_settled_sample, rename, show }

// The claims stop at the sheet's lines, so this reads back every cell that the CSV makes of them.
test "each row of the CSV has its own cue, total and credit" {
  var episode = episode_with([cue_at(1500, 1530), cue_at(1000, 1100)])
  episode.details = Details { series: "Moles", title: "Pilot", number: "7" }
  writers = Split([
    Credit { name: "Bo, Jr.", role: :composer, society: "BMI", share: 60 },
    Credit { name: "Zoë", role: :lyricist, society: "PRS", share: 40 },
  ])
  publishers = Split([Credit { name: "Dig", role: :sub_publisher, society: "GEMA", share: 100 }])
  episode.replace_composition(2, Composition(`The "Hole"`, writers, publishers))
  episode.add_cue(Cue { ..cue_at(1200, 1250, composition_id: 2), usage: :visual_vocal })
  episode.record(trim(1240, 1250))

  header = "Moles,Pilot,7,24 fps"
  first = "{header},1,Confirmed,Waltz,BI,00:00:41:16,00:00:45:20,00:00:04:04,100,130"
  second = "{header},2,Queried,\"The \"\"Hole\"\"\",VV,00:00:50:00,00:00:51:16,00:00:01:16,40,40"
  third = "{header},3,Confirmed,Waltz,BI,00:01:02:02,00:01:03:08,00:00:01:06,30,130"
  expect to_csv(episode).lines()[1..] == [
    "{first},Composer,Ada,,100.00",
    "{first},Publisher,Acme,,100.00",
    "{second},Composer,\"Bo, Jr.\",BMI,60.00",
    "{second},Lyricist,Zoë,PRS,40.00",
    "{second},Sub-publisher,Dig,GEMA,100.00",
    "{third},Composer,Ada,,100.00",
    "{third},Publisher,Acme,,100.00",
  ]
}

test "typed text that looks like a number or a date is marked, so that a spreadsheet keeps it" {
  typed = each("0107", "1-07", "1E05", "3/4")
  var episode = episode_with([cue_at(1000, 1100)])
  episode.details = Details { series: typed, title: typed, number: typed }
  writers = Split([Credit { name: typed, role: :composer, society: typed, share: 100 }])
  episode.replace_composition(1, Composition(typed, writers, all_to("Acme", :publisher)))

  kept = "'{typed}"
  expect to_csv(episode).lines()[1].replace("\"", "")
    == "{kept},{kept},{kept},24 fps,1,Confirmed,{kept},BI,00:00:41:16,00:00:45:20,00:00:04:04,"
      + "100,100,Composer,{kept},{kept},100.00"
}

test "the CSV has a row for each writer and publisher of each cue" with test_tabs {
  tab = open_tab("/")
  show(tab, "Cue sheet")
  tab.click("Download CSV")
  file = tab.downloads()[0]
  expect file.name == "The Great Jam Robbery cue sheet.csv"
  text = file.text().replace("\"", "")
  rows = text.lines()
  expect rows.size == 1 + 4 + 2 + 5 + 3 + 2 + 2 + 3 + 4
  expect rows.all(row => row.split(',').list().size == 17)
  expect rows[13]
    == "Otter & Pickle,The Great Jam Robbery,107,24 fps,4,Queried,Runaway Teacart,BI,"
      + "01:03:20:00,01:04:24:00,00:01:04:00,1536,2640,Composer,Kenji Sato,ASCAP,25.00"
}

test "the CSV begins with a byte-order mark, and then its headings" with test_tabs {
  tab = open_tab("/")
  expect download_csv(tab).lines()[0]
    == "Series,Episode,Episode number,Frame rate,Cue,Status,Composition,Use,Start,End,"
      + "Length,Frames,Composition's total frames,Role,Name,Society,Share %"

  // Reading the file as lines of text drops the mark.
  expect tab.downloads()[0].body.starts_with("\u{feff}Series,")
}

test "the CSV says which cues are doubled, queried or both" with test_tabs {
  tab = open_tab("/")
  add_cue(tab, "Runaway Teacart", "01:04:00:00", "01:04:10:00")
  text = download_csv(tab)
  for number in 1..=9 {
    status = match number {
      4 => `"Queried, doubled"`
      5 => "Doubled"
      6 => "Queried"
      else => "Confirmed"
    }

    rows = text.lines().filter(row => row.contains("24 fps,{number},"))
    expect rows.size > 0 and rows.all(row => row.contains("24 fps,{number},{status},"))
  }
}

// Opens an episode that has no compositions, in a browser of its own.
fn open_empty_episode(rate: Rate, end: Str) -> BrowserTab {
  picture = Span { start: rate.read("01:00:00:00"), end: rate.read(end) }
  tab = open_tab("/", browser: rate.name)
  tab.store(:unsent, "episode", json.encode(Episode(sample_details, rate, picture)))
  tab
}

test "the page's own CSV gives the same cues, titles, credits and totals, at its own rate"
    with test_tabs {
  set_time_limit(120s)
  tab = open_settled_sample()
  rename(tab, "Lament for Tuba", "007")
  rename(tab, "Jam Today!", `'Twas Zoë's "Jam"`)
  exported = download_csv(tab)
  same_rate = open_empty_episode(:fps_24, "01:06:48:00")
  same_rate.click("Import a cue list")
  choose_list(same_rate, exported.bytes)
  same_rate.click("Import")
  expect sizes(same_rate) == (8, 5) and download_csv(same_rate) == exported
  expect cells(same_rate, "cues", "Composition") == cells(tab, "cues", "Composition")

  other_rate = open_empty_episode(:fps_25, "01:06:48:00")
  other_rate.click("Import a cue list")
  choose_list(other_rate, exported.bytes)
  expect import_errors(other_rate) == List.filled_by(25, index => {
    "Row {index + 2}: The frame rate is “24 fps”, and this episode's is “25 fps”."
  })
}

test "a CSV with queried cues is refused" with test_tabs {
  set_time_limit(120s)
  tab = open_empty_episode(:fps_24, "01:06:48:00")
  tab.click("Import a cue list")
  choose_list(tab, download_csv(open_tab("/")).bytes)
  tab.click("Import")
  expect import_errors(tab) == [13, 14, 15, 16, 17].map(row => {
    "Row {row}: This cue is queried, so nobody has confirmed its times."
  })

  expect tab.is_disabled("Undo")
}
