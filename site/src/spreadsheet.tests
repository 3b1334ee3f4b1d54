// The claims stop at the sheet's lines, so these read back every cell that the CSV makes of them.
import ./rules/composition { Composition, Split }
import ./rules/cue { Cue }
import ./rules/episode { Details }
import ./rules/examples { all_to, cue_at, episode_with, trim }

test "each row of the CSV has its own cue, total and credit" {
  var episode = episode_with([cue_at(1500, 1530), cue_at(1000, 1100)])
  episode.details = Details { series: "Moles", title: "Pilot", number: "7" }
  writers = Split([
    Credit { name: "Bo, Jr.", role: :composer, society: "BMI", share: 60 },
    Credit { name: "Zoë", role: :lyricist, society: "PRS", share: 40 },
  ])
  publishers = Split([Credit { name: "Dig", role: :sub_publisher, society: "GEMA", share: 100 }])
  episode.replace_composition(2, Composition(`The "Hole"`, writers, publishers))
  episode.add_cue(Cue { ..cue_at(1200, 1250, composition_id: 2), usage: :visual_vocal })
  episode.record(trim(1240, 1250))

  header = "Moles,Pilot,7,24 fps"
  first = "{header},1,Confirmed,Waltz,BI,00:00:41:16,00:00:45:20,00:00:04:04,100,130"
  second = "{header},2,Queried,\"The \"\"Hole\"\"\",VV,00:00:50:00,00:00:51:16,00:00:01:16,40,40"
  third = "{header},3,Confirmed,Waltz,BI,00:01:02:02,00:01:03:08,00:00:01:06,30,130"
  expect to_csv(episode).lines()[1..] == [
    "{first},Composer,Ada,,100.00",
    "{first},Publisher,Acme,,100.00",
    "{second},Composer,\"Bo, Jr.\",BMI,60.00",
    "{second},Lyricist,Zoë,PRS,40.00",
    "{second},Sub-publisher,Dig,GEMA,100.00",
    "{third},Composer,Ada,,100.00",
    "{third},Publisher,Acme,,100.00",
  ]
}

test "typed text that looks like a number or a date is marked, so that a spreadsheet keeps it" {
  typed = each("0107", "1-07", "1E05", "3/4")
  var episode = episode_with([cue_at(1000, 1100)])
  episode.details = Details { series: typed, title: typed, number: typed }
  writers = Split([Credit { name: typed, role: :composer, society: typed, share: 100 }])
  episode.replace_composition(1, Composition(typed, writers, all_to("Acme", :publisher)))

  kept = "'{typed}"
  expect to_csv(episode).lines()[1].replace("\"", "")
    == "{kept},{kept},{kept},24 fps,1,Confirmed,{kept},BI,00:00:41:16,00:00:45:20,00:00:04:04,"
      + "100,100,Composer,{kept},{kept},100.00"
}
