# Reviews

## 2027-01-08, of commit 63323f0

I drove the built page in Chromium, and tried:

- About 300 random steps in drop-frame, against a frame-by-frame model: cues, recuts, answers, imports timed to earlier cuts, late credits, Undo, Redo, and getting back a saved copy. The sheet's lines and totals always agreed with it.
- Double clicks, a held Enter, Undo's keys behind a form, two tabs, Back to a page that another tab had outdated, full storage, and a copy that was cut short.
- Odd shares, times, headings and quoting in a list, and 44 odd titles and names through the CSV and back. All 44 came back as typed.
- PDFs with 1,000 cues, 300 compositions, 40 writers and very long names. No row was lost. With 1,000 compositions, a late credit, a recut and Undo each took under five seconds.

### Bugs

**1. Ditto marks in a cue list lose cues, with no error or warning.** In the sample, confirm cues 4 and 5, and import this. It's the same with tabs in place of the commas.

    Composition,Start,End,Notes
    Jam Today!,01:00:31:00,01:00:32:00,reprise
    Jam Today!,01:00:33:00,01:00:34:00,"
    Lament for Tuba,01:00:35:00,01:00:40:00,"

- **The right answer** is three cues, with "Lament for Tuba" at 420 frames, or else an error or a warning about rows 3 and 4. SPEC.md has the sheet account for every piece of music, and README.md says that other columns are ignored and that broken quoting stops an import. With only one of the two marks, it does stop.
- **The page** previews "2 cues to add, 0 to skip", and only says that "Notes" is ignored. Row 4 is nowhere. After the import, "Lament for Tuba" still has 300 frames, and the stamp is "All cues confirmed". A list of 21 rows with 20 dittos gives 11 cues. Likewise, a note that begins `"Look out` and a later one that ends `the 12"` lose every row after the first, up to and including the second.
- Strictly, such text can be read as one quoted note that holds the later rows. But nobody means that, and the music goes unpaid.

**2. The CSV doesn't protect a title that looks like a date or a time in words.** This one is small. Rename "Lament for Tuba" to `March 1`, and download the CSV.

- **The right answer** is `'March 1`. README.md says that typed text which a spreadsheet would change has a `'` before it, and Excel turns this into a date.
- **The page** writes a bare `March 1`, and likewise `May 5`, `Dec-1` and `9 AM`, though it marks `3-4`, `12:30` and `TRUE`. I saw the CSV, but had no spreadsheet to open it in.

### For the owner to decide

1. **Should a time in another notation be refused, or get a warning?** In a 29.97 non-drop episode, a list's drop-frame times `01:00:50;00` to `01:01:10;00` are imported as 600 frames, where the editor meant 598. At 24 fps, `01:00:31.5` is read as frame 5, and not as half a second. Neither gets a warning.
2. **Should a late credit be allowed to leave two identical credits?** README.md names this gap. Give one composer 33.34 and 33.33, and another 33.33, and add a newcomer at 10. The first then has 30 twice. The sheet is right, but its CSV is refused in a new episode: "Writers' shares total 70%".
3. **Should the warning about unsaved changes stay on the screen?** With the browser's storage full, "Your changes couldn't be saved on this device" shows once. After Dismiss, the next cue isn't saved either, and nothing says so until she leaves the page. If another tab saves meanwhile, this tab doesn't show that change, and still can't save once there's room.
4. **May a title be broken in the middle of a word on paper?** The printed cue list gives titles about 14 letters a line, as in "Misunderstandi / ngs", even when the credits' columns are nearly empty. Nothing is cut off.

## 2027-01-08, second review, of commit 7b88034

The code is as the review above found it, so its bugs and questions stand. I drove the built page in Chromium with real mouse and key events, and looked where that review didn't:

- **Keeping work.** Killing the browser as soon as 0.2 seconds after a change, blocked storage, an unreadable episode through reloads and Discard, all 200 steps of Undo and Redo, and copies with a repeated id, a third decimal, a byte-order mark or their text twice. No saved work was lost, and only the sound copy opened.
- **Forms.** Repeated Escape, a form within a form, suggested names, Japanese typing, removing and copying credits, shift-click on ticks, and choosing the same file twice. Also what an open form does when a second tab changes something else.
- **Times and lists.** A recut and a split at the last frame of the day, at 23.976, 25, 29.97 non-drop and 30. The page's own CSV imported back into its episode, a list imported after its query was settled, and twelve pairs of titles that look alike.
- **Screen and paper.** Searching and sorting, widths from 320 pixels, and three other locales. PDFs made during a search, under a form, in dark mode, with large browser fonts, and with Hebrew and Arabic titles. No figure was wrong or missing. All 300 rows of a long preview could be reached, and with 2,000 compositions no step took over eight seconds.

### Bugs

**1. A harmless change in another tab closes a form, and loses what was typed.** This one is small. Open the sample in two tabs. In the first, choose **Import a cue list**, paste this, and give it shared credits, but don't import yet. In the second, choose **Episode → Edit details**, change **Prepared by** to `Nora A. Quill`, and save.

    Composition,Start,End
    New One,01:00:31:00,01:00:32:00

- **The right answer** is that the import stays open. README.md says that another tab's change "closes a form only if it outdates it", and no time, title or credit in the list depends on who prepared the sheet.
- **The page** closes it without asking, and says "The episode changed in another tab, so the form was closed." The list and the typed credits are gone when she opens it again. The same change closes a half-typed recut or an edit of a cue. Renaming "Lament for Tuba" likewise closes a new cue of "Jam Today!".

### For the owner to decide

1. **Should titles match if they differ only as autocorrect would change them?** Curled quotation marks match straight ones, but `Wait…` doesn't match `Wait...`, nor `Jam – Reprise` `Jam - Reprise`, nor `„Jam“` `"Jam"`. In the sample, confirm cues 4 and 5, and rename "Jam Today!" to `Wait...`. Import `Wait…` as VV from `01:01:55:00` to `01:03:05:06`, with copied credits. The preview does list it as a new composition. The sheet then has two totals of 1,686 frames for the same music, and says "All cues confirmed".
2. **Should Join clips start unticked for the page's own CSV?** In the sample, confirm cues 4 and 5, and add "Tiptoe to the Pantry" from `01:01:38:00` to `01:01:45:00`, where it meets cue 2. Download the CSV, and import it into the same episode. The preview joins the two, and offers that as a third cue over both, with "Draft: 3 cues doubled". That follows README.md, but she'd expect every row to be skipped.
3. **Should an import skip a row whose query she has already settled?** In the sample, choose **Keep old length** for cue 5. Import `Lament for Tuba` as VI at its first times, `01:04:30:00` to `01:04:48:12`, timed to the cut before recut 1. The preview offers it again, queried and doubled. So an editor's updated list brings back cues that she settled with other times.
4. **Should a late credit's form close when another tab begins a new episode?** If that episode keeps the compositions, the form stays open with its ticks, and **Save credit** changes the new episode's shares. The form doesn't name its episode, and the one that she meant gets nothing.
