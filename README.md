# Cartoon Cue Sheet

A cartoon can't be delivered without a cue sheet, which lists its music and decides who gets the royalties. This page keeps one right while the picture is still being cut.

You enter each *cue*, which is one use of a *composition* from a start to an end. When you record a *recut*, which is a trim or an inserted scene, the page shifts the later cues and *queries* those that it crosses. Once you've settled the queries, it prints the sheet with each composition's total time.

The page runs in the browser, with no server. It's written in Stet, whose pages are experimental, and has only been tried in Chromium.

    stet run --watch    # serves it at http://127.0.0.1:8080, with Node 22.15 or later
    stet test           # runs the tests, and with --scripts real PDFs and long imports too
    stet prove          # proves the claims

## An example

Times are hours, minutes, seconds and frames. The first visit opens a made-up episode to play with, and this example starts there.

1. Choose **Begin your own**. Type `Pilot` as the **Episode title** and `01:02:00:00` as the **End of picture**, and choose **Begin episode**. It's two minutes long, at 24 frames a second.
2. Choose **Import a cue list**, and paste this:

   ```
   Composition,Use,Start,End
   Sunrise,MT,01:00:00:00,01:00:20:00
   Chase,BI,01:00:30:00,01:01:00:00
   Sunrise,ET,01:01:40:00,01:02:00:00
   ```

3. Choose **Give shared credits**. Name the writer `Ada Quill` and the publisher `Acme Music`, and choose **Save credits** and then **Import**.
4. Choose **Record a recut**. Type `01:00:40:00` as the trim's **Start** and `01:00:45:00` as its **End**, and choose **Record recut**. Cue 3 moves five seconds earlier, and a yellow card says that cue 2 is 120 frames shorter.
5. Choose **Confirm new times** on that card, and open **Cue sheet**. It's stamped "All cues confirmed", and has these totals:

   | Composition | Heard in cues | Total time | Frames |
   |-|-|-|-|
   | Chase | 2 | 00:00:25:00 | 600 |
   | Sunrise | 1, 3 | 00:00:40:00 | 960 |

From there you can print the sheet, or download it as CSV. **Add cue** enters a single cue by hand.

## What is proved, and what is only tested

It's proved, for every input, that each composition's shares total exactly 100%, that a recut queries every cue that it crosses and keeps the length of the rest, and that the sheet's lines and totals are those of the cues. Each subject below says which of its rules are proved.

The proofs begin once a form or a cue list has been read, and end before the sheet is drawn. So reading what you type, all that's shown, printed or downloaded, and saving are only tested. So is that each button acts on its own cue or composition. A few limits, such as the 200 steps of Undo, have only been tried by hand.

The proofs don't cover a crash, or running out of memory. They take the code's word for when a name is blank, and when two titles or names match. The proofs of what the page's controls can do also cover any control that's added later, and rest on Stet's experimental model of a page. They say which form, card or list may take an action, but not which of its buttons does.

Some rules are also checked as the page runs, where they aren't proved. A share is from 0.01% to 100%, nothing ends before it starts, and a recut or a confirmed cue has at least one frame. A saved episode is checked each time it's read.

## The rules

### Times

These rules are proved:

- Time is counted in whole frames. At each rate, every frame of a day has one timecode, and every valid timecode has one frame.
- No edit changes the rate while there's a cue or a recut.

These are only tested:

- The rates are 23.976, 24, 25, 30, and 29.97 with or without standard drop-frame. An end is the first frame without the music.
- A time is typed as `01:02:03:04`, `1.2.3.4` or `01020304`. All three count frames at the episode's rate, so `1.0.31.5` is frame 5. A list that has only colons isn't noticed if it's in drop-frame and the episode isn't, or the reverse.
- A time or a length is refused, with the reason, if it mixes points with colons or semicolons, as `01:00:31.5` does, or has a semicolon at any rate but drop-frame. Choosing another rate in a drop-frame episode's form turns its semicolons into colons.
- A length is written as the timecode that many frames after zero. So in drop-frame it's the frame counts that add up exactly, and a scene of one minute is typed as `00:01:00;02` or `1800f`.

### Episodes, cues and compositions

These rules are proved:

- Every cue lies within the picture, and has a composition. Every composition has a title of its own.
- Writers' shares and publishers' shares each total exactly 100%. Each credit has a name, and a role on its own side. An even split totals 100% too, and its shares differ by at most 0.01.
- A typed list of writers or publishers is refused if it has two identical credits.
- Adding, changing or removing a cue or a composition changes only what it names. So does correcting the picture's start or end, which isn't a recut, and moves and queries no cue even if the picture really was edited. A valid edit is accepted, and any other is refused and changes nothing.
- Only its own form, Remove in the list of compositions and a late credit change or remove a composition.
- Only Undo, Redo, beginning a new episode and opening a copy replace the whole episode, though discarding an unreadable text may save the open one again. Every other change is an edit.
- A new episode keeps all of the compositions or none, as asked.

These are only tested:

- A composition's credits are entered once, however often it's heard, and can be copied from another.
- Shares are exact to a hundredth of a percent, so thirds are 33.34, 33.33 and 33.33. A composition with no publisher still needs a row, such as "Public domain" at 100%.
- In place of two identical credits, the form advises one row with their sum. An episode can still have such a pair, if it was saved with one or a late credit shrinks two shares to the same figure. It opens, and they stay two rows until the composition's form next asks for one.
- The page asks before Escape or leaving would lose what's typed in a form. It doesn't ask before Escape closes a form that only its buttons changed. A new episode's form warns of the work that it replaces.

### Matching titles and names

These rules are only tested:

- Wherever titles or names are matched or searched, autocorrect's marks match their plain spellings. So `…` matches `...`, en and em dashes match a hyphen, and curled and low quotation marks match straight ones. Nothing else is undone, so `--` doesn't match a dash, nor `«` a quotation mark, and a space beside a dash still counts.
- Two titles also match whatever their capitals, the width of their gaps or their invisible characters. So do two names in a late credit. A title or a name that shows nothing is refused.
- Two credits are identical only if they have the very same name, role, society and share, apart from autocorrect's marks. So capitals count there.
- A saved episode still opens if it has titles that only look alike, or names that only look blank, but they have to be changed before their composition can be saved again. Two such titles stay two compositions, whose cues don't double each other. An imported row goes to the one that's spelled as it is, capitals aside, or else to the one that the preview names.

### Recuts and queries

These rules are proved:

- A cue is queried if it crosses a recut, which means that it loses a frame or has a scene put between two of its frames. One that only meets the recut's edge isn't. A cue wholly after the recut moves by the recut's length and keeps its own, and one before it is unchanged.
- A recut keeps the music over the same pictures. It loses or adds no cue, clears no query and changes no credit. One that's refused changes nothing.
- A query remembers the times that its cue had just before it was queried, however many recuts then cross the cue or move it.
- On the query's card, **Confirm new times** keeps the cue as it now is. It's offered unless the cue was trimmed away.
- **Keep old length** gives back the length from before the query, from the cue's new start. It's offered whenever that's another length and fits in the picture, unless the cue was trimmed away.
- **Split around scene** leaves out exactly the new scene, wherever it has since moved, so the halves add up to the old length. It's offered when one inserted scene is all that has crossed the cue.
- Answering a query gives the cue just the times that were offered, with the same composition and use. A split's second half becomes a cue of its own, and nothing else changes.
- Only three edits clear a query: answering on its card, saving its cue's form, and removing the cue. Each clears that one cue's alone. No other edit loses a cue, gives it another composition or use, or changes its length without a query.

These are only tested:

- A recut's form draws what it would do before you record it.
- **Enter other times** opens the cue's form, where **Save and confirm** clears the query, whatever was changed. A cue that's trimmed away stays queried, with no length, until it's given new times or removed.
- Only Undo takes back a recut or a removal. After a reload, a mistaken recut needs an opposite one, and both stay in the log.

### The sheet

A cue is *doubled* if it shares a frame with another cue of its composition, whatever their uses. These rules are proved:

- The sheet lists each cue once, numbered in order of start, with its own use, times and length, and its own composition's title and credits. It's marked as queried or doubled exactly if it is.
- Each composition has one total, with its title and credits, how many cues it has, and the sum of their frames. Cues that overlap each count in full. The total is marked as queried or doubled exactly if one of its cues is.
- The sheet is ready exactly if it has cues, and none is queried or doubled. So a ready sheet never pays one composition twice for the same frame. A draft's counts of queried and doubled cues are exact.

These are only tested:

- A doubled cue can be entered, saved and opened, but can't be confirmed away. Its composition's red card says how many frames the cues share, and lets you edit or remove each. Cues of different compositions may overlap, as in a crossfade. The list points that out, and nothing is held up.
- The printout and the CSV mark queried and doubled cues, and the printout is stamped as a draft until the sheet is ready.
- Every printed page gives the episode's title, series and number, the stamp's words, and its place, as in "Page 2 of 14". The first also gives the date of printing. Each cue's end is below its start, so that the credits get over half of the width. Names of ordinary length fit on a line, on Letter and A4, but a long word in a title may break.
- **Print from Chromium,** version 131 or later, since other browsers may leave out the heading and the page's number. That number is in the bottom margin, so keep the default margins. Chromium stops repeating the heading once it fills a quarter of the page, which takes over 800 characters of ordinary text.
- The CSV puts a `'` before typed text that a spreadsheet would take for a formula, or for a number or a date in figures, such as episode `0107` or `1-07`. It doesn't mark a date or time in words, such as `March 1`, so a spreadsheet may change that.

### Importing a cue list

**Import a cue list** takes the music editor's spreadsheet or the page's own CSV, pasted or from a UTF-8 file. Its rows become cues in three steps, and each step is proved:

1. Rows with the same composition, use and times become one cue. With **Join clips**, so do those of one composition and use that overlap or meet, and otherwise each keeps its times. No frame of music is lost or made up.
2. If the list is **Timed to** the cut before a recut, each cue gets the times and query that it would have had if it had been entered back then.
3. A cue is skipped exactly if the episode already has one with that composition, use and times, so importing the same cues again adds none.

It's also proved that an import adds all of the cues and compositions that it's handed, or none, and changes nothing that was there. It's accepted exactly if the new titles are free, and each cue has a composition and is within the picture.

The rest is only tested, including that each row gives its own composition, use and times, that the import follows your choices, and that no row with a cue's times goes missing without an error or a warning.

**The list is read like this:**

- The first row that isn't blank names the columns, in any order and capitals. Composition, Start and End are needed. Use, Role, Name, Society, Share %, Frame rate and Status are optional. Tabs divide the cells if that row has one, and otherwise commas do.
- Other columns, blank rows and spaces around cells are ignored, and so is a row with text only in ignored columns. A line break in a cell becomes a space. A quotation mark in the middle of a cell is text, and a ditto mark never copies the cell above.
- Times and shares are read as in the forms. Roles go by name, and uses by name or code. A blank use is background instrumental. A credit needs a role, and a role alone is no credit.
- The `'` that the CSV puts before a title such as `007` is only taken off if the list still has the column "Composition's total frames". In any other list, `'80s Montage` keeps its apostrophe.
- An existing composition keeps its credits. A new one is spelled as in its first row, and takes the credits in its rows. Those with none share one set that you type or copy, unless you give them their own.
- Identical credits count once. So a composition that has such a pair falls short of 100%, and doesn't come back from its own CSV.

**The preview** has each cue's final times and rows, whether it will be skipped, queried or doubled, each new composition's credits, and the sheet's stamp. The import gives exactly that, doubled cues included, and one Undo takes it back. **Join clips** starts ticked for any list, and a cue that you settled with other times is offered again.

**Any of these errors stops the whole import,** and all are listed, by row or by composition:

- A needed column is missing, or two have the same known name.
- A row's quoting is broken. The next line then counts as the next row.
- A row has an unknown use or role, or anything that the forms would refuse, or a new composition's side doesn't total 100%.
- A cue is outside its cut's picture. A correction of the picture isn't logged, so a cue is within an earlier cut's if the later recuts leave it within today's.
- A Frame rate isn't exactly the episode's as the page writes it, as in `24 fps`, or a Status begins "Queried", in any capitals.
- A cell may hide a cue. Two stray quotation marks, such as dittos, make one cell of all that's between them. So a cell of several lines is refused if a time stands alone in it, between dividers or line breaks or at either end, unless that time is all it has. The error names the row where the cell begins and the column of its quotation mark, and each of its lines counts as a row. If it's a real note, put a word beside the time. A time here is any four numbers with a colon or semicolon, or points or digits that make a time at some rate. Rows with no such time can still be taken into a cell.

**These get a warning, and don't stop the import:**

- A line has two times, and nothing under Start or End. That's how a cue looks if its cells have slipped, or a stray quotation mark closes just before its times, but a sound list can look the same. The warning names the row.
- A column is ignored, as some of the page's own CSV are. One with no heading is named by its number, if it has any text.
- The list gives an existing composition other credits.

A thousand rows are previewed in under half a second. Importing them takes about a second if they make 250 cues, and four if they make 1,000. If all 1,000 overlap each other, the page takes 17 seconds to list that.

### Late credits

**Add a credit**, beside Add composition, gives one name, role, society and share to the compositions that you tick. These rules are proved:

- The credit goes to all of the chosen compositions or to none. In each it comes last on its role's side, exactly as given. The other side doesn't change, and nor does any other composition, cue, query or recut.
- The others on that side shrink in proportion, to within 0.01, so 75 and 25 become 67.5 and 22.5 when a newcomer gets 10. They keep their names, roles, societies and order, and no share grows or vanishes.
- The credit is refused just if a chosen composition has been removed, already has that name in that role, or can't leave each of the others at least 0.01 and in proportion. So a share of 100 is always refused, and two writers can't share what a newcomer's 99.99 leaves.

These are only tested:

- The credit is read as in the composition form. You can tick all the compositions at the head of the list, and nothing is saved if none is ticked. A refusal names each composition that's in the way.
- Each ticked composition shows its old and new shares. Saving gives exactly those, and one Undo takes them all back.
- The odd hundredths go to the shares that are nearest to earning them, and in a tie to those listed first.
- The list follows another tab's change of shares. A composition that the other tab adds isn't ticked.

With 1,000 compositions and as many cues, the form takes two or three seconds to open, and three or four to save.

### Saving and copies

These rules are proved:

- Opening a copy asks first, unless it replaces the untouched sample. That this step tells the sample from your own work, and takes no for an answer, is only tested.
- An unreadable text is only discarded after a yes to a question about that text, and only erased from a place that was just seen to hold it.

These are only tested:

- The browser keeps one episode, and saves it at each change. **Episode → Save a copy** makes a file that you can open again. Undo goes back 200 changes, until the page is reloaded or another tab changes the episode.
- While a tab has changes that aren't saved, as when storage is full, it asks before you leave, and a warning stays at the foot of the window or of an open form. The warning can't be dismissed, offers **Save a copy**, and is never printed. Each new change tries again, and the warning goes once the browser has what the tab shows.
- A saved episode or a copy is refused if a side's shares don't total 100%, a title is blank or repeated, a credit has no name or the other side's role, or a cue is outside the picture or has no composition.
- A copy is also refused if it has an unknown field, no title, no ids left to give out, or a query that doesn't follow from its recuts. It has no checksum, so an edit that leaves it consistent, such as deleting a query, goes unnoticed.
- If the browser's episode can't be read, the page says so and shows the sample. A save sets that text aside, and the page offers it for download, exactly as it was stored, until you choose **Discard** and say yes. Each different text has its own offer. Discarding one leaves the open episode as it was, though the text can come back if another tab still has changes that it couldn't save over it.

### Working in two tabs

Another tab's change closes a form, and says so, only if it may outdate it:

| The other tab changes | These forms close |
|-|-|
| The episode's title, series or number | All but a new composition's |
| The rate, the picture or the recuts | A cue's, an import's, a recut's and the details |
| **Prepared by** or **Production company** | The details |
| A composition's title, or removes it | Its own, a late credit's, and that of a cue which has it or has chosen it |
| A composition's credits | Its own |
| A cue | Its own |
| Anything | A new episode's |

It's proved that the rule behind this table closes just those forms when the title, series or number changes, or when only Prepared by or Production company does. It's also proved that it closes a cue's form if the chosen composition is renamed or removed. The rest of the table is only tested, and so is that the page applies it at each change. So are these rules:

- An episode is known by its title, series and number. So correcting one of those closes forms too, and a late credit's or a composition's form stays open over a new episode that has the same three and keeps the compositions.
- A save is refused if another tab has saved first, and so is opening a copy. A browser has no lock, so two saves within a few milliseconds may still lose one.
- A tab with unsaved changes doesn't follow other tabs, so its forms stay open. If another tab saves meanwhile, this one stops saving, so that neither's work is written over. Its warning then says so, and advises saving a copy and reloading. The same happens, with the same warning, if the stored episode is cleared or damaged meanwhile.

## The code

The code is in site/src.

| Place | What it holds |
|-|-|
| rules/ | The proved rules, with no vars or views. names.stet explains each way that titles and names are compared. |
| app.stet | The page, and the claims about all of its controls. |
| desk.stet, open_sheet.stet | Every edit of the open episode, and its sheet's figures. |
| saving.stet, history.stet | All that's in the browser's storage, and Undo. |
| forms.stet | Which form is open, and when another tab closes it. |
| The `entry` files, wording.stet | Reading what's typed, and putting times and the stamp into words. |
| cue_list/ | Reading a list and previewing its import. listing.stet and preview.stet call the rest. |
| views/ | All that's drawn. |

A subject's tests are beside its code. The page tests share steps.tests and readings.tests, and app.tests runs the example above. test/printed_pages.mjs reads Chromium's PDFs, and test/long_list.mjs runs a thousand rows through the built page.

The page uses Stet's look, data table, undo, dialogs, toasts, tabs, menus, tooltips, shortcuts, combobox, file button and icons. It leaves these:

- extra/zoomable enlarges a picture both ways, but the timeline has to stretch only in time, and mark its ruler more finely as it does.
- extra/diff_view compares text, and a recut's before and after are spans of time.
- The data table's grid would edit a cue list cell by cell, but a list with broken quoting or a missing column has to be corrected as text.
- extra/sortable and extra/panes have no job here, since timecode orders the cues and the page is one column.
- A toast can be dismissed, so the warning about unsaved changes isn't one.
- The combobox's MultiSelect has no place for each writer's role, society and share, or for a ticked composition's old and new shares.
