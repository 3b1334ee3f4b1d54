# Cartoon Cue Sheet

A cue sheet lists every piece of music in an episode, and decides who gets the royalties. This page keeps one right while the picture is still being cut. It runs in the browser, with no server.

It's written in Stet, whose pages are experimental, and has only been tried in Chromium.

    stet run --watch    # serves it at http://127.0.0.1:8080, with Node 22.15 or later
    stet test           # runs the tests, and with --scripts real PDFs and long imports too
    stet prove          # proves the claims

## Using it

The first visit opens a made-up episode that has just been trimmed. Play with that, or choose **Begin your own**.

1. **Add cue** takes a composition, its use, and its start and end, typed as `01:02:03:04` or `01020304`. A composition's writers and publishers are entered once, however often it's heard, and can be copied from another. **Import a cue list** takes many cues at once, and **Add a credit** gives a late credit to many compositions. Both are described below.
2. **Record a recut** takes a trim or an inserted scene, and draws what it would do before you record it. Later cues shift, and those that it crosses are queried.
3. **Settle each query** on its yellow card. Confirm the new times, keep the old length, split the cue around the new scene, or enter other times.
4. **Mend any doubled cues** on their composition's red card. It says how many frames they share, and lets you edit or remove each.
5. **Cue sheet** prints the cues and each composition's total time, or downloads them as CSV. While any cue is queried or doubled, both mark it, and the printout is stamped as a draft.

Every printed page gives the episode's title, series and number, the stamp's words, and its place, as in "Page 2 of 14". The first also gives the date of printing. On paper each cue's end is below its start, so that the writers and publishers get over half of the width. **Print from Chromium,** version 131 or later, since other browsers may leave these out. The page's number is in the bottom margin, so keep the default margins. Chromium stops repeating the heading once it fills a quarter of the page, which takes over 800 characters of ordinary text.

The browser keeps one episode, and saves it at each change. **Episode → Save a copy** makes a file that you can open again. Undo goes back 200 changes, until the page is reloaded or another tab changes the episode.

While a tab has changes that aren't saved, as when storage is full, a warning stays at the foot of the window, or of an open form. It can't be dismissed, offers **Save a copy**, and is never printed. Each new change tries again, and the warning goes once the browser has what the tab shows. If another tab has saved meanwhile, this one stops saving, so that neither's work is written over. The warning then says so, and advises saving a copy and reloading. It says the same if the stored episode was cleared or damaged meanwhile.

If the browser's episode can't be read, the page says so and shows the sample. It offers that text for download, exactly as it was stored, until you choose **Discard** and say yes. Each different text has its own offer. A discarded one can come back if another tab still has changes that it couldn't save over it.

The page asks before Escape or leaving would lose what's typed in a form, and before leaving changes that couldn't be saved. It doesn't ask before Escape closes a form that only its buttons changed.

Another tab's change closes a form, and says so, only if it may outdate it:

| The other tab changes | These forms close |
|-|-|
| The episode's title, series or number, which may mean another episode | All but a new composition's |
| The rate, the picture or the recuts | A cue's, an import's, a recut's and the details |
| **Prepared by** or **Production company** | The details |
| A composition's title, or removes it | Its own, a late credit's, and that of a cue which has it or has chosen it |
| A composition's credits | Its own |
| A cue | Its own |

A new episode's form closes at any change. The page only knows an episode by its title, series and number. So correcting one of those closes forms too, and a late credit or a composition's form stays open over a new episode that has the same three and keeps the compositions. A tab with unsaved changes doesn't follow other tabs, so its forms stay open.

## Importing a cue list

**Import a cue list** takes the music editor's spreadsheet, pasted or from a UTF-8 file. It takes the page's own CSV too.

- **Row 1 names the columns,** in any order and capitals. Composition, Start and End are needed. Use, Role, Name, Society, Share %, Frame rate and Status are optional. Other columns, blank rows and spaces around cells are ignored. Tabs divide the cells if row 1 has one, and otherwise commas do.
- **A cell that may hide a cue stops the import.** Two stray quotation marks, such as dittos, make one cell of all that's between them. So a cell that runs over several lines is an error if it holds a time that stands alone between dividers or line breaks. The error names the row where it begins, and the column of its quotation mark. Other cells with line breaks are imported.
- **Times and shares are read as in the forms.** Uses and roles go by name, or uses by code. A blank use is background instrumental.
- **Rows become cues in three steps.** Those with the same composition, use and times are one cue, and with **Join clips** so are those of one composition and use that overlap or meet. If the list is timed to the cut before a recut, its cues then pass through that recut and all later ones, as if entered back then. Last, a cue is skipped if the episode already had one with that composition, use and times. The rest are added, even if doubled.
- **An existing composition keeps its credits,** and the preview warns if the list gives it others. A new one is spelled as in its first row, and takes the credits in its rows, where identical ones count once. Those with none share one set that you type or copy, unless you give them their own.
- **The preview** has each cue's final times and rows, whether it will be skipped, queried or doubled, each new composition's credits, and the sheet's stamp. It names the columns that are ignored, which doesn't stop the import.
- **Any error stops the whole import,** and all are listed, by row or by composition. They are a missing column, broken quoting, a cell that may hide a cue, an unknown use or role, anything that the forms would refuse, a cue outside its cut's picture, a new composition's side that doesn't total 100%, a Frame rate that isn't the episode's as the page writes it, and a Status that begins "Queried".

An import is all or nothing, only adds, and gives exactly what the preview showed. Importing the same list again with the same choices adds nothing. One Undo takes it back.

A thousand rows are previewed in under half a second. Importing them takes about a second if they make 250 cues, and four if they make 1,000. If all 1,000 overlap each other, the page takes 17 seconds to list that.

Where the ticket was silent:

- Two columns with the same known name are an error, since either could be meant. Blank rows may come before the names. A row with text only in ignored columns counts as blank, though it may get the warning below.
- An ignored column with no heading is named by its number, if it has any text. The page's own CSV has ignored columns too, such as Length.
- A quotation mark in the middle of a cell is text. A line break in a cell becomes a space. After a row with broken quoting, the next line counts as the next row.
- A real note is refused too if a time stands alone in it, even at its start or end, so put a word beside that time. A cell that's only a time and a line break is read. A time here is any four numbers with a colon or semicolon, or points or digits that make a time at some rate. Rows with no such time can still be taken into a cell, and a ditto mark never copies the cell above. Each line of a refused cell counts as a row.
- A line that has two times, and nothing under Start or End, gets a warning that names its row. That's how a cue looks if its cells have slipped, or if a stray quotation mark closes just before its times. It doesn't stop the import, since a sound list can look the same.
- A credit needs a role, and a role alone is no credit. "Queried" is matched in any capitals, but a Frame rate has to be exact, as in `24 fps`.
- The `'` that the CSV puts before a title such as `007` is only taken off if the list still has the column "Composition's total frames". In any other list, `'80s Montage` keeps its apostrophe.
- A composition that still has two identical credits doesn't come back from its CSV, since the two count once and fall short of 100%.
- A correction of the picture isn't logged, so it's taken to apply to earlier cuts too. A cue is within its cut's picture if the later recuts leave it within today's.

## Adding a late credit

**Add a credit**, beside Add composition, takes one name, role, society and share, read as in the composition form. Tick the compositions that get it, or tick them all at the head of the list.

- **The new credit comes last on its role's side,** with just that share. The others on that side shrink in proportion, to within 0.01, so 75 and 25 become 67.5 and 22.5 when a newcomer gets 10.
- **Nothing else changes:** no other composition, nothing on the other side, and no cue, query or recut.
- **Each ticked composition shows its old and new shares.** Saving gives exactly those, in all of them or in none. One Undo takes it back.
- **Nothing is saved** if nothing is ticked, if the share is 100, or if a ticked composition already has that name in that role. Names match as titles do, and the message names each such composition.

With 1,000 compositions, the form takes about a second to open, and another to save.

Where the ticket was silent:

- **Nobody's share shrinks to nothing.** If the others can't each keep 0.01 and stay within 0.01 of their proportion, nothing is saved, and the message names each such composition. Two writers can't share what a newcomer's 99.99 leaves.
- The odd hundredths go to the shares that are nearest to earning them, and in a tie to those listed first.
- The list follows another tab's change of shares. A composition that it adds isn't ticked.

## Settled by the owner

- **A cue is doubled if it shares a frame with another cue of its composition,** whatever their uses. That makes the sheet a draft, and can't be confirmed away. Such a cue can still be entered, saved and opened, and counts in full in its total.
- **Cues of different compositions may overlap,** as in a crossfade. The list points that out, each counts in full, and nothing is held up.
- **A cue that only meets the edge of a recut isn't queried.** An end is the first frame without the music, so such a cue loses no frame and gains none.
- **Correcting the picture's start or end isn't a recut.** It moves no cue and queries none, even if the picture really was edited.
- **Only Undo takes back a recut or a removal.** After a reload, a mistaken recut needs an opposite one, and both stay in the log.
- **Shares are exact to a hundredth of a percent.** Thirds are 33.34, 33.33 and 33.33. A piece with no publisher still needs a row, such as "Public domain" at 100%.
- **The forms refuse two identical credits,** and advise one row with their sum. That's taken to mean the very same name, role, society and share, apart from autocorrect's marks, as in an import. A saved episode with such a pair still opens.
- **"Save and confirm" clears a cue's query,** whatever was changed.
- **A late credit may leave two identical credits,** if they differed only by a little in their shares. They stay two rows, until the composition's form next asks for one.
- **Join clips starts ticked for any list,** and a cue that was settled with other times is offered again. The preview shows what would be doubled.
- **A long word in a title may break on paper.**
- **The CSV doesn't mark a date or time in words,** such as `March 1`, so a spreadsheet may change it.

## Where the brief was silent

- A cue that's trimmed away stays queried, with no length, until it's given new times or removed.
- The rates are 23.976, 24, 25, 30, and 29.97 with or without drop-frame. The rate is fixed once there's a cue or a recut. A length is written as the timecode that many frames after zero, so in drop-frame it's the frame counts that add up exactly, and a scene of one minute is typed as `00:01:00;02` or `1800f`.
- A time or a length is refused if it mixes points with colons or semicolons, as `01:00:31.5` does, or has a semicolon at any rate but drop-frame. The message says why. Points alone, digits alone and colons alone always count frames at the episode's rate, so `1.0.31.5` is frame 5, and a drop-frame list that has only colons isn't noticed in a non-drop episode, or the reverse. Choosing another rate in a drop-frame episode's form turns its semicolons into colons.
- Two compositions can't be given the same title, whatever its capitals, the width of its gaps, its invisible characters or what autocorrect did to its marks.
- Wherever titles or names are matched or searched, `…` matches `...`, en and em dashes match a hyphen, and curled and low quotation marks match straight ones. Nothing else of autocorrect's is undone, so `--` doesn't match a dash, nor `«` a quotation mark, and a space beside a dash still counts.
- A saved episode with two spellings of one title still opens, and they stay two compositions, whose cues aren't marked as doubling each other. An imported row goes to the one that's spelled as it is, capitals aside, or else to the one that the preview names.
- In the CSV, typed text that a spreadsheet would take for a formula, or for a number or a date in figures, such as episode `0107` or `1-07`, has a `'` before it.

## The rules, and what's proved

The rules are in site/src/rules, which has no vars or views. Those below are proved for every input. The proofs begin once a form or a cue list has been read, and end before the sheet is drawn. Reading and drawing are only tested.

**Times and credits**

- **Time is counted in whole frames.** At each rate, every frame of a day has one timecode, and every valid timecode has one frame.
- **Writers' shares and publishers' shares each total exactly 100%,** for every composition. An even split totals 100% too, and its shares differ by at most 0.01.
- **Every composition has a title of its own.** Each writer has a name and a writer's role, and each publisher has a name and a publisher's role.
- **A typed list of writers or publishers is refused if it has two identical credits.** An episode can still have such a pair, if it was saved with one, or if a late credit shrinks two shares to the same figure.
- **Every cue lies within the picture, and has a composition.**
- **An edit changes only what it names.** That covers adding, changing or removing a cue or a composition, and correcting the picture. A valid edit is accepted, and any other is refused and changes nothing.
- **A new episode keeps all of the compositions or none,** as asked.

**Recuts and queries**

- **A cue that crosses a recut is queried.** To cross is to lose a frame, or to have a scene put between two of its frames. A cue wholly after the recut moves by the recut's length and keeps its own length. One before it is unchanged.
- **A recut does no silent harm.** Music stays over the same pictures. No cue is lost or added, none changes length without a query, no query is cleared, and no credit changes. A recut that's refused changes nothing.
- **A query remembers the times that its cue had just before it was queried,** however many recuts then cross the cue or move it.
- **Keep old length gives back the last confirmed length,** from the cue's new start. It's offered whenever that's another length and fits in the picture, unless the cue was trimmed away.
- **Split around scene leaves out exactly the new scene,** wherever it has since moved, so the two halves add up to the last confirmed length. It's offered when one inserted scene is all that has crossed the cue.
- **Settling a query gives the cue just the times that were offered,** with the same composition and use. A split's second half becomes a cue of its own. Nothing else changes.

**Imports**

- **An import adds all of the cues and compositions that it's handed, or none.** It changes no cue, query, composition or recut that was there. It's accepted exactly if the new titles are free, and each cue has a composition and is within the picture. That every row of the list gets that far, or is pointed out, is only tested.
- **Merging clips loses no frame of music and makes none up,** for any composition and use. Joined cues of one composition and use never overlap or meet. Without joining, each clip keeps its times, and identical ones count once.
- **A cue timed to an earlier cut gets the times and query that it would have had** if it had been entered before those recuts.
- **A cue is marked to be skipped exactly if the episode had one** with that composition, use and times. Importing the same cues again adds none.

**Late credits**

- **A late credit goes to all of the chosen compositions or to none.** In each it comes last among the writers, or the publishers, exactly as given. No other composition, cue, query or recut changes.
- **The others on that side shrink in proportion.** They keep their names, roles, societies and order. No share grows or vanishes, and each is within 0.01 of its proportion. The other side doesn't change.
- **A late credit is refused for just three reasons.** A chosen composition has been removed, or already has that name in that role, or can't leave each of the others at least 0.01 and in proportion. So a share of 100 is always refused.

**The sheet**

- **The sheet lists each cue once,** numbered in order of start, with its own use, times and length, and its own composition's title, writers and publishers. It's marked as queried or doubled exactly if it is.
- **Each composition has one total,** with its own title and credits, how many cues it has, and the sum of their frames. It's marked as queried or doubled exactly if one of them is.
- **The sheet is ready exactly if it has cues, and none is queried or doubled.** So a ready sheet never pays one composition twice for the same frame. A draft's counts of queried and doubled cues are exact.

**Another tab's change**

These are about the rule that says whether a form stays open. That the page asks it at each change, with the right episodes and the chosen composition, is only tested, and so is the rest of the table above.

- **Only a new composition's form outlasts a change of the episode's title, series or number.**
- **A change of just Prepared by or Production company closes the details and a new episode's form, and no other.**
- **A cue's form never outlasts the renaming or removal of the composition that's chosen in it.**

**Every button and key**

These claims are at the top of site/src/app.stet, and cover any control that's added later too.

- **Only four things replace the whole episode:** Undo, Redo, beginning a new episode, and opening a copy. Discarding an unreadable text may save the open episode again. Every other change is an edit.
- **Only three edits clear a query:** answering on its card, saving its cue's form, and removing the cue. Each clears the query of that one cue alone.
- **No other edit loses a cue,** gives it another composition or use, or changes its length without a query.
- **Only three edits change or remove a composition:** saving the composition form, Remove in the list of compositions, and a late credit.
- **No edit changes the rate while there's a cue or a recut.**
- **Opening a copy asks first, unless it replaces the untouched sample.** It's proved that this step can't be bypassed. That the step tells the sample from your own work, and takes no for an answer, is only tested.
- **An unreadable text is only discarded after a yes to a question about that text.** It's only erased from a place that was just seen to hold it.

### Where the proofs stop

They don't cover a crash, or running out of memory. Those about buttons and keys rest on Stet's experimental model of a page. They say which form, card or list may take an action, but not which of its buttons does. The proofs also take the code's word for when a name is blank, and when two titles or names are the same.

These are only tested:

- **Text.** Reading and writing timecodes and shares, which notations are refused, and that the drop-frame numbering is the standard one. That titles and names which read the same match, autocorrected or not, and that a name which shows nothing is refused.
- **Forms and buttons.** That a form accepts what's valid and passes on what was typed, and that each button acts on its own cue or composition, with its own answer.
- **All that's shown or printed:** the stamp, the tables, the timeline, the recut's preview and diagram, the printout and the CSV. So is a doubled cue's card, with the cues that it names and the frames they share.
- **Each printed page's** heading and number, the date, and that names of ordinary length fit on a line. test/printed_pages.mjs reads them from Chromium's PDFs, on Letter and A4.
- **Reading a cue list.** That each row becomes a clip with its own composition, use and times, and whose credits each composition gets. Also the errors, that no row with a cue's times goes missing without an error or a warning, ignored columns and row numbers, and whether a row is within an earlier cut's picture.
- **Importing it.** That the import follows your choices of **Timed to** and **Join clips**, that it's handed just what its preview showed, and that any error stops it. test/long_list.mjs runs a thousand rows through the built page.
- **A late credit's form.** That the credit goes to the compositions that were ticked, with the shares that were shown. Also the refusal when nothing is ticked, which compositions a refusal names, and who gets an odd hundredth.
- **Copied credits** are those of the chosen composition.
- **Saving.** That a change is saved, that Undo and Redo bring back the right episode, and working in two tabs. Also the warning about unsaved changes, the questions before unsaved work is lost, and the warning on a new episode's form.
- **Unreadable texts.** That a save sets one aside and doesn't write over it, that each is offered and downloads unchanged, and that discarding one leaves the open episode as it was.

These are checked as the page runs:

- **A saved episode or a copy is checked each time it's read.** It's refused if a side's shares don't total 100%, if it breaks the rule above on titles, names and roles, or if a cue is outside the picture or has no composition. If that's the browser's own episode, it's offered for download. Titles that only look alike, and names that only look blank, are still read, but have to be changed before their composition can be saved again.
- **A copy is checked further.** It's refused if it has an unknown field, no title, no ids left to give out, or a query that doesn't follow from its recuts. It has no checksum, so an edit that leaves it consistent, such as deleting a query, goes unnoticed.
- **A save is refused if another tab has saved first,** and so is opening a copy. A browser has no lock, so two saves within a few milliseconds may still lose one.
- Each share is from 0.01% to 100%, no span ends before it starts, and a recut or a confirmed cue has at least one frame. Where that isn't proved, it's checked as the value is made.

## The code

In site/src, desk.stet holds the open episode and makes every change to it, unsaved.stet knows when that isn't saved, and unread.stet has the texts that couldn't be read. The `entry` files read what's typed, cue_list/ reads a list and previews its import, and views/ draws the page.

The page uses Stet's look, data table, undo, dialogs, toasts, tabs, menus, tooltips, shortcuts, combobox, file button and icons. It leaves these:

- extra/zoomable enlarges a picture both ways, but the timeline has to stretch only in time, and mark its ruler more finely as it does.
- extra/diff_view compares text, and a recut's before and after are spans of time.
- The data table's grid would edit a cue list cell by cell, but a list with broken quoting or a missing column has to be corrected as text.
- extra/sortable and extra/panes have no job here, since timecode orders the cues and the page is one column.
- A toast can be dismissed, so the warning about unsaved changes isn't one.
- The combobox's MultiSelect has no place for each writer's role, society and share, or for a ticked composition's old and new shares.
