# Cartoon Cue Sheet

A cue sheet lists every piece of music in an episode, and decides who gets the royalties. This page keeps one right while the picture is still being cut. It runs in the browser, with no server.

It's written in Stet, whose pages are experimental, and has only been tried in Chromium.

    stet run --watch    # serves it at http://127.0.0.1:8080, with Node 22.15 or later
    stet test           # runs the tests, and with --scripts real PDFs and long imports too
    stet prove          # proves the claims

## Using it

The first visit opens a made-up episode that has just been trimmed. Play with that, or choose **Begin your own**.

1. **Add cue** takes a composition, its use, and its start and end, typed as `01:02:03:04` or `01020304`. A composition's writers and publishers are entered once, however often it's heard, and can be copied from another. **Import a cue list** takes many cues at once, and **Add a credit** gives a late credit to many compositions. Both are described below.
2. **Record a recut** takes a trim or an inserted scene, and draws what it would do before you record it. Later cues shift, and those that it crosses are queried.
3. **Settle each query** on its yellow card. Confirm the new times, keep the old length, split the cue around the new scene, or enter other times.
4. **Mend any doubled cues** on their composition's red card. It says how many frames they share, and lets you edit or remove each.
5. **Cue sheet** prints the cues and each composition's total time, or downloads them as CSV. While any cue is queried or doubled, both mark it, and the printout is stamped as a draft.

Every printed page gives the episode's title, series and number, the stamp's words, and its place, as in "Page 2 of 14". The first also gives the date of printing. On paper each cue's end is below its start, so that the writers and publishers get over half of the width. **Print from Chromium,** version 131 or later, since other browsers may leave these out. The page's number is in the bottom margin, so keep the default margins. Chromium stops repeating the heading once it fills a quarter of the page, which takes over 800 characters of ordinary text.

The browser keeps one episode, and saves it at each change. **Episode → Save a copy** makes a file that you can open again. Undo goes back 200 changes, until the page is reloaded or another tab changes the episode.

If the browser's episode can't be read, the page says so and shows the sample. It offers that text for download, exactly as it was stored, until you choose **Discard** and say yes. Each different text has its own offer. A discarded one can come back if another tab still has changes that it couldn't save over it.

The page asks before Escape or leaving would lose what's typed in a form, and before leaving changes that couldn't be saved. It doesn't ask before Escape closes a form that only its buttons changed. Another tab's change closes a form only if it outdates it, as a recut does a cue's times.

## Importing a cue list

**Import a cue list** takes the music editor's spreadsheet, pasted or from a UTF-8 file. It takes the page's own CSV too.

- **Row 1 names the columns,** in any order and capitals. Composition, Start and End are needed. Use, Role, Name, Society, Share %, Frame rate and Status are optional. Other columns, blank rows and spaces around cells are ignored. Tabs divide the cells if row 1 has one, and otherwise commas do.
- **Times and shares are read as in the forms.** Uses and roles go by name, or uses by code. A blank use is background instrumental.
- **Rows become cues in three steps.** Those with the same composition, use and times are one cue, and with **Join clips** so are those of one composition and use that overlap or meet. If the list is timed to the cut before a recut, its cues then pass through that recut and all later ones, as if entered back then. Last, a cue is skipped if the episode already had one with that composition, use and times. The rest are added, even if doubled.
- **An existing composition keeps its credits,** and the preview warns if the list gives it others. A new one is spelled as in its first row, and takes the credits in its rows, where identical ones count once. Those with none share one set that you type or copy, unless you give them their own.
- **The preview** has each cue's final times and rows, whether it will be skipped, queried or doubled, each new composition's credits, and the sheet's stamp. It names the columns that are ignored, which doesn't stop the import.
- **Any error stops the whole import,** and all are listed, by row or by composition. They are a missing column, broken quoting, an unknown use or role, anything that the forms would refuse, a cue outside its cut's picture, a new composition's side that doesn't total 100%, a Frame rate that isn't the episode's as the page writes it, and a Status that begins "Queried".

An import is all or nothing, only adds, and gives exactly what the preview showed. Importing the same list again with the same choices adds nothing. One Undo takes it back.

A thousand rows are previewed in under half a second. Importing them takes about a second if they make 250 cues, and four if they make 1,000. If all 1,000 overlap each other, the page takes 17 seconds to list that.

Where the ticket was silent:

- Two columns with the same known name are an error, since either could be meant. Blank rows may come before the names. A row with text only in ignored columns counts as blank.
- An ignored column with no heading is named by its number, if it has any text. The page's own CSV has ignored columns too, such as Length.
- A quotation mark in the middle of a cell is text. A line break in a cell becomes a space. After a row with broken quoting, the next line counts as the next row.
- A credit needs a role, and a role alone is no credit. "Queried" is matched in any capitals, but a Frame rate has to be exact, as in `24 fps`.
- The `'` that the CSV puts before a title such as `007` is only taken off if the list still has the column "Composition's total frames". In any other list, `'80s Montage` keeps its apostrophe.
- A composition that still has two identical credits doesn't come back from its CSV, since the two count once and fall short of 100%.
- A correction of the picture isn't logged, so it's taken to apply to earlier cuts too. A cue is within its cut's picture if the later recuts leave it within today's.

## Adding a late credit

**Add a credit**, beside Add composition, takes one name, role, society and share, read as in the composition form. Tick the compositions that get it, or tick them all at the head of the list.

- **The new credit comes last on its role's side,** with just that share. The others on that side shrink in proportion, to within 0.01, so 75 and 25 become 67.5 and 22.5 when a newcomer gets 10.
- **Nothing else changes:** no other composition, nothing on the other side, and no cue, query or recut.
- **Each ticked composition shows its old and new shares.** Saving gives exactly those, in all of them or in none. One Undo takes it back.
- **Nothing is saved** if nothing is ticked, if the share is 100, or if a ticked composition already has that name in that role. Names match as titles do, and the message names each such composition.

With 1,000 compositions, the form takes about a second to open, and another to save.

Where the ticket was silent:

- **Nobody's share shrinks to nothing.** If the others can't each keep 0.01 and stay within 0.01 of their proportion, nothing is saved, and the message names each such composition. Two writers can't share what a newcomer's 99.99 leaves.
- The odd hundredths go to the shares that are nearest to earning them, and in a tie to those listed first.
- Shrinking can make two credits identical, if they differed only by a little in their shares. They stay two rows, until the composition's form next asks for one.
- The list follows another tab's change of shares. The form closes if that tab removes or renames a composition, and one that it adds isn't ticked.

## Settled by the owner

- **A cue is doubled if it shares a frame with another cue of its composition,** whatever their uses. That makes the sheet a draft, and can't be confirmed away. Such a cue can still be entered, saved and opened, and counts in full in its total.
- **Cues of different compositions may overlap,** as in a crossfade. The list points that out, each counts in full, and nothing is held up.
- **A cue that only meets the edge of a recut isn't queried.** An end is the first frame without the music, so such a cue loses no frame and gains none.
- **Correcting the picture's start or end isn't a recut.** It moves no cue and queries none, even if the picture really was edited.
- **Only Undo takes back a recut or a removal.** After a reload, a mistaken recut needs an opposite one, and both stay in the log.
- **Shares are exact to a hundredth of a percent.** Thirds are 33.34, 33.33 and 33.33. A piece with no publisher still needs a row, such as "Public domain" at 100%.
- **The forms refuse two identical credits,** and advise one row with their sum. That's taken to mean the very same name, role, society and share, as in an import. A saved episode with such a pair still opens.
- **"Save and confirm" clears a cue's query,** whatever was changed.

## Where the brief was silent

- A cue that's trimmed away stays queried, with no length, until it's given new times or removed.
- The rates are 23.976, 24, 25, 30, and 29.97 with or without drop-frame. The rate is fixed once there's a cue or a recut. A length is written as the timecode that many frames after zero, so in drop-frame it's the frame counts that add up exactly, and a scene of one minute is typed as `00:01:00;02` or `1800f`.
- Two compositions can't be given the same title, whatever its capitals, the width of its gaps, its invisible characters or the curl of its quotation marks.
- In the CSV, typed text that a spreadsheet would change, such as episode `0107` or `1-07`, has a `'` before it.

## The rules, and what's proved

The rules are in site/src/rules, which has no vars or views. These are proved for every input:

- **Time is counted in whole frames.** Times and lengths are integers. At each rate, the frames of a day and its valid timecodes match one to one.
- **Writers' shares and publishers' shares each total exactly 100%,** for every composition. An even split totals 100% too, and its shares differ by at most 0.01.
- **Every composition has a title of its own.** Each of its writers and publishers has a name, and a role that belongs to that side.
- **A cue that crosses a recut is queried.** It crosses exactly if it loses a frame, or has a scene put between two of its frames. A cue wholly after the recut moves by the recut's length and keeps its own, and one before it is unchanged.
- **A recut does no silent harm.** Music stays over the same pictures. No cue is lost or added, none changes length without a query, no query is cleared, and no credit changes. A recut that's refused changes nothing.
- **A query remembers the times that its cue had just before it was queried,** however many recuts then cross the cue or move it.
- **The times offered for a query are right.** The old length begins at the cue's start, and is offered whenever it differs and fits, unless the cue was trimmed away. A split is offered when one inserted scene is all that has crossed the cue, and leaves out exactly that scene, wherever it has since moved. Both add up to the length that was last confirmed.
- **Settling a query gives the cue just those times,** with the same composition and use. A split's second half becomes one more such cue. Nothing else changes.
- **An edit changes only what it names.** That covers adding, changing or removing a cue or a composition, and correcting the picture. Each is accepted exactly if it's valid, and one that's refused changes nothing. A new episode keeps all of the compositions or none, as asked.
- **An import is all or nothing, and only adds.** It adds exactly the compositions and cues that it's given, and changes no cue, query, composition or recut that was there. It's accepted exactly if the titles are free, and each cue has a composition and is within the picture.
- **Merging a list's rows loses no frame of music and makes none up,** for any composition and use. Joined cues of one composition and use never overlap or meet. Without joining, they're just the listed times, once each.
- **A cue timed to an earlier cut arrives with the times and query that it would have had** if it had been entered then, and the same recuts recorded.
- **A cue is marked to be skipped exactly if the episode had one** with that composition, use and times. Importing the same cues again adds none. That a list's titles then find the same compositions is only tested.
- **A late credit goes to all of the chosen compositions or to none.** In each it comes last on its side, exactly as given. The others there keep their names, roles, societies and order. None grows or vanishes, and each is within 0.01 of its proportion. No other composition, side, cue, query or recut changes.
- **A late credit is refused exactly if it has to be:** a chosen composition is gone, has that name in that role, or has no shares that would do. A share of 100 is always refused.
- **Credits that a form accepts have no identical pair.**
- **Every cue lies within the picture, and has a composition.**
- **The sheet's list has each cue once,** numbered in order of start, with its own use, times and length, and its own composition's title, writers and publishers. It's marked as queried or doubled exactly if it is.
- **Each composition has one total,** with its own title and credits, and the count and summed frames of its cues. It's marked as queried or doubled exactly if one of them is.
- **The sheet is ready exactly if it has cues, and none is queried or doubled.** So a ready sheet never pays one composition twice for the same frame. A draft's counts of queried and doubled cues are exact.

The claims at the top of site/src/app.stet cover every handler on the page, including any that's added later:

- **Only four things replace the whole episode:** Undo, Redo, beginning a new episode, and opening a copy. Anything else that's saved is an edit, or takes the place of an unreadable text as that's discarded.
- **Only three edits clear a query:** answering on its card, saving its cue's form, and removing the cue, from a card or the list. Each clears no query but that of the cue that it's given.
- **No other edit loses a cue,** gives it another composition or use, or changes its length without a query.
- **No edit changes or removes a composition,** except from its form or its list, or by a late credit that it was chosen for.
- **A copy is only opened over the untouched sample, or after a yes to a question about the episode that it's to replace.** That no other tab has changed that episode since is checked as the copy is saved.
- **An unreadable text is only discarded after a yes to a question about that text,** and only from keys that were just seen to hold it. That a save sets such a text aside, and doesn't write over it, is only tested.
- **No edit changes the rate while there's a cue or a recut.**

### Where the proofs stop

They cover calls that return, and not a panic or running out of memory. Those about handlers rest on Stet's experimental model of a page. They say which view may take an action, but not which of its buttons does. The claims and the code share their idea of a blank name and of the same title or name.

These are only tested:

- Reading and writing timecodes and shares as text, and that the drop-frame numbering is the standard one.
- That titles which read the same match, and that the forms refuse a name that shows nothing.
- That the forms pass on what was typed, and that each button acts on its own cue, with its own answer.
- All that's made from the sheet's lines and totals: the tables, the timeline, the recut's preview and diagram, the printout and the CSV.
- Reading a cue list: its cells, errors, ignored columns and row numbers, matching its titles, whose credits each composition gets, and whether a row is within an earlier cut's picture.
- That an import is given just what its preview showed, that any error stops it, and that copied credits are those of the chosen composition. test/long_list.mjs runs a thousand rows through the built page.
- That a late credit goes to the compositions that were ticked, with the shares that were shown, though the form and the save do use one function. Also the refusal when nothing is ticked, which compositions a refusal names, and who gets an odd hundredth.
- Which cues a doubled cue's card pairs it with, and how many frames they share.
- Each printed page's heading and number, the date, and that names of ordinary length fit on a line. test/printed_pages.mjs reads them from Chromium's PDFs, on Letter and A4.
- That every unreadable text is offered and downloads unchanged, and that discarding one leaves the open episode as it was.
- That a change is saved, that Undo and Redo bring back the right episode, and working in two tabs.
- The questions before unsaved work is lost, and the warning on a new episode's form.

These are checked as the page runs:

- **A saved episode or a copy is checked each time it's read.** It's refused if it breaks a rule above about shares, titles, names or roles, or if a cue is outside the picture or has no composition. If that's the browser's own episode, it's offered for download. Titles that only look alike, and names that only look blank, are still read, but have to be changed before their composition can be saved again.
- **A copy is checked further.** It's refused if it has an unknown field, no title, no ids left to give out, or a query that doesn't follow from its recuts. It has no checksum, so an edit that leaves it consistent, such as deleting a query, goes unnoticed.
- **A save is refused if another tab has saved first.** A browser has no lock, so two saves within a few milliseconds may still lose one.
- Each share is from 0.01% to 100%, no span ends before it starts, and a recut or a confirmed cue has at least one frame. Where that isn't proved, it's checked as the value is made.

## The code

In site/src, desk.stet holds the open episode and makes every change to it, and unread.stet has the texts that couldn't be read. The `entry` files read what's typed, cue_list/ reads a list and previews its import, and views/ draws the page.

The page uses Stet's look, data table, undo, dialogs, toasts, tabs, menus, tooltips, shortcuts, combobox, file button and icons. It leaves these:

- extra/zoomable enlarges a picture both ways, but the timeline has to stretch only in time, and mark its ruler more finely as it does.
- extra/diff_view compares text, and a recut's before and after are spans of time.
- The data table's grid would edit a cue list cell by cell, but a list with broken quoting or a missing column has to be corrected as text.
- extra/sortable and extra/panes have no job here, since timecode orders the cues and the page is one column.
- The combobox's MultiSelect has no place for each writer's role, society and share, or for a ticked composition's old and new shares.
