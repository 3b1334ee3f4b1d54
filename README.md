# Cartoon Cue Sheet

A cue sheet lists every piece of music in an episode, and decides who gets the royalties. This page keeps one right while the picture is still being cut. It runs in the browser, with no server.

It's written in Stet, whose pages are experimental, and has only been tried in Chromium.

    stet run --watch    # serves it at http://127.0.0.1:8080, with Node 22.15 or later
    stet test           # runs the tests
    stet prove          # proves the claims

## Using it

The first visit opens a made-up episode that has just been trimmed. Play with that, or choose **Begin your own**.

1. **Add cue** takes a composition, its use, and its start and end, typed as `01:02:03:04` or `01020304`. A composition's writers and publishers are entered once, however often it's heard.
2. **Record a recut** takes a trim or an inserted scene, and draws what it would do before you record it. Later cues shift, and those that it crosses are queried.
3. **Settle each query** on its yellow card. Confirm the new times, keep the old length, split the cue around the new scene, or enter other times.
4. **Cue sheet** prints the cues and each composition's total time, or downloads them as CSV. While any cue is queried, the printout is stamped as a draft.

The browser keeps one episode, and saves it at each change. **Episode → Save a copy** makes a file that you can open again. Undo goes back 200 changes, until the page is reloaded or another tab changes the episode.

## Where the brief was silent

These were decided here, and the first three are worth the owner's check.

- **A cue that only meets the edge of a recut isn't queried.** An end is the first frame without the music, so such a cue loses no frame and gains none.
- **Cues may overlap,** as in a crossfade. The list points that out, and each counts in full, even if both are of one composition.
- **Shares are exact to a hundredth of a percent.** Thirds are 33.34, 33.33 and 33.33. A piece with no publisher still needs a row, such as "Public domain" at 100%.
- A cue that's trimmed away stays queried, with no length, until it's given new times or removed. Saving a queried cue's form confirms it.
- The rates are 23.976, 24, 25, 30, and 29.97 with or without drop-frame. The rate is fixed once there's a cue or a recut. A length is written as the timecode that many frames after zero, so in drop-frame it's the frame counts that add up exactly.
- Two compositions can't be given the same title, whatever its capitals.

## The rules, and what's proved

The rules are in site/src/rules, which has no vars or views. These are proved for every input:

- **Time is counted in whole frames.** Times and lengths are integers. At each rate, the frames of a day and its valid timecodes match one to one.
- **Writers' shares and publishers' shares each total exactly 100%,** for every composition. An even split totals 100% too, and its shares differ by at most 0.01.
- **A cue that crosses a recut is queried.** It crosses exactly if it loses a frame, or has a scene put between two of its frames. A cue wholly after the recut moves by the recut's length and keeps its own, and one before it is unchanged.
- **A recut does no silent harm.** Music stays over the same pictures. No cue is lost or added, none changes length without a query, no query is cleared, and no credit changes. A recut that's refused changes nothing.
- **Settling a query leaves the other cues alone.** The times offered for keeping the old length, or for a split, add up to the length that was last confirmed.
- **Every cue lies within the picture, and has a composition.**
- **The sheet's list has each cue once,** in order of start, with its own times and length. Each composition's total is the sum of its cues' frames. The sheet counts as ready exactly if it has cues and none is queried.

These are only tested:

- Reading and writing timecodes and shares as text, and that the drop-frame numbering is the standard one.
- That the forms pass on what was typed, and that a settled cue gets the times that were offered, in the right place.
- The titles, uses, credits and numbers on the sheet's lines, and all that's drawn: the tables, the timeline, the recut's diagram, the printout and the CSV.
- Saving, Undo, and working in two tabs.

A saved episode or a copy is checked each time it's read, and is refused if its shares don't total 100% or a cue is outside the picture.

## The code

In site/src, desk.stet holds the open episode and makes every change to it. The `entry` files read what's typed, and views/ draws the page.

The page uses Stet's look, data table, undo, dialogs, toasts, tabs, menus, tooltips, shortcuts, combobox, file button and icons. It leaves these:

- extra/zoomable enlarges a picture both ways, but the timeline has to stretch only in time, and mark its ruler more finely as it does.
- extra/diff_view compares text, and a recut's before and after are spans of time.
- extra/sortable and extra/panes have no job here, since timecode orders the cues and the page is one column.
- The combobox's MultiSelect has no place for each writer's role, society and share.
