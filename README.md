# Interview Coding Desk

A web page for finding out what people kept saying. Paste interview transcripts, tag passages with a
growing tree of themes, and see which themes occur together and who raised them. It has no server,
so the transcripts stay in your browser. It opens with an invented study of night workers.

It's written in Stet, whose pages are experimental. It has only been tried in Chromium.

    stet run --watch    # serves the page
    stet test           # runs the tests, which need Chromium
    stet prove          # proves the claims
    stet release        # writes the site to site/dist

## Using it

1. **Transcripts.** Add one whose turns start with a label, such as `Ana:`, and check who's the
   interviewer. Select any words, then pick a code or type a new one. `Money > Rent` makes one inside
   another. Passages can overlap, and each can have a memo. Without a mouse, code a whole turn from
   its speaker's menu, or a sentence from the search.
2. **Themes.** Drag codes to arrange the tree. Read a theme's quotes, write memos on it, **merge** it
   into another, or **split** it by sorting its passages into piles. **Export** gives its quotes as
   Markdown or CSV.
3. **Overlaps** counts the answers in which two themes meet, and shows the words.
4. **Participants** counts each theme's quotes by person.

The menu at the top right exports every theme, and downloads or opens a backup. Undo (Ctrl+Z) goes
back 100 changes, until you reload or another tab changes the study.

## The rules, and how they're checked

**A parent theme counts each participant once.** It's proved that a theme's list of participants has
no name twice, and has just those who spoke in a passage with that code or one under it. The proof
assumes that the walk up the tree ends. Treating "ANA" and "Ana" as one name is only tested.

**Merging codes loses no passage or memo.** It's proved that every passage is still there with its
memo, that the code which stays has the passages and the memos of both, and that other codes keep
theirs. Moving the merged code's children is only tested.

**The interviewer's words never count as evidence, even inside a selection.** It's proved that each
piece of evidence is cut from a turn whose speaker is marked as that participant, and that no
participant's turn in a passage is skipped. Finding the turns in pasted text, and guessing who's the
interviewer, are only tested and can be wrong. So the page asks you to check the speakers, and you
can correct a speaker or a turn later. Words with no label stay with whoever spoke last.

It's also proved that moving a pile to a new code keeps each passage with its memo and its other
codes, and that no passage or code refers to an interview or a code that has gone.

Everything else is only tested. That includes reading a selection, cutting and joining quotes,
counting quotes and overlaps, keeping loops out of the tree, the exports, saving, Undo, and all that
the page draws. Selecting with a finger hasn't been tried.

## What the brief left open

- A participant is known by name, so someone who's interviewed twice counts once. The page says so
  when a name is already in use. One who's only labeled "P" or "Speaker 2" is named after the
  interview.
- A label that comes just once, such as "Date:", starts out as not counted.
- A selection grows to whole words. In a quote, "[…]" stands where someone else spoke.
- An answer is one turn by a participant, and counts once for a pair of themes. A theme isn't paired
  with the codes inside it.
- No two codes share a name, anywhere in the tree.
- Deleting a code deletes its own memos. A passage stays for as long as it has a code or a memo.
- A transcript's words can't be edited once it's added, and nor can a passage's ends.
- A browser keeps one study, of up to about 5 MB. A dozen hour-long interviews take about 1 MB. If a
  save fails, the page says so and offers a backup.

## The code

In site/src, rules/ has the plain functions and their claims, state/ has what the page remembers,
views/ has what it draws, and sample/ has the invented study. Start with rules/study.stet and
rules/evidence.stet.

The page uses Stet's look, panes, tree view, data table, sortable board, uploads, avatars, icons and
widgets. It leaves out two parts that might have fitted. The code picker is a `Combobox` and not a
`MultiSelect`, so that the tree stays open for one click, and so that leaving the field never makes a
code. The tables don't use the data table's `grid`, since their squares aren't edited.
