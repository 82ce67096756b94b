# Interview Coding Desk

A web page for finding out what people kept saying. Paste interview transcripts, tag passages with a
growing tree of themes, and see which themes occur together and who raised them. It has no server,
so the transcripts stay in your browser. It opens with an invented study of night workers.

It's written in Stet, whose pages are experimental. It has only been tried in Chromium.

    stet run --watch    # serves the page
    stet test           # runs the tests, which need Chromium
    stet prove          # proves the claims
    stet release        # writes the site to site/dist

## Using it

1. **Transcripts.** Add one whose turns start with a label, such as `Ana:`, and check who's the
   interviewer. Select any words, then pick a code or type a new one. `Money > Rent` makes one inside
   another. Passages can overlap, and each can have a memo. Without a mouse, code a whole turn from
   its speaker's menu, or a sentence from the search. If someone else said part of a turn, select it
   and choose **Give to another speaker**. If it was misheard, choose **Correct these words**.
2. **Themes.** Drag codes to arrange the tree. Read a theme's quotes, write memos on it, **merge** it
   into another, or **split** it by sorting its passages into piles. **Export** gives its quotes as
   Markdown or CSV. **With context** adds a sentence at each end of them.
3. **Overlaps** counts the answers in which two themes meet, and shows the words.
4. **Participants** counts each theme's quotes by person.

The menu at the top right exports every theme, downloads or opens a backup, and has **Replace across
the study**, for taking out real names. Undo (Ctrl+Z) goes back 100 changes, until you reload or
another tab changes the study.

Picking a code leaves you in **Find or make a code**. While that's empty, Ctrl+Z does what Undo does,
and Ctrl+Shift+Z what Redo does. A memo that you typed first is an earlier step, so undoing the code
leaves it. In any other field, and in that one once it has text, the keys take back and restore the
typing. If you've just emptied it, Ctrl+Shift+Z restores the typing only if Redo has nothing to do.

## The rules, and how they're checked

**Every proof starts from turns whose speakers are already marked.** Finding the turns in pasted text,
and guessing who's the interviewer, are only tested and can be wrong. A missed label gives someone's
words to the speaker before, and two people can be read as one. The counts, the quotes and their
context then follow that mistake. The known cases are under "Reading a transcript" and "Text that can
be read two ways", and in REVIEWS.md. So check the speakers when you add a transcript, and read the
quotes before you share them.

### A parent theme counts each participant once

Proved:

- A theme's participants are just those who spoke in a passage with that code or one under it, and
  no name is among them twice.
- A study keeps one spelling of each name. Choosing it never changes who's a participant, or makes one
  person into another.
- Renaming someone everywhere changes only participants' names. If nobody had the new name, no two
  people become one, and nobody becomes two.
- No change puts a code inside itself, and the walk up the tree always ends.
- A theme's figures count its participants and its quotes, and each person's quotes add up to the
  total.

Only tested: which spellings are the same name. "ANA" is "Ana" and "O’Neil" is "O'Neil". But "Perez"
isn't "Pérez", and the Turkish "IŞIK" isn't "Işık", so someone who's spelled both ways counts twice.
Also only tested: that the tree lists every code once, that the page asks about a new name and saves
your answer, and that renaming changes no figure.

### Merging codes loses no passage or memo

Proved:

- After a merge, every passage is still there with its memo. The code that stays has the passages and
  the memos of both, and other codes keep their own.
- The merged code's children go to the code that stays, which takes its place if it was inside it. No
  other code gets a new parent.
- Counting the codes under it, the code that stays has just the passages that either had. Another
  theme's passages can change only if it held one of the two codes and not the other. It can then gain
  or lose only those of the two codes and the codes under them.
- A split, with any number of piles, keeps every passage with its memo and its other codes. If it
  succeeds, each of the code's passages has its pile's new code or else the old one. No earlier
  theme then gains or loses a passage, apart from the split code if the piles go beside it.
- Deleting a code keeps every passage's memo and other codes. Deleting an interview keeps the other
  interviews' passages. Nothing refers to a code or an interview that has gone.
- Putting a code on a passage, or taking it off, changes no memo and no other code. Writing a
  passage's memo changes no code and no other memo. Adding an interview, or correcting its speakers,
  keeps every passage and code.
- In the tree, adding, renaming, recoloring or moving a code keeps every memo, in order. Deleting a
  code keeps the other codes' memos, and writing or deleting one memo keeps the others.

Only tested: that a split succeeds once the dialog has accepted its names, and the order and colors
of the codes afterward.

### The interviewer's words never count as evidence, even inside a selection

Proved:

- A theme has one quote for each participant in each of its passages. It's cut from just the turns
  that are marked as theirs, in order, with none skipped or repeated, and from just the selected part
  of each. It has "[…]" just where another turn comes between two of those.
- A pair of themes counts each answer in which they meet once, for the participant who gave it. They
  can't meet in anyone else's turn.
- A sentence that the search finds is cut from a turn of the participant that it names. That it finds
  them all is only tested.
- Giving words to another speaker cuts a turn in two places, and only the part between them changes
  speaker. No text is added or reordered, and no empty turn is made. Every passage keeps its codes, its
  memo and its text, but for anything that's dropped at a cut.

Only tested: that the cuts take the selected words with their punctuation, and drop nothing but
spacing. Reading labels is tested on generated transcripts, with turns of several lines, times and
colons in speech, remarks in brackets, speakers who share a name, and captions. Later, you can correct
a speaker's role, or give words to another of the interview's speakers.

### Context keeps the quote, and adds nobody else's words

Proved:

- A widened quote has all of the original, unchanged and in one piece, and the same participant and
  passage.
- What's added runs on, with no gap, from that participant's first and last words in the passage. It
  comes from those turns, and from a neighboring turn only if that's marked as theirs too.

Only tested: how much is added, if anything, and that the switch changes no count, nothing that's
saved, and no other screen or export.

### Changing words loses no code or memo

Proved:

- After a turn's words change, each passage's codes and the whole of its memo are still together on a
  passage of its interview.
- Outside the stretches that are changed, the text keeps its spelling, its turn and its speaker, and,
  spacing apart, has just the codes that it had.
- Replacing in titles, names and memos keeps every code with its parent, and every passage with its
  codes. Each memo is still there, with its new text if it was given one, or else its old.

**That a real name has gone isn't proved.** What a phrase matches is only tested, and so is that the
new words take the place of the old, even in a backup. What it's known to miss is under "Replacing
across the study" and in REVIEWS.md. Also only tested: which stretches a correction changes, which
passages get the new words (even one that has all that you selected), the order of joined memos, and
when a change is refused or warned about.

### Replacing doesn't change who raised a theme

Proved, for a replacement that goes through:

- Each turn's speaker has the role that they had, under any new name, so an interviewer's words don't
  become evidence.
- No two participants become one, and nobody becomes two.
- Each code keeps its parent, and is on words in just the same turns as before. That leaves out a
  backup that was edited by hand to have an empty passage.

Only tested: that each theme's number of participants then comes out the same, and that two codes
can't get one name.

### Where the proofs stop

They cover working out the lists and figures. Showing and exporting those is only tested: page tests
read the screens back, and the exports of generated studies are compared with a plain model. Reading a
selection, saving and Undo are only tested too, and selecting with a real finger hasn't been tried.
The proofs don't rule out a crash, and assume that comparing two names doesn't run out of memory.

A backup, or the browser's saved study, is checked each time that it's read. It's refused if its tree
has a loop, or if it refers to a code or an interview that isn't there. If it spells a name in several
ways, it opens with the first. One that was edited by hand can still have a passage past the end of
its transcript, a speaker with no role, or two codes with one name.

## Reading a transcript

These rules apply as a transcript is added. One that's already saved isn't read again.

- If a name comes with two or more different brackets, and never without one, each whole label is its
  own speaker: "Parent (mother)" and "Parent (father)". Times don't count, and nor do capitals, the
  shape of the brackets, or a later aside, as in "Parent (mother) (laughs)". Otherwise a bracket that
  starts with a small letter is an aside, and is dropped. So one plain "Parent:" anywhere makes them
  one person, and someone who's only ever "Ana (laughs)" and "Ana (sighs)" is two, until you give both
  one name.
- A "?", "!" or ";" in a label's brackets doesn't change how it's read, so "Sam (Laughs!)" starts out
  with Sam's role. A label that ends in "?" is a speaker of its own, who starts out as not counted,
  however often it comes. But "Sam?" alone on a line is a question, and one of those marks anywhere
  else, as in "Sam!:", makes the label speech.
- A time or a range of times before a label is dropped, as in "[00:00:05 - 00:00:09] Ana:". A range is
  two times with a space, a dash, an arrow or "to" between them. A label with a range after the name
  is missed, unless the range is in brackets and that speaker has an ordinary label too.
- A transcript is captions if it starts with "WEBVTT", or has a line of times with fractions, such as
  "00:01.000 --> 00:02.000". Their voice and style tags are dropped, and so is a NOTE or a STYLE
  block, which has to come after a blank line. `&amp;`, `&lt;`, `&gt;` and `&nbsp;` become their
  characters, the last a plain space. Other codes, such as `&quot;`, stay, and so does `<laughs>`.
  Other transcripts keep all such text as typed, but for a voice tag that's read as a label, and its
  end on that line.
- Where no other label has a time, a line such as "Usually 6:30" stays whole in the turn's words,
  though it may get a speaker of its own. Where one has, the line is read as a heading, like "Ana Ruiz
  0:09", and its words are lost to the label. That also happens if it's the first label, or if two
  such lines look like headings in two of three ways: no other label is between them, they have one
  name, or each is followed by a new sentence.

## Quotes with context

- **Context stops at anyone else's turn**: an interviewer's, another participant's, or one that isn't
  counted. It doesn't skip over that turn either.
- The switch widens a theme's quotes on the Themes screen and in that theme's Export menu, and nowhere
  else. It starts off, lasts until you reload, isn't a step of Undo, and changes no count and nothing
  that's saved.
- A quote gains the rest of its first and last sentences, and one more sentence at each end. The
  original is always there, unchanged and in one piece, so nothing is added around a "[…]".
- The added sentence can be in the neighboring turn if that's the same participant's, under any label.
  It's joined by a space.
- Sentences end as they do in the search: at a line break, at a space after ".", "?" or "!", and at the
  end of a turn. So "Dr." ends one, and "。" or a stop inside quotation marks doesn't. Spacing alone
  isn't a sentence.
- A turn with no sentence ends is one sentence, so each of its quotes takes in all of it.
- Two quotes stay two, even if they come to read alike.

## Changing words

Each correction, and each whole replacement, is one step of Undo. If Undo or another tab changes the
study meanwhile, no words are changed that you weren't shown. A correction can't be saved once its
turn has changed or may have moved. Matches have to be found again after any change, and those that
are just as they were keep their ticks.

### Correcting

- You retype words of one turn. The change runs from the first word that differs to the last,
  comparing from the front and then from the back. What you type isn't read for labels.
- Deleting words leaves no doubled space, and none at the edge of a turn or a quote.
- A word includes its punctuation. Spacing can be corrected too. In what you type, several spaces or
  line breaks become one, and a space is added if a word would run into one that wasn't selected.
- A change is refused if it would leave a turn or a passage with no words. A passage can be left with
  only the interviewer's.

### Replacing across the study

- It looks in turns, memos, titles, codes' names, speakers' labels and participants' names. It also
  looks in the name of a merged code that's shown under its memos.
- A phrase is compared as names are, so capitals, spacing and the kind of apostrophe don't matter, but
  accents do. A match has no letter or digit touching it, except in scripts that use no spaces, and
  never crosses turns.
- Matches are taken left to right. The replacement goes in as typed, and isn't searched again. Even
  spaces at its ends go in, but a name or a title is then tidied, as it is in its own dialog.
- A participant is one match, and so is a label of one interview.
- Nothing changes if two participants, two codes, or two labels of one interview would get one name.

**Replacing doesn't reach everything, so read the quotes before you share them.** It misses:

- nicknames, initials, misspellings, other accents ("Perez" for "Pérez"), and names with an ending
  joined on ("Anas", or "민수는" for "민수");
- a phrase that's divided between turns, and details that identify someone without a name;
- a match that the replacement itself makes, with the words beside it or by joining two memos;
- earlier backups, exports and copied quotes, your original transcripts, and one that's pasted but not
  yet added;
- an unreadable study that the browser has set aside, and the old words that Undo keeps until you
  reload.

### Passages, in both

- A passage that has all of the words that you selected to correct gets all that you type in their
  place, even words that are only added at an end. That isn't warned about as stretching.
- Any other passage that had any of a change's old words gets all of its new ones. Words that are only
  inserted join it just if it has the words on both sides. So if you select "safe here." and add "not"
  in front, a passage that's just "safe" doesn't gain it.
- Passages that come to cover the same words become one, with all their codes. Their memos are joined
  by a blank line, in their earlier reading order.
- The page says beforehand if passages will be stretched or joined.

## What the brief left open

- A participant is known by name, whatever its capitals, spacing, kind of apostrophe or invisible
  characters, so someone who's interviewed twice, or has two labels in one interview, counts once. The
  page says so when a name is in another interview, and keeps that spelling. One who's only labeled
  "P" or "Speaker 2" is named after the interview.
- Saving a new name for someone who's also in another interview, or who keeps the old name under
  another label, asks whether to rename them everywhere or only here, as a different person. It asks
  about each such person, and the whole save is one step of Undo. Another spelling of the same name
  isn't a new one. Titles, labels and spoken words stay as they are.
- A label that comes just once, such as "Date:", starts out as not counted. So does one that ends in
  a word with no capital, if two other speakers' don't. "Sam (Laughs)" starts out with Sam's role.
- A selection grows to whole words. In a quote, "[…]" stands where someone else spoke, and a
  participant's neighboring turns are joined by a space.
- An answer is one turn by a participant, and counts once for a pair of themes. A theme isn't paired
  with the codes inside it.
- No two codes share a name, anywhere in the tree. So a typed path goes on from the last code in it
  that exists, and the picker shows where that is.
- Deleting a code deletes its own memos. A passage stays for as long as it has a code or a memo.
- Words from one turn can be given to any other speaker of the interview, or to a new interviewer if
  it has none. The turn becomes up to three, which aren't joined to their neighbors, and so are
  separate answers. The spacing at the cuts is dropped, unless it's all that tells two passages apart.
- The "Said by" menus show a participant's name, and add the label where two choices would read alike.
- Punctuation that touches the given words goes with them. In text with no spaces, a mark that closes
  the word before ("。") or opens the word after ("「") stays with that word.
- If Undo or another tab divides, joins or rewords turns, or replaces labels, an editor that's open on
  words that may have moved or changed closes, and saves nothing more. In an open split, the cards of
  passages that moved go back to the first pile.
- A browser keeps one study, of up to about 5 MB. A dozen hour-long interviews take about 1 MB. If a
  save fails, the page says so and offers a backup.
- If another tab saves after that, the failed tab saves nothing, not even an Undo, until you choose
  which version to keep. It offers a backup of each, and what you do meanwhile is part of its own.
  Keeping the other tab's clears Undo, and reloads the page if that version can't be read.
- A saved study that can't be read is set aside at the next save. The menu at the top right offers its
  text, unchanged, for as long as the browser holds it.
- The browser asks before a reload loses a failed save, a split's piles, or a transcript that hasn't
  been added. A phone's browser may not ask.

## Limits

- The keyboard selects a whole turn, or a sentence from the search, and nothing finer.
- A passage's ends can't be edited, and a turn can't be deleted. A transcript isn't read again, even
  if a later version of the page would find other turns.
- Some text can be read two ways, and the page reads it as below.

Wherever words have gone to the wrong person, select them and choose **Give to another speaker**.

### Text that can be read two ways

- Words with no label stay with whoever spoke last. So do those after "[Sam]" with no colon, after a
  label in mid-sentence ("the rent Sam: why?"), and after a label that comes just once and reads like
  speech ("Research assistant:", or over five words). "Second interviewer:" is always a label.
- A speaker's name with a colon after a sentence ("Last one. Ana: why?"), or with a dash at the start
  of a line ("Ana - why?"), starts their turn. The dash doesn't on a turn's first line.
- A line of speech that reads as a label gets a speaker of its own, since a missed label would be
  worse. One is "thing: the rent". Another is "Around 6:30", unless it's a turn's first line.
- After a sentence or inside a remark, "Sam (Laughs):" is only a label if it also starts a line
  somewhere. "Sam (laughs):" and "Sam?:" need only a line that starts with Sam's label.
- A time alone on a line is dropped as a time stamp, unless it carries on a sentence, ends one, or is
  the whole answer. So is a range, but one like "9:00 - 17:00" also stays if the turn goes on after it.
  A number that starts a line just before a label is dropped as a line number.
- "[Sam: Really?]" and "(Sam - really?)" are Sam's if Sam has a turn somewhere, and so is "(Sam - my
  brother)". "[Int: Really?]" needs no such turn. A remark that's never closed runs to the next label.

## The code

In site/src, rules/ has the plain functions and their claims, state/ has what the page remembers,
views/ has what it draws, and sample/ has the invented study. Start with rules/study.stet and
rules/evidence.stet. rules/promises.stet states what's counted and quoted in terms of the study.

The page uses Stet's look, panes, tree view, data table, sortable board, uploads, avatars, icons and
widgets. It leaves out three parts that might have fitted. The code picker is a `Combobox` and not a
`MultiSelect`, so that the tree stays open for one click, and so that leaving the field never makes a
code. The tables don't use the data table's `grid`, since their squares aren't edited. A correction
isn't drawn by `diff_view`, which finds changes in its own way, and so could mark other words than the
one stretch that the passages follow. The table of matches has its own ticks in place of the data
table's selection, since they start ticked and outlast a new search.
