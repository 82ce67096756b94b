# Interview Coding Desk

This page helps a researcher find out what people kept saying in her interviews. You paste the
transcripts, select passages, and give them *codes*, which are short theme names arranged in a tree.
The page counts who raised each theme, shows which themes occur together, and exports the quotes. It
has no server, so the transcripts stay in your browser.

## Starting it

The page is written in Stet. Run this in the project's folder, and open http://127.0.0.1:8080.

    stet run --watch

It opens with an invented study of night workers, in which you can try anything.

## Coding your first interview

Choose **Start your own study**, give it the title "Worries", and press **Start study**. Choose **Paste
a transcript**, give it the title "Visit", and paste this:

    Sam: What worries you most?
    Ana: The rent went up again.
    Sam: Is that all?
    Ana: Gas bills keep me awake.
    Sam: And you?
    Bo: My landlord wants more.
    Sam: Anything else?
    Bo: No.

Each label, such as `Ana:`, starts a *turn*. The page guesses that Sam is the interviewer, and that Ana
and Bo are participants. That's right, so press **Add interview**.

Now code four passages. For each one, select the words, type the code in **Find or make a code**,
press Enter, and press **Done**. Typing `Money > Rent` makes the code Rent inside the code Money.

| Select from | To | Type |
|-|-|-|
| The rent | again. | Money > Rent |
| that all? | awake. | Money > Bills |
| keep me | awake. | Sleep |
| My landlord | more. | Rent |

Open **Participants**, which counts each theme's quotes by person. Ana raised both kinds of Money, but
she counts as one of its people.

| Theme | People | Quotes | Ana | Bo |
|-|-|-|-|-|
| Money | 2 of 2 | 3 | 2 | 1 |
| Rent | 2 of 2 | 2 | 1 | 1 |
| Bills | 1 of 2 | 1 | 1 | · |
| Sleep | 1 of 2 | 1 | 1 | · |

Open **Overlaps**, which shows that Bills and Sleep meet in one answer, on the words "keep me awake."

Open **Themes**, pick Money, and choose **Export** and then **Download quotes as Markdown**. The second
passage began in Sam's question, but only Ana's words are quoted.

    # Worries

    ## Money

    Raised by 2 of 2 participants.

    > The rent went up again.
    >
    > — Ana (Visit)

    > Gas bills keep me awake.
    >
    > — Ana (Visit)

    > My landlord wants more.
    >
    > — Bo (Visit)

There's more that you can do as your thinking changes.

- On **Transcripts**, you can write a memo on a passage, and search what participants said. Without a
  mouse, code a whole turn from its speaker's menu, or a sentence from the search. If someone else said
  some words, select them and choose **Give to another speaker**. If they were misheard, choose
  **Correct these words**. **Edit** changes a speaker's name or role.
- On **Themes**, you can drag codes to arrange the tree, write memos on a code, **Merge** it into
  another, or **Split** it by sorting its passages into piles. **With context** widens its quotes, and
  **Export** also gives them as CSV.
- The menu at the top right exports every theme, and downloads or opens a backup. It also has **Replace
  across the study**, for taking out real names.

## What is proved, and what is only tested

The compiler proves the promises below for every study. **Each proof starts from turns whose speakers
are already marked.** Finding the turns in pasted text, and guessing who's the interviewer, are only
tested and can be wrong. So check the speakers when you add a transcript, and read the quotes before
you share them.

The proofs cover working out the lists and figures. Showing and exporting those is only tested, by
reading the screens back and by comparing exports with a plain model. Reading a selection, saving, Undo
and everything under [Rules](#rules) are only tested too. The proofs don't rule out a crash, and they
assume that comparing two names doesn't run out of memory.

### A parent theme counts each participant once

- A theme's participants are just those who spoke in a passage with that code or one under it, and no
  name is among them twice.
- A theme's figures count its participants and its quotes, and each person's quotes add up to the total.
- A study keeps one spelling of each name. Choosing it never changes who's a participant, or makes one
  person into another.
- Renaming someone everywhere changes only participants' names. If nobody had the new name, no two
  people become one, and nobody becomes two.
- No change puts a code inside itself, and the walk up the tree always ends.

Only tests check which spellings are the same name, that renaming changes no figure, and that the tree
lists every code once.

### Merging codes loses no passage or memo

- After a merge, every passage is still there with its memo. The code that stays has the passages and
  the memos of both, and other codes keep their own.
- The merged code's children go to the code that stays, which takes its place if it was inside it. No
  other code gets a new parent.
- Counting the codes under it, the code that stays has just the passages that either had. Another
  theme's passages can change only if it held one of the two codes and not the other. It can then gain
  or lose only those of the two codes and the codes under them.
- A split, with any number of piles, keeps every passage with its memo and its other codes. If it
  succeeds, each of the code's passages has its pile's new code or else the old one. No earlier theme
  then gains or loses a passage, apart from the split code if the piles go beside it.
- Deleting a code keeps every passage's memo and other codes, and the other codes' memos. Deleting an
  interview keeps the other interviews' passages. Nothing refers to a code or an interview that has gone.
- Putting a code on a passage, or taking it off, changes no memo and no other code. Writing a passage's
  memo changes no code and no other memo. Adding an interview, or correcting its speakers, keeps every
  passage and code.
- Adding, renaming, recoloring or moving a code keeps every memo, in order. Writing or deleting one of
  a code's memos keeps the others.

Only tests check that a split succeeds once the dialog has accepted its names, and the order and colors
of the codes afterward.

### The interviewer's words never count as evidence, even inside a selection

- A theme has one quote for each participant in each of its passages. It's cut from just the turns that
  are marked as theirs, in order, with none skipped or repeated, and from just the selected part of
  each. It has "[…]" just where another turn comes between two of those.
- An *answer* is one turn by a participant. A pair of themes counts each answer in which they meet once,
  for the participant who gave it. They can't meet in anyone else's turn.
- A sentence that the search finds is cut from a turn of the participant that it names.
- Giving words to another speaker cuts a turn in two places, and only the part between them changes
  speaker. No text is added or reordered, and no empty turn is made. Every passage keeps its codes, its
  memo and its text, but for anything that's dropped at a cut.

Only tests check that the search finds every sentence, and where the cuts fall.

### Context keeps the quote, and adds nobody else's words

- A widened quote has all of the original, unchanged and in one piece, so nothing is added around a
  "[…]". It has the same participant and passage.
- What's added runs on, with no gap, from that participant's first and last words in the passage. It
  comes from those turns, and from a neighboring turn only if that's theirs too, under any label. So
  **context stops at anyone else's turn**, even one that isn't counted, and never skips over it.

Only tests check how much is added, if anything.

### Changing words loses no code or memo

- After a turn's words change, each passage's codes and the whole of its memo are still together on a
  passage of its interview.
- Outside the stretches that are changed, the text keeps its spelling, its turn and its speaker, and,
  spacing apart, has just the codes that it had.
- After replacing in titles, names and memos, every passage has its codes. Each memo is still there,
  with its new text if it was given one, or else its old.

**It isn't proved that a real name has gone.** Only tests check what a phrase matches, and that the new
words take the place of the old, even in a backup. The same goes for which stretches a correction
changes, and which passages get the new words.

### Replacing doesn't change who raised a theme

These hold for any replacement that goes through.

- Each turn's speaker has the role that they had, under any new name, so an interviewer's words don't
  become evidence.
- No two participants become one, and nobody becomes two.
- Each code keeps its parent, and is on words in just the same turns as before. That leaves out a backup
  that was edited by hand to have an empty passage.

Only tests check that each theme's number of participants then comes out the same.

## Rules

Each heading names the files that test its rules. They're in site/src/rules, unless they start with
views/ or state/.

### Reading a transcript

A missed label would give an interviewer's words to a participant, so a doubtful line starts a turn.
Words with no label stay with whoever spoke last. transcript.tests checks whole transcripts.

#### Labels (reading/labels.tests, and interview.tests for "?" and "!")

- A line starts a turn if it has a label and a colon. A label that comes just once is taken for speech
  if it reads like speech, as "Research assistant:" does, or one of over five words. But "Second
  interviewer:" is always a label.
- A speaker's name with a dash at the start of a line, as in "Ana - why?", starts their turn too, except
  on a turn's first line. A number that starts a line just before a label is dropped as a line number.
- A "?", "!" or ";" in a label's brackets doesn't change how it's read, and a label can end in "?". But
  "Sam?" alone on a line is a question, and one of those marks anywhere else, as in "Sam!:", makes the
  label speech.

#### Labels in mid-line (reading/run_ons.tests and reading/remarks.tests)

- A speaker's name with a colon after a sentence, as in "Last one. Ana: why?", starts their turn. There
  and inside a remark, "Sam (laughs):" and "Sam?:" count as labels if any line starts with Sam's.
- The remarks "[Sam: Really?]" and "(Sam - really?)" are Sam's if Sam has a turn somewhere. "[Int:
  Really?]" needs no such turn. A remark that's never closed runs to the next label.

#### Brackets after a name (reading/namesakes.tests)

- If a name comes with two or more different brackets, and never without one, each whole label is its
  own speaker, as with "Parent (mother)" and "Parent (father)". Times don't count, and nor do capitals,
  the shape of the brackets, or a later aside, as in "Parent (mother) (laughs)".
- Otherwise a bracket that starts with a small letter is an aside, and is dropped.

#### Times (reading/time_rules.tests)

- A time or a range of times before a label is dropped, as in "[00:00:05 - 00:00:09] Ana:". A range is
  two times with a space, a dash, an arrow or "to" between them.
- A time alone on a line is dropped as a time stamp, unless it carries on a sentence, ends one, or is
  the whole answer. So is a range, but one like "9:00 - 17:00" also stays if the turn goes on after it.
- Where no other label has a time, a line such as "Usually 6:30" stays whole in the turn's words. Where
  one has, the line is a heading, like "Ana Ruiz 0:09", and its words go to the label. It's also a
  heading if it's the first label, or if two such lines look like headings in two of three ways: no
  other label is between them, they have one name, or each is followed by a new sentence.

#### Captions (reading/captions.tests)

- A transcript is captions if it starts with "WEBVTT", or has a line of times with fractions, such as
  "00:01.000 --> 00:02.000".
- Captions lose their voice and style tags, and any NOTE or STYLE block that comes after a blank line.
  `&amp;`, `&lt;`, `&gt;` and `&nbsp;` become their characters, the last a plain space. Other codes, such
  as `&quot;`, stay, and so does `<laughs>`.
- Any other transcript keeps all such text as typed, but for a voice tag that's read as a label, and
  its end on that line.

#### The roles that speakers start with (interview.tests)

- A label that comes just once, such as "Date:", starts out as not counted. So does one that ends in a
  word with no capital, if two other speakers' don't.
- A label that ends in "?" is a speaker of its own, who starts out as not counted, however often it
  comes. "Sam (Laughs)" and "Sam (Laughs!)" start out with Sam's role.
- A participant who's only labeled "P" or "Speaker 2" is named after the interview.

### Participants (study.tests, renaming.tests and views/interview_dialog.tests)

- A participant is known by name, whatever its capitals, spacing, kind of apostrophe or invisible
  characters, though accents matter. So someone who's interviewed twice, or has two labels in one
  interview, counts once. The page says so when a name is in another interview, and keeps that spelling.
- If you save a new name for someone who's also in another interview, or who keeps the old name under
  another label, the page asks whether to rename them everywhere or only here, as a different person.
  It asks about each such person. Another spelling of the same name isn't a new one.

### Passages and codes (snapping.tests, codebook.tests, study.tests and overlap.tests)

- A selection grows to whole words. Passages can overlap, and each stays for as long as it has a code or
  a memo.
- No two codes share a name, anywhere in the tree. So a typed path goes on from the last code in it that
  exists, and the picker shows where that is.
- Deleting a code deletes its own memos.
- Overlaps doesn't pair a theme with the codes inside it.

### Quotes and their context (context.tests, views/theme_sheet.tests and views/export_items.tests)

- A participant's neighboring turns are joined by a space, in a quote and in its context.
- **With context** widens a theme's quotes on the Themes screen and in that theme's Export menu, and
  nowhere else. It starts off, lasts until you reload, isn't a step of Undo, and changes no count and
  nothing that's saved. Two quotes stay two, even if they come to read alike.
- A quote gains the rest of its first and last sentences, and one more sentence at each end.
- A sentence ends at a line break, at a space after ".", "?" or "!", and at the end of a turn, both here
  and in the search. Spacing alone isn't a sentence.

### Giving words to another speaker (dividing.tests and views/give_menu.tests)

- Words from one turn can be given to any other speaker of the interview, or to a new interviewer if it
  has none. The "Said by" menus show a participant's name, and add the label where two choices would
  read alike.
- The turn becomes up to three, which aren't joined to their neighbors, and so are separate answers.
- Punctuation that touches the given words goes with them. In text with no spaces, a mark that closes
  the word before ("。") or opens the word after ("「") stays with that word.
- Only the spacing at the cuts is dropped, and even that stays if it's all that tells two passages apart.

### Correcting words (correcting.tests and views/correct_dialog.tests)

- You retype words of one turn. The change runs from the first word that differs to the last, comparing
  from the front and then from the back. A word includes its punctuation, and spacing can be corrected
  too. What you type isn't read for labels.
- In what you type, several spaces or line breaks become one, and a space is added if a word would run
  into one that wasn't selected. Deleting words leaves no doubled space, and none at the edge of a turn
  or a quote.
- A change is refused if it would leave a turn or a passage with no words.
- A passage that has all of the selected words gets all that you type in their place, even words that
  are only added at an end. That isn't warned about as stretching.

### Replacing across the study (matching.tests, replacing.tests and views/replace_dialog.tests)

- It looks in turns, memos, titles, codes' names, speakers' labels and participants' names. It also
  looks in the name of a merged code that's shown under its memos. A participant is one match, and so is
  a label of one interview.
- A phrase is compared as participants' names are. A match has no letter or digit touching it, except in
  scripts that use no spaces.
- Matches are taken left to right. The replacement goes in as typed, even with spaces at its ends, but a
  name or a title is then tidied, as it is in its own dialog.
- Nothing changes if two participants, two codes, or two labels of one interview would get one name.

### Other passages, after correcting or replacing (turn_edits.tests and correcting.tests)

- A passage that had any of a change's old words gets all of its new ones. Words that are only inserted
  join it just if it has the words on both sides. So if you select "safe here." and add "not" in front,
  a passage that's just "safe" doesn't gain it.
- Passages that come to cover the same words become one, with all their codes. Their memos are joined by
  a blank line, in their earlier reading order.
- The page says beforehand if passages will be stretched or joined.

### Undo (views/passage_editor.tests and state/desk.tests)

- Undo (Ctrl+Z) goes back through your changes, until you reload or another tab changes the study. A
  correction, a whole replacement, and one save of new names are each one step.
- Picking a code leaves you in **Find or make a code**. While that's empty, Ctrl+Z does what Undo does,
  and Ctrl+Shift+Z what Redo does. A memo that you typed first is an earlier step, so undoing the code
  leaves it.
- In any other field, and in that one once it has text, the keys take back and restore the typing. If
  you've just emptied it, Ctrl+Shift+Z restores the typing only if Redo has nothing to do.

### When Undo or another tab changes what's open (bookmark.tests, and each dialog's in views/)

- If turns are divided, joined or reworded, or labels are replaced, an editor that's open on words that
  may have moved or changed closes, and saves nothing more. In an open split, the cards of passages that
  moved go back to the first pile.
- No words are changed that you weren't shown. A correction can't be saved once its turn has changed or
  may have moved. Matches have to be found again after any change, and those that are just as they were
  keep their ticks.

### Saving (backup.tests, state/desk.tests and views/study_menu.tests)

- A backup, or the browser's saved study, is checked each time that it's read. It's refused if its tree
  has a loop, or if it refers to a code or an interview that isn't there. If it spells a name in several
  ways, it opens with the first.
- A saved study that can't be read is set aside at the next save. The menu at the top right offers its
  text, unchanged, for as long as the browser holds it.
- If a save fails, the page says so and offers a backup. If another tab saves after that, the failed tab
  saves nothing, not even an Undo, until you choose which version to keep. It offers a backup of each,
  and what you do meanwhile is part of its own. Keeping the other tab's clears Undo, and reloads the page
  if that version can't be read.
- The browser asks before a reload loses a failed save, a split's piles, or a transcript that hasn't
  been added.

## Limits

### Size and reach

- Stet's pages are experimental. This one has only been tried in Chromium, and never with a real finger
  selecting. A phone's browser may not ask before a reload.
- A browser keeps one study, of up to about 5 MB. A dozen hour-long interviews take about 1 MB.
- Undo goes back 100 changes, and the search lists its first 100 sentences.
- The keyboard can select nothing finer than a sentence.
- A passage's ends can't be edited, and a turn can't be deleted. A transcript is read only as it's
  added, even if a later version of the page would find other turns.
- A text file in UTF-16 is refused, and so is one in Windows-1252 that has a curly apostrophe, so paste
  their words.
- A backup that was edited by hand can have a passage past the end of its transcript, a speaker with no
  role, or two codes with one name.

### Transcripts that are misread

The counts, the quotes and their context follow these mistakes. Where words have gone to the wrong
speaker, select them and choose **Give to another speaker**.

These labels are missed, so their words stay with the speaker before.

- If every label is like "Sam (10:32 AM):", no speakers are found.
- A speaker who never starts a line is missed.
- "[Sam]" with no colon is missed, and so is a label in mid-sentence, as in "the rent Sam: why?"
- After a sentence or inside a remark, "Sam (Laughs):" is missed unless it also starts a line somewhere.
- A label with a range of times after the name is missed, unless the range is in brackets and that
  speaker has an ordinary label too.

This speech is taken for a label.

- A wrapped line such as "thing: the rent" gets a speaker of its own, and so can "Around 6:30", unless
  it's a turn's first line.
- A wrapped line "9:00 - 17:00 Monday: nothing else." is read as a label, and loses its times.
- A line that's only a speaker's name is read as their label, so the answer "Sam" is lost, and any words
  after it go to Sam.
- Reported speech can change speaker, as in "Ana: I told him. Sam: you must pay.", and "(Sam - my
  brother)" is read as Sam's remark.

These people are joined or parted, or get words that nobody said.

- One plain "Parent:" anywhere makes "Parent (mother)" and "Parent (father)" one person.
- Labels that differ only by a leading number, such as "01 F:" and "02 F:", become one speaker, which
  can't be put right in the page.
- Someone who's only ever "Ana (laughs)" and "Ana (sighs)" is two people, until you give both one name.
- The Turkish "IŞIK" and "Işık" are different names, as "Perez" and "Pérez" are, so someone who's spelled
  both ways counts twice.
- If every line is numbered, the numbers of the lines with no label are quoted as speech.
- An italic label in Markdown, such as `*Ana:* Rent.`, gives the speaker `*Ana` and the words `* Rent.`

### What replacing misses

- It misses nicknames, initials, misspellings, other accents, Turkish capitals ("IŞIK" for "Işık"), and
  names with an ending joined on ("Anas", or "민수는" for "민수").
- It misses a phrase that's divided between turns, and details that identify someone without a name.
- It doesn't search again, so it misses a match that the replacement itself has or makes, with the words
  beside it or by joining two memos.
- It can't reach earlier backups, exports and copied quotes, your original transcripts, or one that's
  pasted but not yet added.
- It leaves an unreadable study that the browser has set aside, and the old words that Undo keeps until
  you reload.

### Counts and quotes that may surprise you

- Sentences are found roughly, so "Dr." ends one, and "。" or a stop inside quotation marks doesn't.
- A turn with no sentence ends is one sentence, so with context each of its quotes takes in all of it.
- A correction can leave a passage with only the interviewer's words, which lowers a count without
  warning.
- Giving an "Mm-hm." to the interviewer divides the answer, so themes on its two sides no longer meet.
- The CSV puts an apostrophe before a leading dash, so that a spreadsheet won't run it as a formula.

### Faults in the page

- If another tab opens a different study while "Delete “Visit”?" is showing, Delete removes that study's
  interview instead, and the same goes for a code.
- A double click on a memo's ✕ deletes two memos.
- A selection that's let go over a note in the margin takes in the wrong words.
- A brisk drag can select nothing, if it starts while another selection's editor is open.
- Enter picks any code that contains the typed letters before making a new one, so "Trust" can give
  Distrust.
- Once there's a "Barriers > Time", typing "Benefits > Time" codes the passage under Barriers, and makes
  no Benefits.
- A second file that's dropped on a new transcript keeps the first one's title.

## Working on the code

    stet test           # runs the tests, which need Chromium
    stet prove          # proves the claims
    stet release        # writes the site to site/dist

In site/src, rules/ has the plain functions and their claims, state/ has what the page remembers,
views/ has what it draws, and sample/ has the invented study. Start with rules/study.stet and
rules/evidence.stet. rules/promises.stet states what's counted and quoted in terms of the study, and
rules/transcript.stet lists the stages of reading a transcript. The page tests share the helpers in
browsing.tests, and readme.tests follows the example above.

The page uses Stet's look, panes, tree view, data table, sortable board, uploads, avatars, icons and
widgets. It leaves out these parts, which might have fitted.

- The code picker is a `Combobox` and not a `MultiSelect`, so that the tree stays open for one click,
  and so that leaving the field never makes a code.
- The tables don't use the data table's `grid`, since their squares aren't edited.
- The table of matches has its own ticks in place of the data table's selection, since they start ticked
  and outlast a new search.
- A correction isn't drawn by `diff_view`, which finds changes in its own way, and so could mark other
  words than the one stretch that the passages follow.
