# Reviews

Since these were written, the first review's bugs 1, 2 and 5 have been fixed. So have the second's bug
1, the caption's NOTE in its bug 4, and the correction that left a quote saying the opposite. The owner
has decided that context stops at anyone else's turn. The rest are still open.

## 2027-01-08, at 6c3a7d5

I read the rules, the state and the views, and drove the page in Chromium from tests that aren't
committed. I tried many forms of label and caption, odd names in Replace and the search, context at
the edges of turns, merging a parent into its child, Ctrl+Z during a split, replacing the study and
getting it back by Undo and by a backup, a backup cut short, and 450 random steps. A dozen hour-long
interviews with 200 codes, a split of 300 cards and a long transcript on one line each took seconds.
I didn't try two tabs beyond reading their code and tests.

I found five bugs, and none in a proved rule. The page gives no warning for any of them. In the
inputs, " / " stands for a line break.

### Bugs, worst first

1. **Two speakers who differ by a word in brackets become one person.**
   - Input: paste `Sam: Who pays the rent? / Parent (mother): I do. / Parent (father): I never do. /
     Sam: Is it hard? / Parent (mother): Very. / Sam: And for you? / Parent (father): Not at all.`
     Code the whole of turn 2 Rent.
   - Right: two participants, each with their own words. The labels differ, and the brief counts by
     participant.
   - Seen: one speaker, "Parent". Rent is "Raised by 1 of 1 participant", with the quote "I do. I
     never do." The words "mother" and "father" aren't saved anywhere, and no second speaker can be
     added, so it can't be put right in the page.
   - The same happens to an interviewer. `Speaker (male): Who pays? / Speaker (female): I do.` is
     read as one participant's turn.

2. **The interviewer's words are quoted as a participant's if the label has a "?" or a "!".**
   - Input: paste `Sam: Who pays? / Ana: I do. / Sam?: Is the rent too high? / Ana: Yes. / Sam: Why? /
     Ana: It rose. / Sam (Laughs!): That's robbery. / Ana: It is.` Code Ana's turns Rent.
   - Right: neither of those lines is Ana's. Each starts with a label and a colon, the brief says that
     the interviewer's words never count, and README.md's "Text that can be read two ways" has
     neither form.
   - Seen: the CSV quotes Ana as "I do. Sam?: Is the rent too high? Yes." and "It rose. Sam (Laughs!):
     That's robbery. It is." With only "It rose." coded, "With context" still exports Sam's remark
     under her name.
   - Likewise `P?:`, for an unknown voice in a group. `P1: I do. / P?: I never do.` is all P1's.

3. **Replacing misses a Turkish name in capitals, so the real name is exported.**
   - Input: `SAM: Why, Işık? / IŞIK: Rent. / SAM: And? / IŞIK: Bills.`, with "Rent." coded. Replace
     "Işık" by "P1" across the study, and download the quotes.
   - Right: the participant and the label match too. README.md says that capitals don't matter, and
     this isn't among the things that it says replacing misses.
   - Seen: one match, in Sam's turn. The Markdown still says "— IŞIK (Visit)". A second interview
     labeled "Işık:" also makes her two participants.

4. **An answer that's just a speaker's name is lost.**
   - Input, with each label on its own line and a blank line between turns: `Sam: / What should I call
     you? / Ana: / Ana / Sam: / Who told you of the study? / Ana: / Sam / Sam: / Why? / Ana: / No idea.`
   - Right: six turns, in which Ana answers "Ana", "Sam" and "No idea." README.md names only times and
     line numbers as dropped.
   - Seen: two turns. Her first two answers have gone, and Sam's three questions are one turn.
   - In wrapped text, `Ana: I live with / Sam / and the kids.` loses "Sam", and gives "and the kids."
     to the interviewer.

5. **A caption's markup ends up in the quotes.**
   - Input: a WEBVTT transcript, which the page offers to open, with a cue of two lines, `<v Ana>The
     rent is high and / it keeps rising.</v>`, and then the cue `<v Ana>Gas &amp; light too.</v>`.
   - Right: "The rent is high and it keeps rising." and "Gas & light too." A cue of one line does
     lose its `</v>`.
   - Seen, in the transcript and the CSV: "The rent is high and it keeps rising.</v> Gas &amp; light
     too."

### For the owner to decide

README.md names the first four. I tried each, and it's as described.

- **Context stops at anyone else's turn,** though the ticket lets it come from the neighboring one. So
  "Yes.", in answer to "Is it the rent?", gains nothing, and that's the quote that most needs it.
- **Context's sentences are rough.** After "Then Dr. Lee came.", a quote begins "Lee came." A Chinese
  quote takes in its whole turn, which may export much more than she meant to share.
- **An interviewer's words with no usable label count as the participant's.** That's so for an
  unlabeled line, "[Sam] how much?", and a "Research assistant:" who speaks once. Context can now add
  such words to a quote even if she took care not to select them.
- **Reported speech can change speaker.** In "Ana: I told him. Sam: you must pay.", the last three
  words become the interviewer's, and so aren't counted.
- **A second file keeps the first one's title.** Drop Ana.txt by mistake, and then Bo.txt. The title
  stays "Ana", and a participant labeled "P" is named Ana. The form does show both.

## 2027-01-08, a second review, at aaa422c

I looked where the first review didn't, and drove the built site in Chromium with mouse, key and touch
events. I tried two tabs, double clicks, dragging selections, codes and cards, Ctrl+Z in fields and
dialogs, the code picker, corrections, the search, odd text in exports, more kinds of file, and a
backup that was edited by hand.

These all held: coding, splitting and replacing on an emulated phone; a 5 MB study that then outgrew
the browser's real limit; and killing the browser a second after a change. After each of 16 random
merges and splits, every passage and memo was there, and the counts agreed with a model of my own.
I didn't try another browser, or a finger's own selection, for which a script stood in.

I found six more bugs, and none in a proved rule. The page gives no warning for any of them. The Undo
button takes back the first three, if she notices before she reloads. " / " stands for a line break.
Where no transcript is given, it's one called "Visit", in which Ana says "The flat is damp. The rent is
high, and it keeps rising."

### Bugs, worst first

1. **Ctrl+Z after picking a wrong code erases the memo, and keeps the code.**
   - Input: with a code Damp in the study, select "rent is high,", type the memo "very firm", and wait
     a second. Click Damp in the list, and press Ctrl+Z.
   - Right: Damp comes off and the memo stays. README.md gives Ctrl+Z as Undo, and the code was the
     last change.
   - Seen: the passage is saved with Damp and no memo. That's so even if she clicks in "Find or make a
     code" first, and so has left the memo. With no memo, Ctrl+Z there just leaves the code on.

2. **"Delete “Visit”?" can delete another study's interview.**
   - Input: in one tab, choose Edit and then "Delete interview" on Visit, the study's first interview,
     and leave the question open. In a second tab, open the backup of another study, whose first
     interview is "Shift". Go back and press Delete.
   - Right: nothing is deleted, since Visit has gone. She agreed to lose Visit alone.
   - Seen: the question still names Visit, and Shift is deleted with its passages and memos.
   - Likewise "Delete “Rent”?" deleted Sleep, once the second tab had opened the sample.

3. **A double click on a memo's ✕ deletes two memos.**
   - Input: give a theme the memos "one", "two" and "three". Double-click the ✕ of the first.
   - Right: "two" and "three" are left. She pointed at one memo, and nothing asks before it goes.
   - Seen: only "three" is left.

4. **Line numbers, Markdown's marks and a caption's notes are quoted as the participant's words.**
   - Input: `1 Sam: What do you pay? / 2 Ana: I pay / 3 hundreds, and it keeps / 4 rising. / 5 Sam:
     Why? / 6 Ana: No idea.` Code turn 2.
   - Right: "I pay hundreds, and it keeps rising." Every line is numbered, and the page does drop the
     numbers before the labels.
   - Seen in the CSV: "I pay 3 hundreds, and it keeps 4 rising."
   - The page offers to open .md files, but `*Sam:* Why? / *Ana:* Rent. / *Sam:* And? / *Ana:* Bills.`
     gives the quote `* Rent.` from the participant `*Ana`. With the transcript above, Rent then counts
     Ana twice.
   - In a WEBVTT file, the comment `NOTE he seems to be lying`, after the cue `<v Bo>Rent.</v>`, becomes
     part of Bo's turn.

5. **A selection that overshoots onto a note in the margin takes other words.**
   - Input: `Sam: Why? / Ana: My son coughs. We may leave. / Sam: Oh? / Ana: Yes.`, in a window 1280
     wide. Code "My son coughs." Health. Drag rightward from "We" past the end of the line, and let go
     over the Health note. Type "Moving" and press Enter.
   - Right: "We may leave.", which she dragged across. Letting go just short of the note, or past it,
     does select to the end of the line.
   - Seen: "My son coughs. We" is highlighted and coded Moving, so it overlaps Health.

6. **A brisk second try at a selection selects nothing.**
   - Input: select from "flat" to "keeps", and give it no code. With its editor still open, drag from
     "rent" to "high,", with a first move of about 7 pixels or more.
   - Right: the editor opens on "rent is high,", as it does for that drag when none is open.
   - Seen: the editor closes and nothing is selected, in 18 tries of 18. A slow start works.

### For the owner to decide

README.md names the first five. I tried each, and it's as described.

- **A correction can leave a quote saying the opposite of the transcript.** In "We are safe here.",
  code "safe here." Open that passage, and correct it to "not safe here." The transcript gains the
  "not", but the passage is still "safe here.", and the dialog doesn't say so.
- **A correction can lower a count without warning.** Code from "rent" in Sam's "Is the rent high?" to
  "Yes." in Ana's "Yes. Anyway we stay." Delete "Yes.", and Rent goes from 1 participant to 0.
- **Speakers who differ only by a leading number become one.** `01 F:` and `02 F:` are both read as
  "F", and their neighboring turns are joined. As with the first review's first bug, it can't be put
  right in the page.
- **A typed path can code another theme.** After "Barriers > Time", typing "Benefits > Time" and Enter
  puts the passage under Barriers, and makes no Benefits.
- **An interviewer's "Mm-hm." hides an overlap.** In "The rent is high. Mm-hm. So I work Sundays.", Rent
  and Work meet in one answer. Give "Mm-hm." to Sam, and they meet in none.
- **Enter prefers any code that contains the typed letters to a new one.** "Trust" and Enter codes the
  passage Distrust, and "Rent" codes it Parenting. The list does highlight that row.
- **The CSV puts an apostrophe before a leading dash,** to keep it from being run as a formula. The
  quote "-Yes." is exported as `'-Yes.`, and each line of a memo's list as `'- first`.
- **A .txt file in UTF-16 is refused** as not "a plain text file", and so is one in Windows-1252 that has
  a curly apostrophe. The message does say to paste its words.
