# Reviews

## 2027-01-08, at 6c3a7d5

I read the rules, the state and the views, and drove the page in Chromium from tests that aren't
committed. I tried many forms of label and caption, odd names in Replace and the search, context at
the edges of turns, merging a parent into its child, Ctrl+Z during a split, replacing the study and
getting it back by Undo and by a backup, a backup cut short, and 450 random steps. A dozen hour-long
interviews with 200 codes, a split of 300 cards and a long transcript on one line each took seconds.
I didn't try two tabs beyond reading their code and tests.

I found five bugs, and none in a proved rule. The page gives no warning for any of them. In the
inputs, " / " stands for a line break.

### Bugs, worst first

1. **Two speakers who differ by a word in brackets become one person.**
   - Input: paste `Sam: Who pays the rent? / Parent (mother): I do. / Parent (father): I never do. /
     Sam: Is it hard? / Parent (mother): Very. / Sam: And for you? / Parent (father): Not at all.`
     Code the whole of turn 2 Rent.
   - Right: two participants, each with their own words. The labels differ, and the brief counts by
     participant.
   - Seen: one speaker, "Parent". Rent is "Raised by 1 of 1 participant", with the quote "I do. I
     never do." The words "mother" and "father" aren't saved anywhere, and no second speaker can be
     added, so it can't be put right in the page.
   - The same happens to an interviewer. `Speaker (male): Who pays? / Speaker (female): I do.` is
     read as one participant's turn.

2. **The interviewer's words are quoted as a participant's if the label has a "?" or a "!".**
   - Input: paste `Sam: Who pays? / Ana: I do. / Sam?: Is the rent too high? / Ana: Yes. / Sam: Why? /
     Ana: It rose. / Sam (Laughs!): That's robbery. / Ana: It is.` Code Ana's turns Rent.
   - Right: neither of those lines is Ana's. Each starts with a label and a colon, the brief says that
     the interviewer's words never count, and README.md's "Text that can be read two ways" has
     neither form.
   - Seen: the CSV quotes Ana as "I do. Sam?: Is the rent too high? Yes." and "It rose. Sam (Laughs!):
     That's robbery. It is." With only "It rose." coded, "With context" still exports Sam's remark
     under her name.
   - Likewise `P?:`, for an unknown voice in a group. `P1: I do. / P?: I never do.` is all P1's.

3. **Replacing misses a Turkish name in capitals, so the real name is exported.**
   - Input: `SAM: Why, Işık? / IŞIK: Rent. / SAM: And? / IŞIK: Bills.`, with "Rent." coded. Replace
     "Işık" by "P1" across the study, and download the quotes.
   - Right: the participant and the label match too. README.md says that capitals don't matter, and
     this isn't among the things that it says replacing misses.
   - Seen: one match, in Sam's turn. The Markdown still says "— IŞIK (Visit)". A second interview
     labeled "Işık:" also makes her two participants.

4. **An answer that's just a speaker's name is lost.**
   - Input, with each label on its own line and a blank line between turns: `Sam: / What should I call
     you? / Ana: / Ana / Sam: / Who told you of the study? / Ana: / Sam / Sam: / Why? / Ana: / No idea.`
   - Right: six turns, in which Ana answers "Ana", "Sam" and "No idea." README.md names only times and
     line numbers as dropped.
   - Seen: two turns. Her first two answers have gone, and Sam's three questions are one turn.
   - In wrapped text, `Ana: I live with / Sam / and the kids.` loses "Sam", and gives "and the kids."
     to the interviewer.

5. **A caption's markup ends up in the quotes.**
   - Input: a WEBVTT transcript, which the page offers to open, with a cue of two lines, `<v Ana>The
     rent is high and / it keeps rising.</v>`, and then the cue `<v Ana>Gas &amp; light too.</v>`.
   - Right: "The rent is high and it keeps rising." and "Gas & light too." A cue of one line does
     lose its `</v>`.
   - Seen, in the transcript and the CSV: "The rent is high and it keeps rising.</v> Gas &amp; light
     too."

### For the owner to decide

README.md names the first four. I tried each, and it's as described.

- **Context stops at anyone else's turn,** though the ticket lets it come from the neighboring one. So
  "Yes.", in answer to "Is it the rent?", gains nothing, and that's the quote that most needs it.
- **Context's sentences are rough.** After "Then Dr. Lee came.", a quote begins "Lee came." A Chinese
  quote takes in its whole turn, which may export much more than she meant to share.
- **An interviewer's words with no usable label count as the participant's.** That's so for an
  unlabeled line, "[Sam] how much?", and a "Research assistant:" who speaks once. Context can now add
  such words to a quote even if she took care not to select them.
- **Reported speech can change speaker.** In "Ana: I told him. Sam: you must pay.", the last three
  words become the interviewer's, and so aren't counted.
- **A second file keeps the first one's title.** Drop Ana.txt by mistake, and then Bo.txt. The title
  stays "Ana", and a participant labeled "P" is named Ana. The form does show both.
