import ./interview { InterviewId }

// Takes and gives a start and an end, each as a turn and an offset.
fn snapped(from: (Size, Size), to: (Size, Size)) -> Text {
  turns = ["Why so?", "The café shut.", "房租太高"].map(text => Turn { speaker: "Ana", text })
  (start, end) = (Point { turn: from.0, offset: from.1 }, Point { turn: to.0, offset: to.1 })
  tidy = to_whole_words(Passage { interview: InterviewId(1), start, end }, turns) else return "none"
  "{tidy.start.turn}:{tidy.start.offset} to {tidy.end.turn}:{tidy.end.offset}"
}

test snapped {
  (1, 5), (1, 6)  => "1:4 to 1:9"
  (1, 3), (1, 10) => "1:4 to 1:9"
  (1, 3), (1, 4)  => "none"
  (0, 5), (1, 1)  => "0:4 to 1:3"
  (0, 7), (2, 0)  => "1:0 to 1:15"
  (2, 3), (2, 9)  => "2:3 to 2:9"
}
