import ./helpers { span }

test "small zones are their own labels" {
  var labeler = Labeler.new([span(0, 9, 0), span(10, 19, 65_534)])
  expect labeler.encode(0) == 0
  expect labeler.encode(65_534) == 65_534
  expect labeler.encode(none) == gap_label
  expect [0, 65_534, gap_label].map(label => labeler.legend().decode(label)) == [0, 65_534, none]
}

test "if one zone is too large to be a label, each answer is numbered once, as it comes" {
  var labeler = Labeler.new([span(0, 9, 7), span(10, 19, 65_535)])
  answers: List<Zone?> = [none, 7, 65_535, 7, none]
  labels = answers.map(answer => labeler.encode(answer))
  expect labels == [0, 1, 2, 1, 0]
  expect labels.map(label => labeler.legend().decode(label)) == answers
}
