test "advice for a van that never lacked one part three times names none" {
  short = Tally { jobs: 4, callbacks: 4, expected_millionths: 0 }
  expect advice(:check_van(short, [])) == "Check the van’s stock."
}
