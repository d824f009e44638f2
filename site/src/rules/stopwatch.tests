test "a time can be typed in several ways" {
  for typed in ["2:03.4", "2:03.40", " 123.4 ", "2.03.4", "2,03,4", "2:03,4"] {
    expect read_time(typed) == 12340
  }

  expect read_time("58") == 5800
  expect read_time("2:03") == 12300
  expect read_time("0:58.07") == 5807
}

test "what isn't clearly a time is refused" {
  for typed in [
    "", "0", "fast", "-5", "2:3", "2:60", "2:03.456", "1:02:03", "2:", ":30", "100:00",
  ] {
    expect read_time(typed) is none
  }

  expect read_time("9".repeat(18)) is none
}

test "a time shows its hundredths only if it has any" {
  expect [12340, 12307, 5800].map(time => show_time(time)) == ["2:03.4", "2:03.07", "0:58.0"]
}

test "a time reads back as it was shown" (time: Time) { expect read_time(show_time(time)) == time }

test "no text panics the reader" (typed: Text) { _ = read_time(typed) }
