import ./desk { Desk }
import ./keyboard { escape, f1 }

test "F1 shows the help, and keys don't reach the text behind it" {
  var desk = Desk.new("hello")
  expect desk.press("{f1}xyz").text().contains("undo and redo")
  expect not desk.press(escape).text().contains("undo and redo")
  expect desk.text(:message) == "hello"
}

test "the help, the line of keys and the empty list of findings show Ctrl-R" {
  var desk = Desk.new()
  desk.session.resize((80, 24))
  rows = desk.press("").text().lines().map(line => "{line}")
  expect rows[22].ends_with("ctrl+r check") and rows[23] == "ctrl+q quit"
  expect rows[..8].any(row => row.contains("Ctrl-R"))
  expect desk.press(f1).text().contains("check every name on the account, and answer")
}

test "all of the help fits on a small screen, with Ctrl-D" {
  var desk = Desk.new()
  desk.session.resize((80, 24))
  screen = desk.press(f1).text()
  expect screen.contains("Ctrl-D             add what an xn-- name stands for to the reply")
  expect screen.contains("where two lookalike words differ")
}
