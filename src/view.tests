// How the boxes, the findings and the status line are drawn.
import extra/tui { Frame }
import ./desk { Desk }
import ./drawing
import ./keyboard { next, previous, right, shift_right, tab }

// Returns what's in this style on the message's first row.
fn text_in(frame: Frame, style: Style) -> List<Text> {
  row = copy frame.runs()[1][1..]
  border = row.find_where(run => run.text.contains("│")) else panic("the message has a border")
  row[..border].filter(run => run.style == style).map(run => run.text)
}

test "stray letters and hidden characters stand out, and foreign words don't" {
  var desk = Desk.new()
  frame = desk.press("привет p\u{430}y\u{200b}pal می\u{200c}خواهم")
  expect text_in(frame, drawing.stray_style) == ["\u{430}"]
  expect text_in(frame, drawing.hidden_style) == ["‹ZWSP›"]
}

test "the status line names the character under the caret" {
  var desk = Desk.new("\np\u{200b}\u{430}")
  expect desk.press(right + right).text().contains("Line 2, column 2: U+200B zero width space")
  expect desk.press(right).text().contains("Line 2, column 3: U+0430 Cyrillic small letter a")
  expect desk.press(right).text().contains("Line 2, column 4: end of the text")
}

test "lookalikes are listed under the name that they pass for" {
  var desk = Desk.new("p\u{430}ypal.com or\npaypa1.com\u{a0}")
  screen = desk.press("{tab}paypal.com").text()
  rows = screen.lines().filter_map(line => line.split_text("││").get(1)?.trim_suffix("│").trim())
  expect rows[..3]
    == ["Looks like paypal.com (account)", "> p\u{430}ypal.com (1:1)", "paypa1.com (2:1)"]
  expect rows[3..5] == ["Has odd characters", "‹NBSP› (2:11)"]
}

test "letters that differ from a twin's are marked, even in a word of one alphabet" {
  var desk = Desk.new("paypa1", "paypal")
  expect text_in(desk.press(""), drawing.differing_style) == ["1"]
}

test "a mark that shares its letter's cell is marked and selected there" {
  var desk = Desk.new("ก\u{e48}\u{e38}", "ก\u{e38}\u{e48}")
  expect text_in(desk.press(""), drawing.differing_style) == ["ก\u{e48}\u{e38}"]
  expect ui.highlighted_text(desk.press(right + shift_right)).contains("ก\u{e48}\u{e38}")
}

test "only the wrong letter is marked, even if it makes the right ones look odd" {
  var desk = Desk.new("Верa", "Вер\u{430}")
  frame = desk.press("")
  expect text_in(frame, drawing.differing_style) == ["a"]
  expect text_in(frame, drawing.stray_style).is_empty()
}

test "Ctrl-N and Ctrl-P select each finding in turn" {
  var desk = Desk.new("ok sh\u{43e}p and c\u{430}rt")
  expect ui.highlighted_text(desk.press(next)).trim() == "sh\u{43e}p"
  expect ui.highlighted_text(desk.press(next)).trim() == "c\u{430}rt"
  expect ui.highlighted_text(desk.press(next + previous)).trim() == "c\u{430}rt"
}

test "Ctrl-N says so if there are no findings" {
  var desk = Desk.new("hi")
  expect desk.press(next).text().contains("There are no findings.")
}

test "the finding at the caret is the current one" {
  var desk = Desk.new("sh\u{43e}p c\u{430}rt")
  expect desk.press(right.repeat(6)).text().contains("Finding 2 of 2")
}

test "a long list scrolls to the current finding" {
  var desk = Desk.new("sh\u{43e}p\n".repeat(60))
  expect desk.press(next.repeat(50)).text().contains("> sh\u{43e}p (50:1)")
}

test "spaces at the ends of the account's name are drawn as dots, and stand out" {
  var desk = Desk.new("", "  Ann Lee  ")
  frame = desk.press("")
  expect frame.text().contains("│··Ann Lee··") and frame.text().contains("> ··Ann Lee·· (account)")
  expect frame.runs()
    .any(row => row.any(run => run.text == "··" and run.style == drawing.hidden_style))
}
