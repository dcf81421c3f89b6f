// Ctrl-K, on the screen.
import ./desk { Desk, dialog_lines }
import ./field { Field }
import ./keyboard {
  backspace, check, clean, ctrl_j, delete, down, enter, escape, explain, next, paste, quit, redo,
  right, select_all, shift_right, shift_tab, tab, undo, up,
}

test "cleaning asks first, and Escape changes nothing" {
  message = "p\u{430}y\u{200b}pal"
  var desk = Desk.new(message)
  screen = desk.press(select_all + clean).text()
  expect screen.contains("[x] 1:2 U+0430 → U+0061: Cyrillic small letter a → Latin small letter a")
  expect screen.contains("[x] 1:4 remove U+200B zero width space")
  desk.press("xyz{delete}{paste("more")}{escape}")
  expect desk.text(:message) == message and desk.app.proposal() is none
}

// Returns the dialog's first row for this message, on a screen of 80 columns.
fn first_change(message: Str, account: Str = "") -> Text {
  var desk = Desk.new(message, account)
  desk.session.resize((80, 24))
  screen = desk.press(clean).text()
  screen.lines().first_where(row => row.contains("[x]")) else panic("nothing is ticked in {screen}")
}

test "a long name doesn't push the replacement out of the dialog" {
  expect first_change("My domain is ma\u{456}l").contains("U+0069")
}

const bundled: [u8] = embed "lookalikes.txt"

test "both codes of a change fit in the dialog, for each lookalike in the table" {
  for line in bundled.utf8_lossy().lines() {
    [digits, target, ..] = line.words().list() else continue
    number = digits.parse_digits(16) else continue
    char = Char.of(u32(number)) else panic("{digits} isn't a character")
    edge = if target.is_ascii() { "x" } else { target }
    row = first_change("{"\n".repeat(100)}My name is {edge}{char}{edge}", edge + target + edge)
    expect row.contains("U+{digits}") and row.contains(hidden.code(target.char_list()[0]))
  }
}

test "no key in the dialog but Enter changes a text, or the selection that's on offer" {
  var desk = Desk.new("ok p\u{430}y")
  desk.press(clean)
  offered = desk.app.proposal()?.selection
  desk.press(
    each(explain, next, select_all, redo, tab, backspace, delete, "x", paste("x\r"), shift_right)
  )
  expect Field.all.map(field => desk.text(field)) == ["ok p\u{430}y", "", ""]
  expect desk.app.proposal()?.selection == offered and offered is not none
}

test "only the ticked changes are made, and one undo takes them back" {
  message = "p\u{430}y\u{200b}p\u{430}l"
  var desk = Desk.new(message)
  desk.press("{select_all}{clean}{down} {enter}")
  expect desk.text(:message) == "pay\u{200b}pal"
  desk.press(undo)
  expect desk.text(:message) == message
  desk.press("{select_all}{clean}n{enter}")
  expect desk.text(:message) == message
}

test "Enter says how many changes it made, and the preview is then about those" {
  var desk = Desk.new("sh\u{43e}p")
  unchanged = desk.press("{clean}n{enter}").text()
  expect unchanged.contains("Nothing was ticked, so nothing has changed.")
  expect not unchanged.contains("Explanation of what was cleaned")

  changed = desk.press("{clean}{enter}").text()
  expect changed.contains("Made 1 change. Ctrl-Z undoes that.")
  expect changed.contains("Explanation of what was cleaned")
}

test "the marks in the dialog follow the keys, and Enter does as they say" (presses: List<u8>) {
  var desk = Desk.new("p\u{430}y\u{200b}p\u{430}l"), ticks = [true, true, true], highlighted = 0
  var screen = desk.press(select_all + clean).text()
  for press in presses.first_items(12) {
    key = [down, up, " ", " ", "a", "n"][press % 6]
    screen = desk.press(key).text()
    match press % 6 {
      0 => highlighted = min(highlighted + 1, 2)
      1 => highlighted = max(highlighted - 1, 0)
      2 | 3 => ticks[highlighted] = not ticks[highlighted]
      else => ticks = [key == "a"; 3]
    }
  }

  var expected = ""
  for at, (odd, plain) in [("p\u{430}", "pa"), ("y\u{200b}", "y"), ("p\u{430}", "pa")] {
    expect screen.contains("[{if ticks[at] { "x" } else { " " }}] 1:{2 * at + 2} ")
    expected.add(if ticks[at] { plain } else { odd })
  }

  desk.press(enter)
  expect desk.text(:message) == "{expected}l"
}

test "with nothing selected, only the current finding is offered" {
  var desk = Desk.new("sh\u{43e}p c\u{430}rt")
  desk.press("{clean}{enter}")
  expect desk.text(:message) == "shop c\u{430}rt"
}

test "a finding under the caret comes before one that ends there" {
  var desk = Desk.new("sh\u{43e}p\u{a0}x")
  desk.press("{right.repeat(4)}{clean}{enter}")
  expect desk.text(:message) == "sh\u{43e}p x"
}

test "the dialog leaves short Russian words out, and doesn't tick a longer one" {
  greeting = "Здравствуйте, а что со счётом? Мой адрес"
  var desk = Desk.new("{greeting} a.smith@p\u{430}y.co", "a.smith@pay.co")
  screen = desk.press(select_all + clean).text()
  expect screen.contains("[x] 1:51 U+0430") and desk.app.proposal()?.changes.size == 1

  (ending, mark) = each(("", "[ ]"), (".com", "[x]"))
  desk = Desk.new("I wrote \u{430}\u{440}\u{440}\u{4cf}\u{435}{ending} there", "apple.com")
  expect desk.press(select_all + clean).text().count(mark) == 5
}

test "an odd part of a name is made Latin, though a Russian word looks like it" {
  var desk = Desk.new("\u{441}\u{43e} pay.c\u{43e}")
  expect desk.app.report.findings.size == 1 and desk.cites("(line 1, column 9) is U+043E")
  desk.press("{select_all}{clean}{enter}")
  expect desk.text(:message) == "\u{441}\u{43e} pay.co"
}

test "a fake dot beside another odd character is explained and cleaned with it" {
  (message, cited) = each(
    ("sho\u{440}\u{2024}com", ["column 4) is U+0440", "column 5) is U+2024"]),
    ("shop\u{200b}\u{2024}com", ["column 5) is U+200B", "column 6) is U+2024"]),
  )
  var desk = Desk.new(message)
  expect cited.all(citation => desk.cites(citation))
  desk.press("{clean}{enter}")
  expect desk.text(:message) == "shop.com"
}

test "cleaning doesn't turn one good name on the account into another" {
  (first, second) = each(("Yildiz", "Y\u{131}ld\u{131}z"), ("cop.ru", "\u{441}\u{43e}\u{440}.ru"))
  var desk = Desk.new("I am {second}", "{first}\n{second}")
  expect desk.press(clean).text().contains("Nothing in the selection can be cleaned")
  desk.press(enter)
  expect Field.all.map(field => desk.text(field)) == ["I am {second}", "{first}\n{second}", ""]
  expect desk.app.report.findings.any(finding => finding.place.field is :account)
  expect dialog_lines(desk.press(check))[2..] == [second, "[ ] same, at 1:6, once {second}"]
}

test "an odd name beside those is still cleaned" {
  var desk = Desk.new("", "Yildiz\nY\u{131}ld\u{131}z\nsh\u{43e}p.com")
  expect desk.press("{tab}{select_all}{clean}").text().contains("[x] 3:3 U+043E")
  expect desk.app.proposal()?.changes.size == 1
}

test "the reply's odd characters can be cleaned, but aren't findings" {
  var desk = Desk.new()
  expect desk.press("{shift_tab}sh\u{43e}p\u{200b}").text().contains("No hidden marks")
  desk.press("{select_all}{clean}{enter}")
  expect desk.text(:reply) == "shop"
}

test "it says so if there's nothing to clean" {
  var desk = Desk.new("привет")
  expect desk.press(clean).text().contains("Select the text to clean first.")
  desk.press(enter)
  expect desk.press(select_all + clean).text().contains("Nothing in the selection can be cleaned")
}

test "Enter or Escape closes that dialog, and only the next Enter adds a line" {
  var desk = Desk.new("Hello")
  desk.press(clean)
  expect not desk.press(each(enter, escape)).text().contains("Select the text to clean first.")
  expect desk.text(:message) == "Hello"
  desk.press(enter)
  expect desk.text(:message) == "\nHello"
}

test "no key changes a text while that dialog is open" {
  var desk = Desk.new("ok p\u{430}y")
  desk.press("{shift_tab}Hello{select_all}{clean}")
  keys =
    each("x", " ", backspace, delete, ctrl_j, paste("x\r"), explain, redo, clean, next, tab, quit)
  expect desk.press(keys).text().contains("Nothing to clean") and not desk.session.has_quit()
  desk.press(enter)
  expect Field.all.map(field => desk.text(field)) == ["ok p\u{430}y", "", "Hello"]
  expect desk.app.focus == :reply and not desk.app.has_dialog()
}
