// Takes out of typed text whatever can't be seen on paper, so that two texts which read the same
// are equal.
import unicode

// The words, with one space between them, and with each accented letter spelled in one way.
pub fn line(typed: Str) -> Text {
  var visible = ""
  for c in typed.chars {
    if not unicode.is_default_ignorable(c) { visible.push_char(c) }
  }

  unicode.nfc(unicode.words(visible).join(" "))
}

pub fn lines(typed: Str) -> Text {
  typed.lines().map(it => line(it)).filter(it => not it.is_empty()).join("\n")
}

test line {
  " Right  horn "               => "Right horn"
  "Right\u{a0}horn\t"           => "Right horn"
  "Ri\u{200b}ght \u{200b} horn" => "Right horn"
  "Ma\u{304}ui’s hook"          => "Māui’s hook"
  " \u{3000}"                   => ""
}

test lines {
  "Mould G4 \r\n\n  Telesis\n" => "Mould G4\nTelesis"
  "\n"                         => ""
}

test "tidy text has no spaces for a browser to drop, and stays as it is" (typed: Text) {
  for row in lines(typed).lines() { expect row == row.words().list().join(" ") and row != "" }
  expect lines(lines(typed)) == lines(typed) and line(line(typed)) == line(typed)
}
