import io
import unicode
import ./save_file { saved_at }

with save_file

// The letter in mine.txt, or why it's refused.
fn verdict() -> Text {
  Text.from_chars(read("mine.txt")) catch refusal { "refused: {refusal.reason}" }
}

fn verdict_on(contents: [u8]) -> Text {
  Fs.files["mine.txt"] = copy contents
  verdict()
}

test "line breaks and tabs are tidied, and only the very end is trimmed" {
  expect verdict_on("Mabel, be mine. W.\n") == "Mabel, be mine. W."
  expect verdict_on("Chère Mabel ♥\r\nWalter \r\n\r\n") == "Chère Mabel ♥\nWalter"
  expect verdict_on("a\tb") == "a b"
  expect verdict_on("x") == "x"
  expect verdict_on("\n\t a \n\nb\t\n\t") == "\n  a \n\nb"
}

test "one byte-order mark at the very start is dropped" {
  expect verdict_on("\u{feff}Be mine") == "Be mine"
  expect verdict_on("\u{feff}{"x".repeat(2000)}") == "x".repeat(2000)
  expect verdict_on("\u{feff}\r\n") == "refused: the letter is empty"
  expect verdict_on("\u{feff}\u{feff}x") == "\u{feff}x"
}

test "every other code point is kept, even one that can't be seen" {
  text = each("a\u{feff}b", "a\u{a0}", "e\u{300}", "a\u{2028}", "👩\u{200d}💻", "\u{200f}א")
  expect verdict_on(text) == text
}

test "a letter may have 2,000 code points once it's tidied, however many bytes they take" {
  (written, sent) = each(("x", "x"), ("💌", "💌"), ("\u{300}", "\u{300}"), ("\r\n", "\n"))
  expect verdict_on("{written.repeat(1999)}x \n") == "{sent.repeat(1999)}x"
  expect verdict_on("{written.repeat(2000)}x")
    == "refused: the letter is too long: it has 2001 letters, and may have 2000"
}

test "an empty or blank file is refused" {
  expect verdict_on(each("", " \n \n", "\t\r\n")) == "refused: the letter is empty"
}

test "a file that isn't UTF-8 is refused" {
  // The last two are half of an è, and a surrogate.
  contents: List<u8> = each([0xff], ['a', 0xc3], [0xed, 0xa0, 0x80])
  expect verdict_on(contents) == "refused: it isn't UTF-8"
}

test "an escape is refused, and so is a CR with no LF after it, even at the end" {
  expect verdict_on("a\x1b[2Jb") == "refused: the letter has a control character, U+001B"
  expect verdict_on(each("a\rb", "a\r", "a\r\r\n", "a\r \n", "a\n\rb"))
    == "refused: the letter has a control character, U+000D"
}

test "just Unicode's control characters are refused, apart from a tab and a line break" {
  for code in 0..256 {
    char = Char(u8(code))
    is_refused = unicode.category(char).label == "Cc" and char != '\t' and char != '\n'
    expect verdict_on("a{char}b").starts_with("refused") == is_refused
  }
}

test "a file may have a megabyte, and no more" {
  expect verdict_on("x".pad_end(1_000_000)) == "x"
  expect verdict_on("x".pad_end(1_000_001)) == "refused: it's over a megabyte"
}

test "a missing file and a folder are refused" {
  expect verdict() == "refused: there's no such file"
  io.make_folders("mine.txt")
  expect verdict() == "refused: it isn't a plain file"
}

test "a file that can't be opened is refused" {
  Fs.denied = ["mine.txt"]
  expect verdict_on("x") == "refused: it can't be read: access is denied"
}

test "the week's save is refused, however it's spelled, but a copy of it isn't" {
  Fs.files[saved_at] = ['x']
  file: Path = each(
    "/home/walter/.stay-on-the-line/week.json",
    "../home/walter/../walter/.stay-on-the-line/week.json",
  )
  expect read(file) fails Refusal { reason: "it's the week's save, which the game changes" }
  expect verdict_on("x") == "x"
}

test "a letter is read with no home folder, or with a save that's out of reach" {
  Fs.files[saved_at] = []
  if each(true, false) { Env.vars.clear() } else { Fs.denied = [saved_at] }
  expect verdict_on("x") == "x"
}

// What a player may type, and what it's sent as.
table Keystroke | written: Str | sent: Char {
  plain         | "x"          | 'x'
  heart         | "♥"          | '♥'
  space         | " "          | ' '
  tab           | "\t"         | ' '
  lf            | "\n"         | '\n'
  cr_lf         | "\r\n"       | '\n'
}

test "each keystroke is one letter, up to the last that isn't blank" (keys: List<Keystroke>) {
  contents = keys.map(key => key.written).join("")
  if keys.find_last_where(key => key is :plain | :heart) is some(last) {
    expect parse(contents) == keys[..last + 1].map(key => key.sent)
  } else {
    expect parse(contents) fails Refusal { reason: "the letter is empty" }
  }
}
