test "wraps at spaces, and splits only a word that's too long" {
  expect Style.body.wrap("Now the day is over", 75) == ["Now the day", "is over"]
  expect Style.body.wrap("O Hallelujah", 45) == ["O", "Halleluj", "ah"]
  expect Style.body.wrap("e\u{301}e\u{301}", 1) == ["e\u{301}", "e\u{301}"]
}

test "wrapping loses no letter, and overruns only for a single one" (
  text: Text,
  style: Style,
  width: u8,
) {
  lines = style.wrap(text, width)
  expect lines.join("").replace(" ", "") == text.words().list().join("")
  expect lines.all(line => style.width(line) <= width or unicode.grapheme_count(line) <= 1)
}

test "text can't break out of its element" {
  expect Style.cue.draw("<b> & \u{1}", 0, 0).xml().contains(">&lt;b&gt; &amp; \u{fffd}</text>")
}

test "a block grows by a line at a time" {
  var block = Block {}
  block.write("Now the day is over", :body, 10, 80)
  expect block.shapes.size == 2 and block.height == 2 * Style.body.line_height()
}
