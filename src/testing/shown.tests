// Reads the text of a screen.

// Whether a line has these whole words, however far apart they are.
pub fn has_words(shown: Str, words: Str) -> Bool {
  shown.lines().any(line => " {line.words().list().join(" ")} ".contains(" {words} "))
}

// A report's first row, and its counts that are on time, slow from overlap and slow from distance.
pub fn summary(shown: Str) -> Text {
  rows = shown.lines()[3..6]
  "{rows[0][..18].trim()}: {rows.map(row => "{row[18..26].trim()}").join(" ")}"
}
