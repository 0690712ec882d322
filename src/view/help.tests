// The keys that the help and the hints name.
import ../testing/desk { Desk }
import ../testing/key
import ../testing/shown { has_words }

test "the help has the keys for plans" {
  var desk = Desk()
  shown = desk.press(key.help)
  for words in ["w save the plan", "p on its report, see its plan", "b there, go back"] {
    expect has_words(shown, words)
  }
}

test "the hints and the help have the keys for the target, and nothing is cut off or says 10" {
  var desk = Desk()
  desk.press(key.next_kind.repeat(2) + each(key.lower_target, key.raise_target).repeat(10))
  (keys, words) = each(
    ("", "</> target"),
    (key.tab_to('A'), "</> target"),
    (key.help, "< > lower, raise the target"),
  )
  shown = desk.press(keys)
  expect has_words(shown, words) and not shown.contains("…") and not has_words(shown, "10")
}
