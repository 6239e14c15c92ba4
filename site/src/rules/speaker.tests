import ./fixtures { chip, chips, names }

const red = SpellingId(1)
const warm = SpellingId(2)

test "a chip can be in two words, and is erased from one at a time" {
  var speaker = Speaker()
  speaker.add(red, chips("F1 F2"))
  speaker.add(warm, chips("F2 F3"))
  expect names(speaker.territory([red, warm])) == "F1 F2 F3"
  speaker.erase(red, chips("F2 F3"))
  expect names(speaker.territory([red])) == "F1"
  expect names(speaker.territory([warm])) == "F2 F3"
}

test "a chip that wasn't shown can't be circled or starred" {
  var speaker = Speaker()
  speaker.mark_unseen(:this_word, red, chips("F2"))
  speaker.add(red, chips("F1 F2"))
  speaker.toggle_star(red, chip("F2"))
  expect names(speaker.territory([red])) == "F1"
  expect speaker.best(red) is none
}

test "a chip that has a word stays shown" {
  var speaker = Speaker()
  speaker.add(red, chips("F1"))
  speaker.mark_unseen(:this_word, red, chips("F1 F2 F3"))
  speaker.mark_seen(:this_word, red, chips("F3"))
  expect names(speaker.unseen_for([red])) == "F2"
}

test "the star moves, comes off, and goes with its chip" {
  var speaker = Speaker()
  speaker.toggle_star(red, chip("F1"))
  speaker.toggle_star(red, chip("F2"))
  expect speaker.best(red) == chip("F2")
  speaker.toggle_star(red, chip("F2"))
  expect speaker.best(red) is none and names(speaker.territory([red])) == "F1 F2"
  speaker.toggle_star(red, chip("F1"))
  speaker.erase(red, chips("F2"))
  expect speaker.best(red) == chip("F1")
  speaker.erase(red, chips("F1"))
  expect speaker.best(red) is none and not speaker.knows(red)
}

test "what was shown for a spelling is settled by its first chip, even if that's erased" {
  var speaker = Speaker()
  speaker.mark_unseen(:this_word, warm, chips("F2 F3"))
  speaker.add(red, chips("F1"))
  speaker.erase(red, chips("F1"))
  speaker.mark_seen(:this_word, warm, chips("F3"))
  expect names(speaker.unseen_for([red])) == "F2 F3" and names(speaker.unseen_for([warm])) == "F2"
}

test "a combined word goes by the spellings that have chips, or by all if none has" {
  var speaker = Speaker()
  speaker.add(warm, chips("F1"))
  speaker.mark_unseen(:this_word, red, chips("F2 F3"))
  speaker.add(red, chips("F1"))
  speaker.mark_unseen(:this_word, warm, chips("F3 F4"))
  expect names(speaker.unseen_for([red, warm])) == "F3"
  speaker.erase(warm, chips("F1"))
  expect names(speaker.unseen_for([red, warm])) == "F2 F3"
  speaker.erase(red, chips("F1"))
  expect names(speaker.unseen_for([red, warm])) == "F3"
}
