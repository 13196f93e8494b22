fn Floor.move(edit self, kind: Kind, words: Str) {
  @open(Question { kind, words: wording.split(words), mover: none, moved_at: 0 })
}

fn Floor.texts(self) -> List<Text> { @questions.map(question => wording.join(question.words)) }

fn stacked() -> Floor {
  var floor = Floor.new()
  floor.move(:motion(""), "that we buy a bus")
  floor.move(:amendment(:replace(wording.split("a bus"))), "two red trams")
  floor.move(:amendment(:strike), "red")
  floor
}

test "an amendment to an amendment reaches the motion only if both carry" {
  (inner, outer, expected) = each(
    (true, true, "that we buy two trams"),
    (false, true, "that we buy two red trams"),
    (true, false, "that we buy a bus"),
    (false, false, "that we buy a bus"),
  )
  var floor = stacked()
  expect floor.settle(inner).kind == :amendment(:strike)
  expect floor.texts()[0] == "that we buy a bus"
  _ = floor.settle(outer)
  expect floor.texts() == [expected]
}

test "an amendment that doesn't fit, or is void, changes nothing even if it carries" {
  var floor = stacked()
  expect floor.misfit() is none
  kind: Kind = each(:amendment(:strike), :void_amendment)
  floor.move(kind, "blue")
  expect kind is :void_amendment or floor.misfit() == :missing("blue")
  _ = floor.settle(true)
  expect floor == stacked()
}

test "a motion that interrupts others starts again at degree 0, and leaves them alone" {
  var floor = stacked()
  floor.move(:motion(""), "to close the debate")
  expect floor.innermost_degree() == 0
  _ = floor.settle(true)
  expect floor == stacked() and floor.innermost_degree() == 2
}
