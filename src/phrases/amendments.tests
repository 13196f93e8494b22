import ./helpers { proposal }

test "each kind of amendment is read" {
  anchor = wording.split("a")
  (phrase, action): (Str, Action) = each(
    (`to amend by striking out the words "b"`, :strike),
    (`to delete "b", seconded by Lee`, :strike),
    (`to amend by replacing "a" with "b"`, :replace(anchor)),
    (`an amendment to strike "a" and insert "b" in its place`, :replace(anchor)),
    (`to substitute "b" for "a"`, :replace(anchor)),
    (`to insert "b" before "a"`, :insert_before(anchor)),
    (`to amend it by adding "b" after the word "a"`, :insert_after(anchor)),
    (`to amend by adding "b" at the end`, :add),
    (`to substitute "b"`, :substitute),
  )
  expect proposal("Chen moved {phrase}.")
    == Proposal { kind: :amendment(action), words: wording.split("b"), mover: "Chen" }
}

test "an amendment can say which question it amends" {
  (phrase, degree) = each(
    ("to amend the motion by", 0),
    ("that the motion be amended by", 0),
    ("to amend the amendment by", 1),
    ("an amendment to the amendment,", 1),
    ("a sub-amendment:", 1),
    ("to amend the amendment to the amendment by", 2),
  )
  expect proposal("Chen moved {phrase} striking \"b\".").about == :at_depth(degree)
}

test "an amendment that doesn't give exact words and a place is void" {
  phrase = each(
    "to amend",
    "to amend the date to June",
    "to strike the last clause",
    `to insert "b"`,
    `to strike ""`,
    `to strike "a" and "b"`,
    `to strike "a" and add "b" at the end`,
    `to amend paragraph 2 by striking "b"`,
    `that the words "b" be struck`,
  )
  moved = proposal("Chen moved {phrase}.")
  expect moved.kind is :void_amendment and moved.unclear == :amendment
}

test "an amendment that's worded loosely isn't missed, or its vote would adopt the motion" {
  opening = each("proposed an amendment", "proposed", "moved a friendly amendment")
  expect proposal("Chen {opening} to strike \"b\".").kind == :amendment(:strike)
}

type Verb = substitute | add | insert

table Hint   | form: Str {
  word       | "the word _ instead"
  figure     | "the figure _ in its place"
  at_the_end | "_ instead at the end"
}

test "an amendment that replaces a part has to quote that part" (verb: Verb, hint: Hint) {
  phrase = "{verb.name} {hint.form.replace("_", `"b"`)}"
  moved = proposal("Chen moved {each("", "an amendment ")}to {phrase}.")
  expect moved.kind is :void_amendment and moved.unclear == :amendment
  if hint is not :at_the_end {
    expect proposal("Chen moved to strike \"a\" and {phrase}.").kind
      == :amendment(:replace(wording.split("a")))
  }
}

type AmendingVerb = strike | delete | omit | remove | insert | add | replace | substitute | change

test "an amending verb with quoted words never begins a motion" (verb: AmendingVerb) {
  opening = "Chen moved to {verb.name} {each("", "the word ")}"
  rest = each("", ` to "b"`, ` with "b"`, " to b", " after 'b'", ", seconded by Lee")
  expect proposal("{opening}\"a\"{rest}.").kind is not :motion(_)
  for quoted in ["'a'", "‘a’", "'Lee's bus'"] {
    moved = proposal("{opening}{quoted}{rest}.")
    expect moved.kind is :void_amendment and moved.unclear == :amendment
  }
}

test "to remove or change anything else is a motion" {
  text = "to {each("remove", "change")} {each("the treasurer", "Lee's seat", "the 'Stop' sign", `the name to "Metro"`)}"
  expect proposal("Chen moved {text}.") == Proposal {
    kind: :motion(""),
    words: wording.split(text),
    mover: "Chen",
    resembles_amendment: text.has('"'),
  }
}
