// Minutes whose paragraphs are numbered.
import ./helpers { Summary, after_bus, bus, summary }

test "a vote in two numbered paragraphs settles only the amendment" {
  (tally, rest, motion) = each(
    ("3 for, 1 against", "Carried.", "“that we buy a bus”"),
    ("1 for, 3 against", "Lost.", bus),
    ("2 for, 2 against", "The chair gave a casting vote for.", "“that we buy a bus”"),
  )
  expect summary(after_bus("Chen moved to strike \"red\".\n3. Vote: {tally}.\n4. {rest}"))
    == Summary { pending: [motion] }
}
