fn committee() -> Roll {
  var roll = Roll.new()
  expect roll.take_list(:members, ["Ana Ruiz", "Ben Lee", "Mei Lee"]).is_empty()
  expect roll.take_list(:present, ["Ruiz", "Mei"]).is_empty()
  roll
}

test "arrivals and departures change the count" {
  var roll = committee()
  roll.record(:arrived, "ben")
  expect roll.present_count() == 3
  roll.record(:left, "Cllr Ruiz")
  expect roll.present_count() == 2
}

test "nobody is counted in or out twice, and no name is guessed" {
  var roll = committee()
  expect roll.record(:arrived, "Ana") fails :already_here("Ana Ruiz")
  expect roll.record(:left, "Ben") fails :not_here("Ben Lee")
  expect roll.record(:left, "Lee") fails :ambiguous("Lee")
  expect roll.record(:arrived, "Coffee") fails :unknown("Coffee")
  expect roll.check_present("Ben") fails :not_here("Ben Lee")
}

test "a later roll call replaces the attendance, and adds no members" {
  var roll = committee()
  expect roll.take_list(:present, ["Ben", "Ben Lee", "Ruis"])
    == [:listed_twice("Ben Lee"), :unknown("Ruis")]
  expect roll.present_count() == 1 and roll.members.size == 3
}

test "without a list of members, those present and absent make up the committee" {
  var roll = Roll.new()
  expect roll.take_list(:present, ["Mr Smith", "Ann Lee"]).is_empty()
  expect roll.take_list(:absent, ["Mrs Smith", "ann lee"]) == [:listed_twice("ann lee")]
  expect roll.present_count() == 2 and roll.members.size == 3
}

test "a list of members replaces the lists that stood in for it" {
  var roll = Roll.new()
  expect roll.take_list(:present, ["Ruiz", "Mei", "Pat Day"]).is_empty()
  expect roll.take_list(:members, ["Ana Ruiz", "Ben Lee", "Mei Lee"]) == [:unknown("Pat Day")]
  expect roll.members == committee().members
}

test "a later roll call adds no members even without a list of them" {
  var roll = Roll.new()
  expect roll.take_list(:present, ["Ana Ruiz", "Ben Lee"]).is_empty()
  expect roll.take_list(:present, ["Ruiz", "Pat Day"]) == [:unknown("Pat Day")]
  expect roll.members.map(member => member.is_present) == [true, false]
}

test "a list of members can hold a name that's part of another" {
  var roll = Roll.new()
  expect roll.take_list(:members, ["Tom Lee Jr", "Tom Lee"]).is_empty()
  expect roll.take_list(:present, ["Tom Lee Jr", "Tom Lee"]).is_empty()
  expect roll.present_count() == 2
}

test "an entry that fits several earlier ones adds nobody" {
  var roll = Roll.new()
  expect roll.take_list(:present, ["Ben Lee", "Mei Lee", "Lee"]) == [:listed_twice("Lee")]
  expect roll.members.size == 2
}
