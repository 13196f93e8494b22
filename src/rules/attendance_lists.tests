// Writes the attendance of a random committee in the ways that README.md allows. However the lists
// are dressed, the roll has to hold the real people, and votes have to be checked against them.
import ../helpers { decided, flagged_lines, flags }
import ../review { Review }
import ../voting

table Office  | text: Str {
  chair       | "Chair"
  chairman    | "Chairman"
  chairwoman  | "Chairwoman"
  chairperson | "Chairperson"
  president   | "President"
  secretary   | "Secretary"
  treasurer   | "Treasurer"
  clerk       | "Clerk"
}

table Rank   | text: Str {
  full       | ""
  vice       | "Vice "
  hyphenated | "Vice-"
  deputy     | "Deputy "
}

// Relatives differ only by a suffix, and some names come close to an office or a number.
table Person | name: Str        | suffix: Str {
  ruiz       | "Ana Ruiz"       | ""
  lee        | "Tom Lee"        | ""
  lee_junior | "Tom Lee"        | "Jr"
  lee_senior | "Tom Lee"        | "Sr"
  clerk      | "Ida Clerk"      | ""
  tenney     | "Tenney"         | ""
  nilsson    | "Nilsson"        | ""
  chen       | "Chair Mei Chen" | ""
}

table Crowd | text: Str {
  figures   | "2 members of the public"
  word      | "Three visitors"
  large     | "thirty residents"
  compound  | "twenty-five residents"
  hundred   | "a hundred residents"
}

table Separator | text: Str {
  comma         | ", "
  semicolon     | "; "
  word          | " and "
}

table Nobody     | text: Str {
  bare           | "None"
  received       | "none received"
  nil            | "NIL, as all had replied"
  not_applicable | "N/A"
  no_apologies   | "No apologies were received, as all had come"
}

table Bullet | text: Str {
  missing    | ""
  dash       | "- "
  dot        | "• "
  number     | "2.1 "
  bracket    | "(3) "
}

table Aside | text: Str {
  missing   | ""
  nickname  | " (Al)"
  list      | " (East, West and Kent)"
  nested    | " (chair (acting), East)"
}

type Style { is_upper_case: Bool, has_stop: Bool, separator: Separator, aside: Aside }

type Seat {
  person: Person,
  is_present: Bool,
  offices: List<(Rank, Office)>,
  crowd_after: Crowd?,
  style: Style,
}

fn Style.appended(self, entry: Str) -> Text {
  ", {if @is_upper_case { entry.upper_ascii() } else { copy entry }}"
}

fn Seat.written(self) -> Text {
  var text = @person.name.replace(" ", "{@style.aside.text} ") + @style.aside.text
  if not @person.suffix.is_empty() {
    text += @style.appended(@person.suffix) + if @style.has_stop { "." } else { "" }
  }

  for (rank, office) in @offices {
    has_ranks = office is not :secretary | :treasurer | :clerk
    text += @style.appended("{if has_ranks { rank.text } else { "" }}{office.text}")
  }

  if @crowd_after is some(crowd) { text += "{@style.separator.text}{crowd.text}" }
  text
}

fn list(seats: [Seat], nobody: Nobody) -> Text {
  if seats.is_empty() { return "{nobody.text}." }

  var text = ""
  for seat in seats {
    if not text.is_empty() { text += seat.style.separator.text }
    text += seat.written()
  }

  "{text.trim_suffix(".")}."
}

test "only real people are counted" (
  drawn: List<Seat>,
  nobody: Nobody,
  bullet: Bullet,
  has_members_list: Bool,
) {
  var seats = List<Seat>()
  for seat in drawn {
    if not seats.any(taken => taken.person == seat.person) { seats.push(seat) }
  }

  here = seats.filter(seat => seat.is_present)
  away = seats.filter(seat => not seat.is_present)
  var head: List<Text> = [
    "Present: {list(here, nobody)}",
    "{each("Absent", "Apologies")}: {list(away, nobody)}",
  ]
  members_at = if has_members_list { each(0..=2) } else { 2 }
  if has_members_list { head.insert(members_at, "Members: {list(seats, nobody)}") }

  // Until the members are listed, a plain "Tom Lee" after a Junior or a Senior is that man again.
  stand_ins =
    (here + away).first_items([0, here.size, seats.size][members_at]).map(seat => seat.person)
  is_repeat = stand_ins.find(:lee) is some(at)
    and stand_ins[..at].any(person => person is :lee_junior | :lee_senior)
  repeats = if is_repeat { 1 } else { 0 }
  present = here.size - if here.any(seat => seat.person is :lee) { repeats } else { 0 }

  minutes = Review("""
    {head.map(line => bullet.text + line).join("\n")}
    In attendance: Pat Day, Clerk, and 2 members of the public.
    Vote: {present} for, 0 against.
    Vote: {present} for, 1 against.
    """)

  house = minutes.at_end.house()
  expect (house.present, house.members)
    == (present, seats.size - if has_members_list { 0 } else { repeats })

  crowds = seats.count(seat => seat.crowd_after is not none)
  lists = minutes.entries.filter(entry => entry.statement is :list(..))
  expect lists.sum(entry => entry.effect.flags.size)
    == repeats + crowds * if has_members_list { 2 } else { 1 }

  votes = minutes.entries.filter(entry => entry.statement is :vote(..))
  expect votes.map(entry => entry.effect.flags.any(flag => flag is :exceeds_present(..)))
    == [false, true]
}

test "a list that runs into another is flagged, and brings nobody in" (first: Seat, second: Seat) {
  heading = each("Absent", "Apologies", "Apologies for absence", "Regrets", "In attendance")
  gap = each(" ", first.style.separator.text)
  minutes = Review("Present: {first.person.name}{gap}{heading}: {second.written()}")
  expect minutes.at_end.house().present == 0 and minutes.flag_count() == 1
}

table Colleague | first: Str | last: Str {
  ruiz          | "Ana"      | "Ruiz"
  chen          | "Mei"      | "Chen"
  oneill        | "Dara"     | "O'Neill"
  dijk          | "Jan"      | "van Dijk"
}

type Mention = in_full | first_name | last_name | with_title | in_capitals

fn Colleague.written(self, mention: Mention) -> Text {
  match mention {
    :in_full => "{@first} {@last}"
    :first_name => copy @first
    :last_name => copy @last
    :with_title => "Cllr. {@last}"
    :in_capitals => "{@first} {@last}".upper_ascii()
  }
}

test "whoever the first lists give again is counted once" (
  drawn: List<(Colleague, Mention, Mention)>,
  cut: u8,
) {
  var first = List<Text>(), again = List<Text>(), seen = List<Colleague>()
  for (colleague, one, other) in drawn {
    if seen.has(colleague) { continue }

    // Nothing could tell that "Ana" and "Ruiz" are one person, so one mention is the whole name.
    seen.push(colleague)
    first.push(colleague.written(one))
    again.push(colleague.written(if one is :in_full | :in_capitals { other } else { :in_full }))
  }

  entries = first + again
  split = cut % (entries.size + 1)
  minutes = Review("""
    Present: {entries[..split].join(", ")}
    {each("Absent", "Apologies")}: {entries[split..].join(", ")}
    """)

  house = minutes.at_end.house()
  expect (house.present, house.members) == (min(split, seen.size), seen.size)
  raised = minutes.entries.flat_map(entry => copy entry.effect.flags)
  expect raised.size == seen.size and raised.all(flag => flag is :attendance(:listed_twice(_)))
}

test "an empty list doesn't swallow the sentence after it" (nobody: Nobody) {
  minutes = Review("Present: Ana, Ben. {each("Absent", "Apologies")}: {nobody.text}. Ben left.")
  house = minutes.at_end.house()
  expect (house.present, house.members, minutes.flag_count()) == (1, 2, 0)
}

table Stay | text: Str                    | is_flagged: Bool {
  whole    | ""                           | false
  ward     | " (East, elected from Kent)" | false
  late     | " (from 7:30)"               | true
  early    | " (Until item 4, about 8)"   | true
  nested   | " (chair (until 8))"         | true
}

test "each time in a roll call is flagged, and its member still counts" (stays: List<Stay>) {
  entries = List.filled_by(stays.size, at => "Member{at}{stays[at].text}").join(", ")
  (heading, is_roll_call) =
    each(("Present", true), ("Roll call", true), ("Members", false), ("Absent", false))
  minutes = Review("{heading}: {entries}")
  house = minutes.at_end.house()
  expect (house.present, house.members) == (if is_roll_call { stays.size } else { 0 }, stays.size)
  expect minutes.flag_count() == stays.count(stay => is_roll_call and stay.is_flagged)
}

test "a bullet, “N/A” and a time in parentheses don't hide who is there" {
  minutes = Review("""
    - Present: Ana Ruiz, Mei Chen, Tom Lee (until 8:15) and Ruiz.
    Apologies: N/A
    Lee left.
    Ruiz moved that we buy a bus. Carried 2-0.
    """)
  expect minutes.at_end.house() == voting.House { present: 2, members: 3, quorum: 2 }
  expect decided(minutes) == ["“that we buy a bus”"]
  expect flagged_lines(minutes) == [[]]
  expect flags(minutes) == [
    "1: Ana Ruiz is listed twice",
    "1: “(until 8:15)” changes no count: write the arrival or departure, as in “Lee left at 8.”",
  ]
}

test "an aside or a second list adds nobody to those present" {
  list = each(
    "Ana (Annie) Ruiz, Mei Chen",
    "Ana Ruiz (chair (acting), East), Mei Chen",
    "Ana Ruiz, Mei Chen; Absent: Tom Lee",
    "Ana R., Mei C. Absent: Tom L., Ida Berg",
  )
  expect flags(Review("Present: {list}.\nAna moved that we go. Carried 3-0."))
    .any(flag => flag.starts_with("2: Too many votes"))
}

test "a member who is listed again by part of their name is counted once" {
  expect flags(Review("Present: Ana Ruiz, Mei Chen, Ruiz.\nChen moved that we go. Carried 3-0."))
    == ["1: Ana Ruiz is listed twice", "2: Too many votes: 3 counted, but 2 present"]
}
