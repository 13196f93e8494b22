// Who belongs to the committee, and which of them are in the room.
import ./names { Name }
import ./phrases/numbers

pub data Member { written: Text, name: Name, is_present: Bool = false }

// The lists at the head of the minutes.
pub type Heading = members | present | absent | apologies
pub type Movement = arrived | left

pub type Problem =
  | unknown(Text)
  | ambiguous(Text)
  | head_count(Text)
  | listed_twice(Text)
  | already_here(Text)
  | not_here(Text)
  | not_moved(Text)

pub Problem is Shown {
  fn text(self) -> Text {
    match self {
      :unknown(name) => "“{name}” isn't listed as a member"
      :ambiguous(name) => "“{name}” could be more than one member"
      :head_count(entry) => "“{entry}” isn't a name, so it counts as nobody"
      :listed_twice(name) => "{name} is listed twice"
      :already_here(name) => "{name} is already present"
      :not_here(name) => "{name} isn't present"
      :not_moved(name) =>
        "“{name}” is named but isn't moved: give each arrival or departure its own sentence"
    }
  }
}

pub type Roll { pub readonly members: List<Member> = [], headings_seen: List<Heading> = [] }
  // Nobody is on the roll twice under one name.
  claim every at, member in @members {
    every earlier in 0..at { @members[earlier].name != member.name }
  }

pub fn Roll.new() -> Roll { Roll {} }

pub fn Roll.present_count(self) -> Size { @members.count(member => member.is_present) }

// A name means the member who has exactly that name, or else the only one that it can stand for.
pub spec fn is_meant(members: [Member], name: Name, at: Int) -> Bool {
  0 <= at < members.size
    and (members[at].name == name
      or every other, member in members { name.can_stand_for(member.name) == (other == at) })
}

pub spec fn are_members(members: [Member], named: [Text]) -> Bool {
  every written in named {
    any at in 0..members.size { is_meant(members, Name(written), at) }
  }
}

pub spec fn is_here(members: [Member], written: Str) -> Bool {
  any at, member in members { member.is_present and is_meant(members, Name(written), at) }
}

// Those who are named are now in or out of the room, and nothing else differs.
pub spec fn have_moved(
  before: [Member],
  movement: Movement,
  named: [Text],
  after: [Member],
) -> Bool {
  after.size == before.size and every at, member in before {
    is_named = any written in named { is_meant(before, Name(written), at) }
    after[at] == Member {
      ..member,
      is_present: if is_named { movement is :arrived } else { member.is_present },
    }
  }
}

pub fn Roll.find(self, written: Str) -> Size {
  claim if succeeds { result < @members.size }
  claim every at in 0..@members.size {
    is_meant(@members, Name(written), at) == (succeeds and result == at)
  }

  name = Name(written)
  if @members.find_where(member => member.name == name) is some(exact) { return exact }

  first = @members.find_where(member => name.can_stand_for(member.name))
    else fail Problem.unknown(written)
  if @members[first + 1..].any(member => name.can_stand_for(member.name)) {
    fail Problem.ambiguous(written)
  }

  first
}

pub fn Roll.check_present(self, written: Str) {
  claim succeeds == is_here(@members, written)

  member = @members[@find(written)]
  if not member.is_present { fail Problem.not_here(member.written) }
}

pub fn Roll.record(edit self, movement: Movement, written: Str) {
  claim if fails { self == old self }
  claim if succeeds {
    @present_count() == (old self).present_count() + if movement is :arrived { 1 } else { -1 }
  }

  claim have_moved(old @members, movement, [written], @members)
  claim succeeds == any at, member in old @members {
    is_meant(old @members, Name(written), at) and member.is_present != (movement is :arrived)
  }

  index = @find(written)
  edit member = @members[index]
  match movement {
    :arrived => if member.is_present { fail Problem.already_here(member.written) }
    :left => if not member.is_present { fail Problem.not_here(member.written) }
  }

  member.is_present = movement is :arrived
}

// Any member whom one of these words could stand for is among those who are named.
pub spec fn name_nobody_else(members: [Member], words: [Text], named: [Text]) -> Bool {
  every word in words {
    every at, member in members {
      if Name(word).can_stand_for(member.name) {
        any written in named { is_meant(members, Name(written), at) }
      }
    }
  }
}

// Fails at the first of these words that could stand for a member who isn't among those moved.
pub fn Roll.check_all_moved(self, words: [Text], moved: [Text]) {
  claim succeeds == name_nobody_else(@members, words, moved)

  for word in words {
    name = Name(word)
    for at, member in @members {
      if name.can_stand_for(member.name) and not @is_among(at, moved) {
        fail Problem.not_moved(word)
      }
    }
  }
}

fn Roll.is_among(self, member: Size, named: [Text]) -> Bool {
  claim result == any written in named { is_meant(@members, Name(written), member) }

  named.any(written => (@find(written) == member) catch _ { false })
}

// A list of those present is a roll call, so whoever it leaves out is absent. No other list brings
// anyone in, and one of absences only adds to the roll. The count can fall short only if the list
// has a problem.
pub spec fn follows_list(
  before: Roll,
  heading: Heading,
  listed: [Text],
  has_problem: Bool,
  after: Roll,
) -> Bool {
  expected = if heading is :present {
    listed.size
  } else {
    before.members.count(member => member.is_present)
  }

  present = after.members.count(member => member.is_present)
  (present == expected or (has_problem and present < expected))
    and (heading is :members | :present
      or after.members.first_items(before.members.size) == before.members)
    and if heading is :present {
      every member in after.members {
        if member.is_present {
          any written in listed { Name(written).can_stand_for(member.name) }
        }
      }
    }
}

// No member from `first` on has a name that can stand for an earlier one's.
pub spec fn has_no_repeats(members: [Member], first: Size) -> Bool {
  every at in first..members.size {
    every earlier in 0..at { not members[at].name.can_stand_for(members[earlier].name) }
  }
}

pub fn Roll.take_list(edit self, heading: Heading, listed: [Text]) -> List<Problem> {
  claim follows_list(old self, heading, listed, not result.is_empty(), self)

  // The first list of members is the whole committee, and no list of another kind adds to it.
  claim if (old @headings_seen).has(:members) {
    heading is :members or @members.size == (old @members).size
  } else if heading is :members {
    @members.size == listed.size or (not result.is_empty() and @members.size < listed.size)
  }

  // Nobody else joins the roll under a name that could mean someone who is already on it.
  claim heading is :members or has_no_repeats(@members, (old @members).size)

  // Where there's no list of members, the first lists of those present and absent stand in for it.
  may_enroll = not @headings_seen.has(:members) and not @headings_seen.has(heading)
  stand_ins: List<Member> = if may_enroll and heading is :members {
    replace(edit @members, [])
  } else {
    []
  }

  @headings_seen.push_unique(heading)
  if heading is :present {
    for edit member in @members { member.is_present = false }
  }

  var problems = List<Problem>()
  spec before = self
  for at, written in listed {
    invariant follows_list(before, heading, listed[..at], not problems.is_empty(), self)
    invariant if may_enroll or heading is :members {
      @members.size + problems.size == before.members.size + at
    } else {
      @members.size == before.members.size
    }

    {
      if numbers.starts_with_number(written) { fail Problem.head_count(written) }
      if may_enroll and heading is not :members { @check_new(written) }
      index = if may_enroll or heading is :members { @enroll(written) } else { @find(written) }
      @mark(index, heading is :present)
    } catch problem {
      problems.push(problem)
    }
  }

  spec enrolled = self
  for at, earlier in stand_ins {
    invariant if at == 0 { self == enrolled }
    invariant @present_count()
      <= enrolled.present_count() + stand_ins[..at].count(member => member.is_present)
    invariant if problems.is_empty() {
      @present_count()
        == enrolled.present_count() + stand_ins[..at].count(member => member.is_present)
    }

    @mark(@find(earlier.written), earlier.is_present) catch problem { problems.push(problem) }
  }

  problems
}

fn Roll.mark(edit self, index: Size, is_present: Bool) {
  edit member = @members[index]
  if member.is_present { fail Problem.listed_twice(member.written) }
  member.is_present = is_present
}

// Names the member who is listed again, if just one fits and the entry doesn't already.
fn Roll.check_new(self, written: Str) {
  name = Name(written)
  match @members.filter(member => name.repeats(member.name)) {
    [] => {}
    [member] if member.name != name => fail Problem.listed_twice(member.written)
    else => fail Problem.listed_twice(written)
  }
}

fn Roll.enroll(edit self, written: Str) -> Size {
  name = Name(written)
  if @members.any(member => member.name == name) { fail Problem.listed_twice(written) }
  @members.push(Member { written, name })
  @members.size - 1
}
