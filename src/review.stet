// Reads the minutes from top to bottom. Nothing is carried over from an earlier reading, so a
// correction anywhere rechecks everything after it.
import ./meeting { Meeting }
import ./phrases/phrases
import ./phrases/tallies
import ./sentences { Span }
import ./settlements { Effect }
import ./split_votes
import ./statements { Statement }

// A sentence that was recognized, or that only talks of a casting vote and is shown as plain. Lines
// count from 0, and the offsets are in the whole text.
pub data Entry {
  line: Size,
  start: Size,
  end: Size,
  statement: Statement,
  // It's a tally with no outcome that says "by 4 votes to 1". Which side has the four depends on
  // the outcome in the sentence before, if the two are joined.
  has_margin: Bool,
  effect: Effect,
}

pub fn Entry.is_flagged(self) -> Bool { not @effect.flags.is_empty() }

// No entry is empty, and each ends before any later one starts.
pub spec fn are_in_order(entries: [Entry]) -> Bool {
  every at, entry in entries {
    entry.start < entry.end and every earlier in 0..at { entries[earlier].end <= entry.start }
  }
}

// `Meeting.apply` in a form that a claim can call. To a claim, it's none if the call doesn't
// return.
pub fn applied(before: Meeting, statement: Statement, offset: Size) -> (Effect, Meeting)? {
  var after = copy before
  effect = after.apply(statement, offset)
  (effect, after)
}

pub spec fn leads_to(before: Meeting, entry: Entry, after: Meeting) -> Bool {
  applied(before, entry.statement, entry.start) is some((effect, next))
    and identical(effect, entry.effect)
    and identical(next, after)
}

pub type Review {
  pub readonly entries: List<Entry>,
  pub readonly at_end: Meeting,
  // The meeting as each entry finds it, and then as the last one leaves it.
  pub readonly history: ProofOnly<List<Meeting>>,
}
  claim are_in_order(@entries)

  // Every entry's result and flags come from all the statements above it, and from nothing else.
  claim @history.size == @entries.size + 1
    and identical(@history[0], Meeting.new())
    and every at, entry in @entries { leads_to(@history[at], entry, @history[at + 1]) }
    and identical(@history[@entries.size], @at_end)

pub fn Review.new(minutes: Str) -> Review {
  claim split_votes.are_paired(with_casting_votes(minutes), minutes, result.history, result.entries)

  // No tally and its outcome are left as two votes, which could settle two questions.
  claim split_votes.has_no_split_vote(result.entries, minutes, result.history)

  var entries = with_casting_votes(minutes), current = Meeting.new()
  spec unpaired = entries
  spec var history: List<Meeting> = [current]
  for at in 0..entries.size {
    invariant history.size == at + 1 and identical(history[at], current)
    invariant every done in 0..at { leads_to(history[done], entries[done], history[done + 1]) }
    invariant split_votes.are_paired(unpaired, minutes, history, entries)
    invariant split_votes.has_no_split_vote(entries, minutes, history)

    spec before = entries
    split_votes.join_outcome(edit entries, at, minutes, current.floor)
    entries[at].effect = current.apply(entries[at].statement, entries[at].start)
    proof split_votes.pairing_goes_on(unpaired, minutes, history, current, before, entries)
    spec history += [current]
  }

  Review { entries, at_end: current, history: proof_only(history) }
}

fn with_casting_votes(minutes: Str) -> List<Entry> {
  claim are_in_order(result) and result.size == tallied(minutes).size
  claim every at, entry in result { split_votes.is_cast(tallied(minutes), minutes, at, entry) }

  var entries = tallied(minutes)
  split_votes.join_casting_votes(edit entries, minutes)
  entries
}

fn tallied(minutes: Str) -> List<Entry> {
  claim are_in_order(result) and result.size == recognized(minutes).size
  claim every at, entry in result {
    split_votes.is_tallied(recognized(minutes), minutes, at, entry)
  }

  var entries = recognized(minutes)
  split_votes.join_counts(edit entries, minutes)
  entries
}

// Reads each sentence by itself, and leaves its effect to be filled in.
fn recognized(minutes: Str) -> List<Entry> {
  claim are_in_order(result) and every entry in result { entry.statement is not :joined(_) }

  var entries = List<Entry>(), line_start: Size = 0
  for line_index, line in minutes.split_inclusive('\n') {
    // The entries so far are all on earlier lines.
    invariant are_in_order(entries) and every entry in entries { entry.end <= line_start }

    tokens = sentences.tokenize(line)
    on_line = Span { line, tokens }.sentences()
    for at, sentence in on_line {
      invariant every entry in entries {
        entry.end <= line_start + if at == 0 { 0 } else { on_line[at - 1].end() }
      }

      if phrases.is_note(sentence) { break }

      var statement = phrases.recognize(sentence) else continue
      start = line_start + sentence.tokens[0].start
      if edit statement is :deferral(deferral) and entries.last() is some(last) {
        deferral.follows_statement =
          minutes[last.end..start].chars.all(char => sentences.is_blank(char))
      }

      end = start + sentence.written().size
      has_margin = statement is :vote(_, :counted(_, none, _)) and tallies.has_margin(sentence)
      entries.push(Entry { line: line_index, start, end, statement, has_margin, effect: Effect {} })
    }

    line_start += line.size
  }

  entries
}

// Returns the entries that begin from `start` up to, but not including, `end`.
pub fn Review.between(self, start: Size, end: Size) -> [Entry] {
  claim result == @entries.filter(entry => start <= entry.start < end)

  first = @entries.partition_point(entry => entry.start < start)
  later = @entries[first..]
  count = later.partition_point(entry => entry.start < end)
  proof middle_is_filter(@entries[..first], later[..count], later[count..], start, end)

  // The two searches have cut the entries in three.
  prove @entries == @entries[..first] + later[..count] + later[count..]
  later[..count]
}

proof fn middle_is_filter(above: [Entry], middle: [Entry], below: [Entry], start: Size, end: Size) {
  require every entry in above { entry.start < start }
  require every entry in middle { start <= entry.start < end }
  require every entry in below { entry.start >= end }

  claim (above + middle + below).filter(entry => start <= entry.start < end) == middle

  // The filter keeps all of the middle.
  filter_all(middle, entry => start <= entry.start < end)

  // It keeps nothing above that.
  filter_none(above, entry => start <= entry.start < end)

  // Nor does it keep anything below.
  filter_none(below, entry => start <= entry.start < end)
}

// Returns the line, counting from 1, of the entry that starts at this offset.
pub fn Review.line_of(self, start: Size) -> Size {
  claim every entry in @entries {
    if entry.start == start { result == entry.line + 1 }
  }

  entry = @between(start, start + 1).first() else panic("the meeting only keeps entries' offsets")
  entry.line + 1
}

// A sentence counts as soon as the caret is past its first letter.
pub fn Review.meeting_at(self, caret: Size) -> Meeting {
  claim identical(result, @history[@entries.count(entry => entry.start < caret)])

  var current = Meeting.new()
  for at, entry in @between(0, caret) {
    invariant identical(current, @history[at])

    _ = current.apply(entry.statement, entry.start)
  }

  current
}

pub fn Review.flag_count(self) -> Int { @entries.sum(entry => entry.effect.flags.size) }

// Returns the first flagged sentence after the caret, going round to the top if there's none.
pub fn Review.next_flagged(self, caret: Size) -> read Entry? {
  @entries.first_where(entry => entry.is_flagged() and entry.start > caret)
    else @entries.first_where(entry => entry.is_flagged())
}
