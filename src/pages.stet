// The pages that take the editor's place: the phrases, the decisions and the pending questions.
import extra/term_ui as ui
import ./briefing
import ./decisions
import ./document { Document }
import ./paragraphs { Paragraph }

pub table Page | function_key: Int | title: Str {
  phrases      | 1                 | "Phrases and keys"
  decisions    | 2                 | "From the whole minutes"
  questions    | 3                 | "Before the meeting"
}

const help: Str = embed "help.txt"

pub fn show(page: Page, minutes: Document) {
  ui.panel(page.title, height: :fill, padding: (1, 0), () => ui.with_size((columns, _) => {
    // One column is left for the scrollbar.
    rows = paragraphs.rows_of(contents(page, minutes), max(columns - 1, 1))
    ui.scroll_list(page.name, rows.size, at => ui.styled_text(rows[at], wraps: false))
  }))
}

fn contents(page: Page, minutes: Document) -> List<Paragraph> {
  match page {
    :phrases => help.lines().map(line => help_paragraph(line))
    :decisions => decisions.report(minutes.review.value)
    :questions => briefing.in_full(minutes.at_caret.value)
  }
}

fn help_paragraph(line: Str) -> Paragraph {
  if line.strip_prefix("# ") is some(text) { return Paragraph { tone: :heading, text } }
  if line.strip_prefix("  ") is some(text) {
    return Paragraph { tone: :detail, marker: "  ", text }
  }

  Paragraph { tone: :aside, text: line }
}

test "every example in the help is recognized, and together they raise no flag" {
  minutes = Document(help)
  expect minutes.review.flag_count() == 0
  for index, line in help.cut_text("  Note:").0.lines() {
    is_recognized = minutes.review.entries.any(
      entry => entry.line == index and entry.statement is not :talk_of_casting_vote
    )
    expect is_recognized == line.starts_with("  ")
  }
}
