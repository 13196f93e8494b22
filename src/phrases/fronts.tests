// What each kind of front takes from this line, in the order of `Front`.
fn dropped(line: Str) -> List<Text> {
  tokens = sentences.tokenize(line)
  Front.all.map(front => copy cut(Span { line, tokens }, front).0.written())
}

test dropped {
  "4. Lee left."                     => ["4.", "4.", "4.", "4."]
  "iv. Lee left."                    => ["iv.", "", "", ""]
  "(4) Lee left."                    => ["(4)", "(4)", "", ""]
  "4 abstained."                     => ["", "4", "4", "4"]
  "- At 8:15, Lee left."             => ["", "-", "- At 8:15,", "- At 8:15,"]
  "Later, after a debate, Lee left." => ["", "", "Later,", "Later, after a debate,"]
  "After a debate Lee left."         => ["", "", "", ""]
}
