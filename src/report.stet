// The words that the technician reads.
import ./history { History }
import ./identify { Present, Span, Unclear }

fn span_name(history: History, span: Span) -> Text {
  if span.oldest == span.newest { return "release {history.name(span.oldest)}" }
  "halfway between releases {history.name(span.oldest)} and {history.name(span.newest)}"
}

pub fn layout_line(history: History, present: Present) -> Text {
  names = ([present.span] + present.alternatives).map(span => span_name(history, span))
  "Layout: {names.join(", or ")}"
}

pub fn unclear_lines(history: History, unclear: Unclear) -> List<Text> {
  var lines: List<Text> = match unclear {
    :not_a_data_folder => ["this folder has none of the folders or factory files of any release"]
    :ambiguous(ambiguities) => ambiguities.map(each => {
      "{each.path} could be from release {history.name(each.older)} or {history.name(each.newer)}"
    })
  }

  lines.push("if you know which release's layout this is, name it with --from")
  lines
}
