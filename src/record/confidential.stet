// Confidential text has no effect on a summary. These three laws say that the summary depends on
// the office alone, and that neither way of getting an office, by logging or by loading, depends on
// that text.
part of record

pub proof fn summary_needs_only_the_office(a: Record, b: Record, project: Name, today: Date) {
  require identical(a.office, b.office), a.office.projects.has(project.key())

  claim if a.summary(project, today) returns text { b.summary(project, today) == text }
}

pub fn logging_ignores_confidential_text(
  take a: Record,
  take b: Record,
  entry: Entry,
  today: Date,
  secrets: (Text, Text),
) -> ProofOnly<Bool> {
  proved require identical(a.office, b.office)
    and identical(entries_of(a.lines), entries_of(b.lines))
  claim if succeeds { result }

  _ = a.log(entry, today, secrets.0)
  _ = b.log(entry, today, secrets.1)
  proof_only(identical(a.office, b.office) and identical(entries_of(a.lines), entries_of(b.lines)))
}

pub fn loading_ignores_confidential_text(a: List<Line>, b: List<Line>) -> ProofOnly<Bool> {
  proved require identical(entries_of(a), entries_of(b))

  claim if succeeds { result }

  first = Record.from_lines(a)
  second = Record.from_lines(b)
  proof_only(identical(first.office, second.office))
}
