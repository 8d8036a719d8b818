// Steps of the proofs about allotment.
part of allotment

// Paying another line never takes away the reason for a hold.
proof fn cause_remains(
  hold: Held,
  line: Line,
  paid: [Span],
  span: Span,
  awards: [Award],
  lines: [Line],
) {
  about is_cause(hold, line, paid + [span], awards, lines)

  require is_unambiguous(awards, lines), fits_award(paid, span, awards), span.line_id != line.id
  require is_cause(hold, line, paid, awards, lines)

  claim is_cause(hold, line, paid + [span], awards, lines)
}
