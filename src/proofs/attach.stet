// Why the table of merits leads to the best way to attach the marks.
part of attach

spec fn Merit.worth(self) -> Worth { Worth { attached: @attached, moved: @moved } }

spec fn Worth.plus(self, other: Worth) -> Worth {
  Worth { attached: @attached + other.attached, moved: @moved + other.moved }
}

spec fn Worth.or_better(self, other: Worth) -> Worth {
  if @is_at_least(other) { self } else { other }
}

// What the table holds for a syllable and a mark.
spec fn best_from(columns: [Size], spans: [Span], slip: Int, syllable: Int, mark: Int) -> Worth {
  claim result.is_at_least(Worth { attached: 0, moved: 0 })
  decreases max(spans.size - syllable, 0) + max(columns.size - mark, 0)

  if not (0 <= syllable < spans.size and 0 <= mark < columns.size) {
    return Worth { attached: 0, moved: 0 }
  }

  skipping = best_from(columns, spans, slip, syllable + 1, mark)
    .or_better(best_from(columns, spans, slip, syllable, mark + 1))
  moved = miss(columns[mark], spans[syllable])
  if moved > slip { return skipping }
  skipping.or_better(best_from(columns, spans, slip, syllable + 1, mark + 1)
    .plus(Worth { attached: 1, moved }))
}

// The best that can be done by giving this mark to this syllable, if it's in reach.
spec fn taking(columns: [Size], spans: [Span], slip: Int, syllable: Int, mark: Int) -> Worth? {
  if not (0 <= syllable < spans.size and 0 <= mark < columns.size) { return none }
  moved = miss(columns[mark], spans[syllable])
  if moved > slip { return none }
  best_from(columns, spans, slip, syllable + 1, mark + 1).plus(Worth { attached: 1, moved })
}

// The table's last column always holds nothing, since there are no marks left there.
spec fn is_filled_from(
  best: [List<Merit>],
  columns: [Size],
  spans: [Span],
  slip: Int,
  first: Int,
) -> Bool {
  best.size == spans.size + 1 and every syllable, row in best {
    row.size == columns.size + 1 and every mark, merit in row {
      if syllable >= first or mark == columns.size {
        merit.worth() == best_from(columns, spans, slip, syllable, mark)
      }
    }
  }
}

proof fn takes_or_skips(columns: [Size], spans: [Span], slip: Int, syllable: Int, mark: Int) {
  require 0 <= syllable < spans.size and 0 <= mark <= columns.size

  spec best = best_from(columns, spans, slip, syllable, mark)
  claim best == best_from(columns, spans, slip, syllable + 1, mark)
    or any later in mark..columns.size { taking(columns, spans, slip, syllable, later) == best }

  decreases columns.size - mark

  if mark < columns.size { takes_or_skips(columns, spans, slip, syllable, mark + 1) }
}

proof fn more_marks_never_hurt(
  columns: [Size],
  spans: [Span],
  slip: Int,
  syllable: Int,
  mark: Int,
  later: Int,
) {
  require 0 <= mark <= later
  claim best_from(columns, spans, slip, syllable, mark)
    .is_at_least(best_from(columns, spans, slip, syllable, later))
  decreases later - mark

  if mark < later {
    more_marks_never_hurt(columns, spans, slip, syllable, mark + 1, later)
  }
}

proof fn worth_grows(marks: [Size?], found: Size?, columns: [Size], spans: [Span]) {
  require spans.size == marks.size + 1
  claim worth_of(marks + [found], columns, spans)
    == worth_of(marks, columns, spans[..marks.size])
      .plus(worth_of([found], columns, spans[marks.size..]))

  if marks.size > 0 { worth_grows(marks[1..], found, columns, spans[1..]) }
}

proof fn none_is_better(
  marks: [Size?],
  columns: [Size],
  spans: [Span],
  slip: Int,
  syllable: Int,
  next_mark: Int,
) {
  require is_attachment(marks, columns, spans, slip)
    and 0 <= syllable <= spans.size
    and next_mark >= 0
  require every later in syllable..marks.size {
    if marks[later] is some(mark) { mark >= next_mark }
  }

  claim best_from(columns, spans, slip, syllable, next_mark)
    .is_at_least(worth_of(marks[syllable..], columns, spans[syllable..]))
  decreases spans.size - syllable

  if syllable < spans.size {
    if marks[syllable] is some(mark) {
      none_is_better(marks, columns, spans, slip, syllable + 1, mark + 1)
      more_marks_never_hurt(columns, spans, slip, syllable, next_mark, mark)
    } else {
      none_is_better(marks, columns, spans, slip, syllable + 1, next_mark)
    }
  }
}
