// Why the stresses and the strays add up to the marks that were typed.
part of scansion

// How many syllables have a mark with this beat, from among the first `limit` marks.
spec fn attached_below(indexes: [Size?], marks: [Mark], beat: Beat, limit: Int) -> Int {
  indexes.count(found => found is some(index) and index < limit and marks.get(index)?.beat == beat)
}

proof fn attached_once(indexes: [Size?], marks: [Mark], beat: Beat, index: Size) {
  require attach.keeps_order(indexes) and index < marks.size
  claim attached_below(indexes, marks, beat, index + 1)
    == attached_below(indexes, marks, beat, index)
      + if indexes.has(some(index)) and marks[index].beat == beat { 1 } else { 0 }

  if indexes.size > 0 {
    attached_once(indexes[..indexes.size - 1], marks, beat, index)
  }
}

proof fn all_attached(indexes: [Size?], marks: [Mark], heard: [Heard], beat: Beat) {
  require heard.size == indexes.size
  require every at, found in indexes {
    heard[at].stress == if found is some(index) { marks.get(index)?.beat } else { none }
  }

  claim heard.count(each => each.stress == beat) == attached_below(indexes, marks, beat, marks.size)
}
