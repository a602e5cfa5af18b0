// Why the stresses and the strays add up to the marks that were typed.
part of scansion

// How many syllables have a mark with this sign, from among the first `limit` marks.
spec fn attached_below(indexes: [Size?], marks: [Mark], sign: Sign, limit: Int) -> Int {
  indexes.count(found => found is some(index) and index < limit and marks.get(index)?.sign == sign)
}

proof fn attached_once(indexes: [Size?], marks: [Mark], sign: Sign, index: Size) {
  require attach.keeps_order(indexes) and index < marks.size
  claim attached_below(indexes, marks, sign, index + 1)
    == attached_below(indexes, marks, sign, index)
      + if indexes.has(some(index)) and marks[index].sign == sign { 1 } else { 0 }

  if indexes.size > 0 {
    attached_once(indexes[..indexes.size - 1], marks, sign, index)
  }
}

proof fn all_attached(indexes: [Size?], marks: [Mark], heard: [Heard], sign: Sign) {
  require heard.size == indexes.size
  require every at, found in indexes {
    heard[at].sign == if found is some(index) { marks.get(index)?.sign } else { none }
  }

  claim heard.count(each => each.sign == sign) == attached_below(indexes, marks, sign, marks.size)
}
