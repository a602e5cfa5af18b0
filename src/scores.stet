// The table for the teacher's gradebook, as comma-separated values.
import ./answer_key { AnswerKey }
import ./grade
import ./ranking { Candidate }
import ./reading { Reading }

pub const header = "reading,matched,differed,unmarked,bar differences,closest meter,uncounted marks"

fn field(text: Str) -> Text {
  if text.has(',') or text.has('"') { `"` + text.replace(`"`, `""`) + `"` } else { text }
}

// `ranked` has the closest meter first.
pub fn row(name: Str, student: Reading, ranked: [Candidate], key: AnswerKey) -> Text {
  total = grade.of_reading(student, key)
  counts = "{total.matched},{total.differed},{total.unmarked},{total.bar_differences}"
  meter = if student.has_stresses() { field(ranked[0].name) } else { "" }
  "{field(name)},{counts},{meter},{if student.has_uncounted_marks() { "yes" } else { "no" }}"
}

test "a field is only quoted for a comma or a double quote" {
  expect field(" Ann O'Neil ") == " Ann O'Neil "
  expect field("Xu, Li") == `"Xu, Li"`
  expect field(`"b"`) == `"""b"""`
}
