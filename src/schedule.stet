// The plain values that a schedule is made of.

const name_letters = ascii_set("abcdefghijklmnopqrstuvwxyz0123456789._-@+")

// What a person, a skill, a candidate or an interview is known by. Capitals and spaces are refused,
// so that a second spelling can't pass for a second candidate.
pub type Name = Text
  where is_name(it), "must be 1 to 64 lower-case letters, digits or ._-@+, and not start with a dot"

fn is_name(text: Str) -> Bool {
  1 <= text.size <= 64 and text.bytes.all(byte => name_letters.has(byte)) and text[0] != '.'
}

pub type Skills = List<Name> where it.size <= 50, "can't have more than 50 skills"

// The most interviews that someone will do in a week.
pub type WeeklyLimit = Int where 0 <= it <= 1_000

// `account` is the id of the account that answers for this interviewer.
pub data Interviewer { account: Text, skills: Skills, weekly_limit: WeeklyLimit }

test "a name has one spelling, and fits in a path" {
  expect is_name("ann.lee+2@example.com") and is_name("a".repeat(64))
  expect not is_name(each("", "Ann", "ann ", "a/b", "..", "é", "a".repeat(65)))
}
