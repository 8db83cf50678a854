// Who may do what. Every account may read, and each role includes the ones before it.
import json { Json }
import server/verbs

// `HasRole` needs a plain number, and can't read it from the table.
const director_level = 1

// `level` is the role as server/members stores it.
pub table Role       | level: Int {
  office             | 0
  assistant_director | director_level
  admin              | 2
}

pub Role is Json

pub fn Role.at_level(level: Int) -> Role {
  Role.all.first_where(role => role.level == level) else panic("an account is only given a Role")
}

// A caller who may change days and drafts, which an admin may too.
pub type AssistantDirector = verbs.HasRole<Text, director_level>
