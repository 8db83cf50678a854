// Who may do what. Every account may read, and each role includes the ones before it.
import json { Json }
import server/verbs

// `level` is the role as server/members stores it.
pub table Role       | level: Int {
  office             | 0
  assistant_director | 1
  admin              | 2
}

pub Role is Json

pub fn Role.at_level(level: Int) -> Role {
  Role.all.first_where(role => role.level == level) else panic("an account is only given a Role")
}

// A caller who may change days.
pub type AssistantDirector = verbs.HasRole<Text, 1>
