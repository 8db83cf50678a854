// Who may do what. Every account may read, and each role includes the ones before it.
import json { Json }
import server/verbs

// `level` is the role as server/members stores it.
pub table Role       | level: Int {
  office             | 0
  assistant_director | 1
  admin              | 2
}

pub Role is Json

// A caller who may change days.
pub type AssistantDirector = verbs.HasRole<Text, 1>
