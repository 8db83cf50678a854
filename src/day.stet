// A shoot day, as of its latest revision.
import ./breakdown { Breakdown }

pub type Revision = Int where it >= 1

pub data Day { revision: Revision, breakdown: Breakdown }
