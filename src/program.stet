// A well's program is what its engineer sets up before the hands record anything.
import json { Json }

pub type Name = Text where 1 <= it.char_count() <= 60

pub data Program { name: Name }
pub Program is Json { is_saved = true }
