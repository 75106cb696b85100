// One pot's readings, as they were logged.
import zone { OffsetSeconds }
import ./curve { Reading }

// A reading, with what the report needs to show it as it was logged.
pub data Entry { reading: Reading, line: Int, utc_offset: OffsetSeconds }

pub data Batch { name: Text, entries: List<Entry> } where entries.size > 0
