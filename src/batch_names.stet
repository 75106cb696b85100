// Refuses a log in which one batch's name is typed in two ways.
import unicode
import ./batch { Batch }
import ./sheet { BadInput }

pub spec fn has_distinct_names(batches: [Batch]) -> Bool {
  every j in 0..batches.size {
    every i in 0..j { name_key(batches[i].name) != name_key(batches[j].name) }
  }
}

// One pot under two names would be audited twice, each time without some of its readings.
pub fn refuse_look_alikes(batches: [Batch]) {
  claim succeeds == has_distinct_names(batches)

  var position_by_key = Map<Text, Size>()
  for at, batch in batches {
    // No names have clashed so far, and the map has just their keys.
    invariant has_distinct_names(batches[..at])
    invariant every i in 0..at { position_by_key.has(name_key(batches[i].name)) }
    invariant every key, i in position_by_key { i < at and name_key(batches[i].name) == key }

    key = name_key(batch.name)
    if position_by_key.get(key) is some(earlier) {
      fail BadInput {
        line: batch.entries[0].line,
        message: "{first_use(batch)} and {first_use(batches[earlier])} "
          + "differ only in case, spaces or how an accent is encoded",
      }
    }

    position_by_key[key] = at
  }
}

// What's left of a name once case, spaces and the encoding of accents are set aside.
fn name_key(name: Str) -> Text {
  unicode.name_key(unicode.split_where(name, is_any_space).join(""))
}

// `is_space` leaves out the two spaces that have no width.
fn is_any_space(char: Char) -> Bool { char.is_space() or char is '\u{200b}' | '\u{feff}' }

fn first_use(batch: Batch) -> Text { "\"{batch.name}\" on line {batch.entries[0].line}" }
