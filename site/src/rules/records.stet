// Gathers a report's lines into records. This is where a wrapped line finds the detail that it
// belongs to, however many banner lines lie between them.

// What a line does to the record that's being read.
pub type Effect = starts | continues | interrupts | ends

// Returns, for each line, the line that starts its record, or none if it isn't part of one.
pub fn owners(effects: [Effect]) -> List<Int?> {
  claim result.size == effects.size
  claim every i in 0..effects.size {
    match effects[i] {
      :starts => result[i] == some(i)
      :continues => true
      :interrupts | :ends => result[i] is none
    }
  }

  // A record stays whole, however often and for however long it's interrupted.
  claim every i in 0..effects.size {
    every start in 0..i {
      if effects[i] == :continues and is_open(effects, start, i) { result[i] == some(start) }
    }
  }

  // Text is never joined to a record that another has replaced, or that has ended.
  claim every i in 0..effects.size {
    if result[i] is some(start) { is_open(effects, start, i + 1) }
  }

  var found = List<Int?>()
  var open: Int? = none
  for at, effect in effects {
    invariant if open is some(start) { is_open(effects, start, at) }
    invariant every start in 0..at {
      if is_open(effects, start, at) { open == some(start) }
    }

    match effect {
      :starts => open = at
      :ends => open = none
      :continues | :interrupts => {}
    }

    found.push(if effect == :interrupts { none } else { open })
  }

  found
}

// Whether a record starts on line `start`, and is still being read when line `at` is reached.
spec fn is_open(effects: [Effect], start: Int, at: Int) -> Bool {
  0 <= start < at <= effects.size
    and effects[start] == :starts
    and every between in start + 1..at { effects[between] is :continues | :interrupts }
}

// Returns the lines of each record, under the line that starts it.
pub fn gather(owner_of: [Int?]) -> Map<Int, List<Int>> {
  // Each line that has a record is in that one, and in no other.
  claim every i in 0..owner_of.size {
    if owner_of[i] is some(start) { result.get(start) is some(lines) and lines.has(i) }
  }

  claim every start, lines in result {
    every i in lines { 0 <= i < owner_of.size and owner_of[i] == some(start) }
  }

  // A record's lines are in the report's order, so none is there twice.
  claim every _, lines in result {
    every k in 1..lines.size { lines[k - 1] < lines[k] }
  }

  claim if every i, owner in owner_of {
    if owner is some(start) { 0 <= start <= i and owner_of[start] == owner }
  } {
    are_in_order(result)
  }

  var records = Map<Int, List<Int>>()
  for at, owner in owner_of {
    if owner is some(start) { records.get_or_insert(start, []).push(at) }
  }

  records
}

// The records are in the report's order, and so are each one's lines, from the one that starts it.
pub spec fn are_in_order(records: Map<Int, List<Int>>) -> Bool {
  starts = records.keys()
  (every k in 1..starts.size { starts[k - 1] < starts[k] }) and every start, lines in records {
    lines.first() == some(start) and every k in 1..lines.size { lines[k - 1] < lines[k] }
  }
}
