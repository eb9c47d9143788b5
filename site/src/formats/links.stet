// Turns rows of names into links, and finds the names that aren't among the antennas.
import ../rules/network { AntennaId, name_key }
import ./lines { Problem }
import ./list_rows { Row, id_of }

// Gives the next id to each of these names that has none.
pub fn with_names(ids: Map<Text, AntennaId>, names: [Text]) -> Map<Text, AntennaId> {
  claim every key, id in ids { result.get(key) == id }
  claim are_known(names, result)

  var all = ids
  for name in names { _ = all.get_or_insert(name_key(name), all.size) }
  all
}

// They're sorted, so that their ids don't depend on the order of the lines.
pub fn find_outside(rows: [Row], ids: Map<Text, AntennaId>) -> List<Text> {
  claim every name in result { id_of(name, ids) is none }

  // No name is dropped, so no link is.
  claim every row in rows {
    every name in row.names() {
      if name_key(name) returns key {
        ids.has(key) or any other in result { name_key(other) == key }
      }
    }
  }

  var found = Map<Text, Text>()
  for at, row in rows {
    invariant every key, name in found { key == name_key(name) and not ids.has(key) }
    invariant every done in rows[..at] {
      every name in done.names() { ids.has(name_key(name)) or found.has(name_key(name)) }
    }

    spec before = found
    names = row.names()
    for place, name in names {
      invariant every key, other in found { key == name_key(other) and not ids.has(key) }
      invariant every key, _ in before { found.has(key) }
      invariant every done in names[..place] {
        ids.has(name_key(done)) or found.has(name_key(done))
      }

      if id_of(name, ids) is none { _ = found.get_or_insert(name_key(name), name) }
    }
  }

  outside = found.values().sorted_by(name => name_key(name))
  prove every _, name in found { outside.has(name) }
  prove every key, _ in found {
    any other in outside { name_key(other) == key }
  }

  outside
}

// Whether some row begins with one of these antennas, and goes on to name the other.
spec fn says(rows: [Row], ids: Map<Text, AntennaId>, owner: AntennaId, id: AntennaId) -> Bool {
  id != owner and any row in rows {
    id_of(row.owner, ids) == owner and any name in row.neighbors { id_of(name, ids) == id }
  }
}

pub fn link(rows: [Row], ids: Map<Text, AntennaId>) -> List<List<AntennaId>> {
  claim result.size == ids.size
  claim every owner in 0..ids.size {
    every id: AntennaId { result[owner].has(id) == says(rows, ids, owner, id) }
  }

  var lists = List.filled(ids.size, Set<AntennaId>())
  for at, row in rows {
    invariant every owner in 0..ids.size {
      every id: AntennaId { lists[owner].has(id) == says(rows[..at], ids, owner, id) }
    }

    owner = id_of(row.owner, ids) else continue
    lists[owner].add_all(others_in(row.neighbors, owner, ids))
  }

  lists.map(list => list.keys())
}

fn others_in(names: [Text], owner: AntennaId, ids: Map<Text, AntennaId>) -> Set<AntennaId> {
  claim every id: AntennaId {
    result.has(id) == (id != owner and any name in names { id_of(name, ids) == id })
  }

  var found = Set<AntennaId>()
  for name in names {
    if id_of(name, ids) is some(id) and id != owner { found.add(id) }
  }

  found
}

spec fn are_known(names: [Text], ids: Map<Text, AntennaId>) -> Bool {
  every name in names { id_of(name, ids) is not none }
}

pub fn find_unknown_names(rows: [Row], ids: Map<Text, AntennaId>) -> List<Problem> {
  claim result.is_empty() == every row in rows { are_known(row.names(), ids) }

  var unknown_names = List<Problem>(), reported = Set<Text>()
  for row in rows {
    // A name is only passed over as a repeat once something has been reported.
    invariant if unknown_names.is_empty() { reported.is_empty() }

    spec was_empty = unknown_names.is_empty()
    names = row.names()
    for place, name in names {
      invariant unknown_names.is_empty() == (was_empty and are_known(names[..place], ids))

      if id_of(name, ids) is not none { continue }
      if reported.add(name_key(name)) {
        unknown_names.push(Problem { line: row.line, message: complaint_about(name, ids) })
      }
    }
  }

  unknown_names
}

fn complaint_about(name: Str, ids: Map<Text, AntennaId>) -> Text {
  may_be_several = name.words().list().count(word => id_of(word, ids) is not none) > 1
  "“{name}” isn't among the antennas.{if may_be_several { " If it's several, put commas between them." } else { "" }}"
}
