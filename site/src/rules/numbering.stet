// A cue is no use if it could mean either of two people, or of two passages.
import unicode { name_key }

// Numbers the names that are shared, as in "Verse #1" and "Verse #2". Capitals don't make a name
// different, since nobody can hear them.
pub fn told_apart(names: [Text]) -> List<Text> {
  claim result.size == names.size
  claim every later in 0..result.size {
    every earlier in 0..later { name_key(result[earlier]) != name_key(result[later]) }
  }

  claim every at, name in names {
    is_shared = any other in 0..names.size {
      other != at and name_key(names[other]) == name_key(name)
    }

    is_shared or result[at] == name
  }

  keys = names.map(name => name_key(name))
  var called = List<Text>(), taken = List<Text>()
  for at, name in names {
    var label = copy name
    if keys[..at].has(keys[at]) or keys[at + 1..].has(keys[at]) {
      // Someone may have typed "Verse #1" themselves.
      var number = keys[..at].count(key => key == keys[at])
      while keys.has(name_key(label)) or taken.has(name_key(label)) {
        number += 1
        label = "{name} #{number}"
      }
    }

    taken.push(name_key(label))
    called.push(label)
  }

  called
}

expect told_apart(["Ann", "Bo", "ann", "Ann"]) == ["Ann #1", "Bo", "ann #2", "Ann #3"]
expect told_apart(["Air", "Air", "Air #1"]) == ["Air #2", "Air #3", "Air #1"]
