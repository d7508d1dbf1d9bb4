// Puts the names of the values that are pasted into a call's variants in one list.

// The names of each list stay in their order, unless the lists disagree.
pub fn merge(lists: [List<Text>]) -> List<Text> {
  claim every list in lists {
    every name in list { result.has(name) }
  }

  claim every name in result { lists.any(list => list.has(name)) }

  var names = List<Text>()
  for list in lists {
    for name in list { names.push_unique(name) }
  }

  ranks = rank(lists)
  names.sorted_by(name => ranks[name])
}

fn rank(lists: [List<Text>]) -> Map<Text, Int> {
  var earlier = Map<Text, List<Text>>()
  for list in lists {
    for at, name in list {
      edit names = earlier.get_or_insert(name, [])
      if at > 0 { names.push_unique(list[at - 1]) }
    }
  }

  var waiting = earlier.keys(), ranks = Map<Text, Int>()
  for position in 0..earlier.size {
    // If no name is free to come next, the lists disagree, and the first that was seen wins.
    at = waiting.find_where(name => earlier[name].all(other => ranks.has(other))) else 0
    ranks[waiting.remove(at)] = position
  }

  ranks
}

expect merge([]) == []
expect merge([["a"], ["b", "c"]]) == ["a", "b", "c"]
expect merge([["a", "c"], ["b", "c"]]) == ["a", "b", "c"]
expect merge([[], ["b"], ["a"], ["a", "b"]]) == ["a", "b"]
expect merge([["a", "b"], ["b", "a"]]) == ["a", "b"]
