// There are few names, so that one is often put again after it's been frozen.
type Step = put_run(u8, Run) | add_layer | keep_copy
type Run = Int where 1 <= it <= 40
type Steps = List<Step> where it.size <= 30

test "a layered map and its copies agree with plain maps, in order too" (steps: Steps) {
  var layered = LayeredMap<Int>(), plain = Map<Text, Int>()
  var kept = List<(LayeredMap<Int>, Map<Text, Int>)>()
  for at, step in steps {
    match step {
      :put_run(first, run) => for number in Int(first)..Int(first) + run {
        layered.put("{number}", at)
        plain["{number}"] = at
      }
      :add_layer => layered.add_layer()
      :keep_copy => kept.push((copy layered, copy plain))
    }
  }

  kept.push((layered, plain))
  for (found, expected) in kept {
    expect found.size == expected.size and found.to_map().entry_list() == expected.entry_list()
    expect Set.of(found.names()).keys() == expected.keys()
    for number in 0..300 { expect found.get("{number}") == expected.get("{number}") }
  }
}

test "freezing leaves little to copy" {
  batch = each(1, 7, 100, 1600)
  var layered = LayeredMap<Int>()
  for number in 1..=32_000 {
    layered.put("{number}", number)
    if number % batch != 0 { continue }
    layered.freeze()
    expect layered.newest.size < 256 and layered.frozen.size <= 7
  }
}
