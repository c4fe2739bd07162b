part of harvests

proof fn keeps_harvests(before: Harvests, after: Harvests) {
  require before.indexes.is_prefix_of(after.indexes), before.words.is_prefix_of(after.words)
  require after.ends == before.ends + [after.words.size]
  claim after.all() == before.all() + [after.pages(before.words.size, after.words.size)]

  prove every harvest in 0..before.ends.size { after.all()[harvest] == before.all()[harvest] } by {
    from = before.start(harvest)
    to = before.ends[harvest]
    prove after.indexes[from..to] == before.indexes[from..to]
    prove after.words[from..to] == before.words[from..to]
  }
}
