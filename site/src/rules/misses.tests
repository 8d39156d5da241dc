fn missed_steps(acts: [Act]) -> List<Int> {
  rules = SiteRules()
  find_misses(rules, acts, trails.follow_all(rules, acts)).map(miss => miss.step)
}

test "a miss is counted once, however many later touches it affects" {
  acts: List<Act> = [
    :touch(:left, :face),
    :touch(:left, :tweezers),
    :touch(:left, :device),
    :change(:left),
    :touch(:right, :tweezers),
    :touch(:right, :parts),
    :renew(:device),
    :touch(:right, :device),
  ]
  expect missed_steps(acts) == [1]
}

test "several sources that one change would have dealt with make one miss" {
  rules = SiteRules()
  acts: List<Act> = [:touch(:left, :cart), :touch(:left, :face), :touch(:left, :device)]
  [miss] = find_misses(rules, acts, trails.follow_all(rules, acts)) else panic("one miss")
  expect miss.causes.map(trail => trail.origin) == [0, 1]
  expect miss.remedy() == :change
}

test "going back to a source calls for another cleaning" {
  once: List<Act> = [:touch(:left, :cart), :touch(:left, :device)]
  expect missed_steps(once + once) == [1, 3]
}

test "each glove has its own cleanings to miss" {
  pushes_cart: List<Act> = [:touch(:left, :cart), :touch(:right, :cart)]
  expect missed_steps(pushes_cart + [:touch(:left, :device), :touch(:right, :device)]) == [2, 3]
}

test "a shared surface isn't a miss until what's on it reaches a tool or a product" {
  start: List<Act> = [:touch(:left, :face), :touch(:left, :logbook), :change(:left)]
  expect missed_steps(start).is_empty()
  expect missed_steps(start + [:touch(:right, :logbook), :touch(:right, :device)]) == [4]
}

test "a cleaning in time prevents a miss, unless the site asks for a change" {
  expect missed_steps([:touch(:left, :cart), :clean(:left), :touch(:left, :device)]).is_empty()
  expect missed_steps([:touch(:left, :face), :clean(:left), :touch(:left, :device)]) == [2]
  expect missed_steps([:touch(:left, :face), :change(:right), :touch(:left, :device)]) == [2]
}

test "a glove that was due already has a miss of its own, whichever goes first, and only one" {
  (first, second) = each((Hand.left, Hand.right), (Hand.right, Hand.left))
  both: List<Act> = [:touch(first, :device), :touch(second, :device)]
  expect missed_steps([Act.touch(:left, :face), Act.join] + both + [Act.join] + both) == [2, 3]
}

test "a glove that only gets it after the miss has none" {
  start: List<Act> = [:touch(:left, :face), :touch(:left, :device)]
  expect missed_steps(start + [:join, :touch(:right, :pouch)]) == [1]

  // It was due, but was changed in time.
  again: List<Act> = [:touch(:left, :face), :join, :touch(:left, :device), :change(:right), :join]
  expect missed_steps(again + [:touch(:right, :pouch)]) == [2]
}
