// Each link is written as its two camps' letters, and base is "a".
fn reached(links: [Str]) -> Text {
  reachable("a", links.map(link => Link { from: link[..1], to: link[1..] })).sorted().join("")
}

test "base needs no route" {
  expect reached([]) == "a"
  expect reached(["bc"]) == "a"
}

test "links work in both directions, and in any order" {
  expect reached(["dc", "bc", "ba", "ef"]) == "abcd"
}

test "a loop or a second route doesn't list a camp twice" {
  expect reached(["ab", "ab", "bc", "ca"]) == "abc"
}
