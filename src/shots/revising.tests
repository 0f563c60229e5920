import ../samples { explosion, work_of }

test "an element can't be renamed while it has stale work" {
  var shot = boom()
  shot.progress["smoke"] =
    each(Progress { stale: work_of("990") }, Progress { stale: work_of("", "990") })
  renamed = json.decode<Elements>(explosion.replace("smoke", "fire"))
  expect shot.revise("comp", renamed) fails :has_work("smoke")
}
