import ../samples { work_of }

test "new pictures of several elements spoil their readers, but not each other" {
  var shot = boom()
  shot.progress["track"] = Progress { stale: work_of("1003") }
  shot.progress["smoke"] = Progress { good: work_of("1004"), stale: work_of("1001,1003") }
  shot.progress["comp"] = Progress { good: work_of("1001-1008") }

  var sent: List<(Name, Str)> = [("track", "1003"), ("smoke", "1001,1003")]
  if each(false, true) { sent.reverse() }
  shot.deliver(batch_of(sent))
  expect shot.progress_of("track") == Progress { good: work_of("1003") }
  expect shot.progress_of("smoke")
    == Progress { good: work_of("1001,1003"), stale: work_of("1004") }
  expect shot.progress_of("comp")
    == Progress { good: work_of("1003"), stale: work_of("1001-1002,1004-1008") }
}
