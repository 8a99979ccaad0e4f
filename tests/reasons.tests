import reconfig { Reason }

test "a program that imports the package can show a reason" {
  expect "{Reason.needs_restart(["cache", "proxy"])}" == "it needs a restart of: cache, proxy"
  expect "{Reason.clashes(["order", "room"])}" == "it would break: order, room"
  expect "{Reason.undecided(["total"])}" == "it would break: total (the search reached its limit)"
}

test "a reason shows its names in their own order" {
  expect "{Reason.needs_restart(["proxy", "cache"])}" == "it needs a restart of: proxy, cache"
  expect "{Reason.clashes(["room", "order"])}" == "it would break: room, order"
  expect "{Reason.undecided(["total", "capped"])}"
    == "it would break: total, capped (the search reached its limit)"
}
