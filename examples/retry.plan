variables
  fetch.url: 16 bytes, constant, copied
  fetch.tries: 4 bytes, changing, moved into env1
  attempt.delay: 8 bytes, constant, copied

layouts
  env1: 24 bytes on the heap, made by fetch
    +0 copy of fetch.url
    +16 fetch.tries
  env2: 16 bytes on the heap, made by attempt
    +0 copy of attempt.delay
    +8 pointer to env1

paths
  fetch: no environment
    fetch.url is local
    fetch.tries at env1+16
    calls attempt with env1
  attempt: uses env1
    fetch.url at env+0
    fetch.tries at env+16
    attempt.delay is local
  on_fail: uses env2
    attempt.delay at env+0
    calls attempt with [env+8]

estimate
  env1: 5 x 32 = 160 bytes
  env2: 12 x 24 = 288 bytes
  heap bytes: 448
  heap allocations: 17
  stack bytes: 0
  extra loads: 7
