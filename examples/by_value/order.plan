variables
  top.a: 8 bytes, constant, copied
  top.b: 16 bytes, constant, copied
  top.c: 4 bytes, constant, copied

layouts
  env1: 8 bytes by value, made by top
    +0 copy of top.c
  env2: 16 bytes on the heap, made by top
    +0 copy of top.b
  env3: 8 bytes by value, made by top
    +0 copy of top.a
  env4: 24 bytes on the heap, made by top
    +0 value of env1
    +8 pointer to env2
    +16 value of env3

paths
  top: no environment
    top.a is local
    top.b is local
    top.c is local
  all: uses env4
    calls get_a with [env+16]
  one: uses env1
  deep: uses env1
    calls get_c with env
  two: uses env2
    calls get_b with env
  get_a: uses env3
    top.a at env+0
  get_b: uses env2
    top.b at env+0
  get_c: uses env1
    top.c at env+0

estimate
  env1: 10 x 0 = 0 bytes
  env2: 10 x 24 = 240 bytes
  env3: 10 x 0 = 0 bytes
  env4: 10 x 32 = 320 bytes
  heap bytes: 560
  heap allocations: 20
  stack bytes: 0
  extra loads: 70
