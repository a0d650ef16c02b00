variables
  parse.text: 16 bytes, constant, copied
  parse.pos: 8 bytes, changing, moved into env1
  parse.log: 8 bytes, constant, copied

layouts
  env1: 24 bytes on the heap, made by parse
    +0 copy of parse.text
    +16 parse.pos
  env2: 16 bytes on the heap, made by parse
    +0 copy of parse.log
    +8 pointer to env1

paths
  parse: no environment
    parse.text is local
    parse.pos at env1+16
    parse.log is local
  peek: uses env1
    parse.text at env+0
    parse.pos at env+16
  expr: uses env2
    calls peek with [env+8]
    calls term with env
  term: uses env2
    parse.log at env+0
    calls peek with [env+8]
    calls expr with env
  resume: uses env2
    calls expr with env

estimate
  env1: 1000 x 32 = 32000 bytes
  env2: 1000 x 24 = 24000 bytes
  heap bytes: 56000
  heap allocations: 2000
  stack bytes: 0
  extra loads: 50000
