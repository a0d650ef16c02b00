variables
  serve.config: 256 bytes, constant, boxed in cell1
  serve.hits: 8 bytes, changing, boxed in cell2
  serve.port: 2 bytes, constant, copied
  handle.request: 64 bytes, constant, lent from the frame in cell3
  handle.id: 4 bytes, constant, copied

layouts
  cell1: 256 bytes on the heap, made by serve
    +0 serve.config
  cell2: 8 bytes on the heap, made by serve
    +0 serve.hits
  cell3: 64 bytes on the stack, made by handle
    +0 handle.request
  env1: 24 bytes on the heap, made by serve
    +0 pointer to cell1
    +8 pointer to cell2
    +16 copy of serve.port
  env2: 8 bytes by value, made by handle
    +0 copy of handle.id
  env3: 16 bytes on the heap, made by handle
    +0 pointer to cell1
    +8 copy of handle.id

paths
  serve: no environment
    serve.config at cell1+0
    serve.hits at cell2+0
    serve.port is local
  handle: uses env1
    serve.config at [env+0]+0
    serve.hits at [env+8]+0
    serve.port at env+16
    handle.request at cell3+0
    handle.id is local
  each_header: uses cell3
    handle.request at env+0
  on_done: uses env2
    handle.id at env+0
  on_error: uses env3
    serve.config at [env+0]+0
    handle.id at env+8
  stats: uses cell2
    serve.hits at env+0

estimate
  cell1: 10 x 264 = 2640 bytes
  cell2: 10 x 16 = 160 bytes
  cell3: 5000 x 0 = 0 bytes
  env1: 10 x 32 = 320 bytes
  env2: 5000 x 0 = 0 bytes
  env3: 5000 x 24 = 120000 bytes
  heap bytes: 123120
  heap allocations: 5030
  stack bytes: 0
  extra loads: 5100
