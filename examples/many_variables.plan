variables
  top.v0: 8 bytes, constant, copied
  top.v1: 8 bytes, constant, not captured
  top.v2: 8 bytes, constant, not captured
  top.v3: 8 bytes, constant, not captured
  top.v4: 8 bytes, constant, not captured
  top.v5: 8 bytes, constant, not captured
  top.v6: 8 bytes, constant, not captured
  top.v7: 8 bytes, constant, not captured
  top.v8: 8 bytes, constant, not captured
  top.v9: 8 bytes, constant, not captured
  top.v10: 8 bytes, constant, not captured
  top.v11: 8 bytes, constant, not captured
  top.v12: 8 bytes, constant, not captured
  top.v13: 8 bytes, constant, not captured
  top.v14: 8 bytes, constant, not captured
  top.v15: 8 bytes, constant, not captured
  top.v16: 8 bytes, constant, not captured
  top.v17: 8 bytes, constant, not captured
  top.v18: 8 bytes, constant, not captured
  top.v19: 8 bytes, constant, not captured
  top.v20: 8 bytes, constant, not captured
  top.v21: 8 bytes, constant, not captured
  top.v22: 8 bytes, constant, not captured
  top.v23: 8 bytes, constant, not captured
  top.v24: 8 bytes, constant, not captured
  top.v25: 8 bytes, constant, not captured
  top.v26: 8 bytes, constant, not captured
  top.v27: 8 bytes, constant, not captured
  top.v28: 8 bytes, constant, not captured
  top.v29: 8 bytes, constant, not captured
  top.v30: 8 bytes, constant, not captured
  top.v31: 8 bytes, constant, not captured
  top.v32: 8 bytes, constant, not captured
  top.v33: 8 bytes, constant, not captured
  top.v34: 8 bytes, constant, not captured
  top.v35: 8 bytes, constant, not captured
  top.v36: 8 bytes, constant, not captured
  top.v37: 8 bytes, constant, not captured
  top.v38: 8 bytes, constant, not captured
  top.v39: 8 bytes, constant, not captured
  top.v40: 8 bytes, constant, not captured
  top.v41: 8 bytes, constant, not captured
  top.v42: 8 bytes, constant, not captured
  top.v43: 8 bytes, constant, not captured
  top.v44: 8 bytes, constant, not captured
  top.v45: 8 bytes, constant, not captured
  top.v46: 8 bytes, constant, not captured
  top.v47: 8 bytes, constant, not captured
  top.v48: 8 bytes, constant, not captured
  top.v49: 8 bytes, constant, not captured
  top.v50: 8 bytes, constant, not captured
  top.v51: 8 bytes, constant, not captured
  top.v52: 8 bytes, constant, not captured
  top.v53: 8 bytes, constant, not captured
  top.v54: 8 bytes, constant, not captured
  top.v55: 8 bytes, constant, not captured
  top.v56: 8 bytes, constant, not captured
  top.v57: 8 bytes, constant, not captured
  top.v58: 8 bytes, constant, not captured
  top.v59: 8 bytes, constant, not captured
  top.v60: 8 bytes, constant, not captured
  top.v61: 8 bytes, constant, not captured
  top.v62: 8 bytes, constant, not captured
  top.v63: 8 bytes, constant, copied
  top.v64: 8 bytes, changing, moved into env2
  top.v65: 8 bytes, constant, copied

layouts
  env1: 8 bytes on the heap, made by top
    +0 copy of top.v0
  env2: 24 bytes on the heap, made by top
    +0 copy of top.v63
    +8 top.v64
    +16 pointer to env1
  env3: 16 bytes on the heap, made by top
    +0 copy of top.v65
    +8 pointer to env2

paths
  top: no environment
    top.v0 is local
    top.v1 is local
    top.v2 is local
    top.v3 is local
    top.v4 is local
    top.v5 is local
    top.v6 is local
    top.v7 is local
    top.v8 is local
    top.v9 is local
    top.v10 is local
    top.v11 is local
    top.v12 is local
    top.v13 is local
    top.v14 is local
    top.v15 is local
    top.v16 is local
    top.v17 is local
    top.v18 is local
    top.v19 is local
    top.v20 is local
    top.v21 is local
    top.v22 is local
    top.v23 is local
    top.v24 is local
    top.v25 is local
    top.v26 is local
    top.v27 is local
    top.v28 is local
    top.v29 is local
    top.v30 is local
    top.v31 is local
    top.v32 is local
    top.v33 is local
    top.v34 is local
    top.v35 is local
    top.v36 is local
    top.v37 is local
    top.v38 is local
    top.v39 is local
    top.v40 is local
    top.v41 is local
    top.v42 is local
    top.v43 is local
    top.v44 is local
    top.v45 is local
    top.v46 is local
    top.v47 is local
    top.v48 is local
    top.v49 is local
    top.v50 is local
    top.v51 is local
    top.v52 is local
    top.v53 is local
    top.v54 is local
    top.v55 is local
    top.v56 is local
    top.v57 is local
    top.v58 is local
    top.v59 is local
    top.v60 is local
    top.v61 is local
    top.v62 is local
    top.v63 is local
    top.v64 at env2+8
    top.v65 is local
  ping: uses env2
    top.v63 at env+0
    calls pong with env
  pong: uses env2
    top.v64 at env+8
    calls ping with env
    calls low with [env+16]
  low: uses env1
    top.v0 at env+0
  start: uses env3
    top.v65 at env+0
    calls ping with [env+8]

estimate
  env1: 1 x 16 = 16 bytes
  env2: 1 x 32 = 32 bytes
  env3: 1 x 24 = 24 bytes
  heap bytes: 72
  heap allocations: 3
  stack bytes: 0
  extra loads: 2
