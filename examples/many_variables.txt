fn top {
  var v0 8
  var v1 8
  var v2 8
  var v3 8
  var v4 8
  var v5 8
  var v6 8
  var v7 8
  var v8 8
  var v9 8
  var v10 8
  var v11 8
  var v12 8
  var v13 8
  var v14 8
  var v15 8
  var v16 8
  var v17 8
  var v18 8
  var v19 8
  var v20 8
  var v21 8
  var v22 8
  var v23 8
  var v24 8
  var v25 8
  var v26 8
  var v27 8
  var v28 8
  var v29 8
  var v30 8
  var v31 8
  var v32 8
  var v33 8
  var v34 8
  var v35 8
  var v36 8
  var v37 8
  var v38 8
  var v39 8
  var v40 8
  var v41 8
  var v42 8
  var v43 8
  var v44 8
  var v45 8
  var v46 8
  var v47 8
  var v48 8
  var v49 8
  var v50 8
  var v51 8
  var v52 8
  var v53 8
  var v54 8
  var v55 8
  var v56 8
  var v57 8
  var v58 8
  var v59 8
  var v60 8
  var v61 8
  var v62 8
  var v63 8
  var v64 8
  var v65 8
  fn ping {
    reads v63
    calls pong
  }
  fn pong {
    assigns v64
    calls ping low
  }
  fn low {
    reads v0
  }
  fn start escapes {
    reads v65
    calls ping
  }
}
