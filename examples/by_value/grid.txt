fn grid calls 10 {
  var flag 1
  var row 2
  var column 4
  var id 8
  var tag 1
  var unit 0
  fn on_click calls 70 escapes {
    reads flag row column
  }
  fn on_close calls 10 escapes {
    reads id tag
  }
  fn on_idle calls 30 escapes {
    reads unit
  }
}
