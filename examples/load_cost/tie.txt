fn top {
  var x 64
  var a 8
  var b 8
  fn f calls 2 escapes {
    reads x a
  }
  fn g calls 2 escapes {
    reads x b
  }
}
