fn top {
  var v0 8
  fn h0 {
    reads v0
  }
  var v1 8
  fn h1 {
    reads v1
    calls h0
  }
  var v2 8
  fn h2 {
    reads v2
    calls h0
    calls h1
  }
  var v3 8
  fn h3 {
    reads v3
    calls h1
    calls h2
  }
}
