fn top {
  var v0 8
  var v1 8
  fn leaf1 {
    reads v0
  }
  fn leaf2 {
    reads v1
  }
  fn leaf3 {
    reads v0 v1
  }
  fn h1 {
    calls leaf1 h2
  }
  fn h2 {
    calls leaf2 h3
  }
  fn h3 {
    calls leaf3 h1
  }
}
