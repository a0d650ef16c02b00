fn top {
  var a 8
  var b 8
  fn both escapes {
    calls get_b
    fn inner {
      calls get_a
    }
  }
  fn get_b {
    reads b
  }
  fn get_a {
    reads a
  }
}
