fn bind calls 1000 {
  var self 8
  fn method calls 5000 escapes {
    reads self
  }
}
