fn make_counter calls 10 {
  var count 8
  var step 4
  fn next calls 500 escapes {
    reads step
    assigns count
  }
  fn peek calls 20 escapes {
    reads count
  }
}
