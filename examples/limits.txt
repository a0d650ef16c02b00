fn top calls 18446744073709551615 {
  var big 4294967295
  fn keep escapes {
    reads big
  }
}
