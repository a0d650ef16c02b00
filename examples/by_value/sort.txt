fn sort calls 50 {
  var key 8
  var order 4
  var limit 4
  fn compare calls 4000 {
    reads key
  }
  fn resume calls 50 escapes {
    reads key order
  }
  fn in_range calls 600 {
    reads limit
  }
}
