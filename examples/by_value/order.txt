fn top calls 10 {
  var a 8
  var b 16
  var c 4
  fn all calls 70 escapes {
    calls get_a
    fn one calls 20 {
      fn deep calls 30 {
        calls get_c
      }
    }
    fn two calls 5 {
      calls get_b
    }
  }
  fn get_a {
    reads a
  }
  fn get_b {
    reads b
  }
  fn get_c {
    reads c
  }
}
