fn top calls 2 {
  var a 4
  var b 4
  fn outer calls 2 escapes {
    fn helper calls 300 escapes {
      reads a
    }
    fn inner calls 100 {
      reads b
      calls helper
    }
  }
}
