fn top calls 1000 {
  var big 4096
  var n 8
  fn f {
    fn g escapes {
      reads big
      assigns n
    }
  }
}
