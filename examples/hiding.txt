fn top {
  var x 8
  fn mid {
    fn early escapes {
      assigns x
    }
    var x 4
    fn late {
      reads x
    }
  }
}
