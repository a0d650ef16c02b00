fn top calls 3 {
  var unit 0
  fn set escapes {
    assigns unit
  }
}
