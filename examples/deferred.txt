fn page calls 3 {
  var buffer 256
  var rows 8
  fn emit calls 900 {
    assigns buffer
  }
  fn table calls 30 {
    reads rows
    fn later calls 900 escapes {
      calls emit
    }
  }
}
