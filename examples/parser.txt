fn parse calls 1000 {
  var text 16
  var pos 8
  var log 8
  fn peek calls 90000 {
    reads text
    assigns pos
  }
  fn expr calls 20000 {
    calls term peek
  }
  fn term calls 30000 {
    reads log
    calls peek expr
  }
  fn resume calls 1000 escapes {
    calls expr
  }
}
