fn sum calls 10 {
  var total 8
  var walk 4
  calls log walk
  fn walk calls 500 {
    assigns total
    calls walk pure
    calls walk
  }
  fn pure calls 500 {
    calls log
  }
}
fn log calls 510 {
  calls sum
}
