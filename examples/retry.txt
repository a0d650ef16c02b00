fn fetch calls 5 {
  var url 16
  var tries 4
  fn attempt calls 12 {
    var delay 8
    reads url
    assigns tries
    fn on_fail calls 7 escapes {
      reads delay
      calls attempt
    }
  }
  calls attempt
}
