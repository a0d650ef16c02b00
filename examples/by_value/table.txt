fn table calls 1 {
  var sheet 8
  var width 4
  fn each_row calls 500 {
    var row 8
    fn on_edit calls 40 escapes {
      reads sheet
    }
    fn on_pick calls 40 escapes {
      reads row
    }
    fn draw calls 500 {
      reads width
    }
  }
}
