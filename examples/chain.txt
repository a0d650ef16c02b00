fn open calls 10 {
  var id 4
  var level 2
  var count 8
  var scratch 64
  fn on_data calls 700 escapes {
    reads id
    calls note
  }
  fn note calls 300 {
    reads level
    calls bump
  }
  fn bump calls 310 {
    assigns count
  }
  fn setup calls 10 {
    assigns scratch
    calls bump
  }
  calls setup
}
