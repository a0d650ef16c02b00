fn open calls 20 {
  var log 8
  var name 16
  calls note
  fn note calls 900 {
    reads log
  }
  fn on_data calls 700 escapes {
    reads name
    calls note
  }
  fn on_end calls 20 escapes {
    calls note
  }
}
