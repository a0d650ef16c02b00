fn top {
  var v0 8
  var v1 8
  var v2 8
  fn leaf1 {
    reads v0
  }
  fn leaf2 {
    reads v1
  }
  fn leaf3 {
    reads v0 v1
  }
  fn leaf4 {
    reads v2
  }
  fn step1 escapes {
    calls leaf1
    fn step2 escapes {
      calls leaf2
      fn step3 escapes {
        calls leaf3
        fn step4 escapes {
          calls leaf4
        }
      }
    }
  }
}
