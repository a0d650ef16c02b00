fn serve calls 10 {
  var config 256
  var hits 8
  var port 2
  fn handle calls 5000 escapes {
    var request 64
    var id 4
    reads port
    assigns hits
    fn each_header calls 40000 {
      reads request
    }
    fn on_done calls 4900 escapes {
      reads id
    }
    fn on_error calls 100 escapes {
      reads config id
    }
  }
  fn stats calls 20 escapes {
    reads hits
  }
}
