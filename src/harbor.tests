fn new_harbor() -> Harbor {
  Harbor { house_rules: HouseRules { seed: 1, phase_time: 2m } }
}

test "in a crowded harbor, a new boat displaces the one that has been deserted longest" {
  var harbor = new_harbor(), tx = Tx.for_test()
  for number in 0..crowded_at {
    harbor.join(edit tx, harbor.connect(), "boat{number}", "Ann")
  }

  for session in [7, 3] {
    harbor.request(edit tx, session, :start)
    harbor.disconnect(edit tx, session)
    _ = tasks.sleep(1s)
  }

  harbor.join(edit tx, harbor.connect(), "extra", "Ann")
  expect harbor.rooms.size() == crowded_at
  expect harbor.rooms.has("boat3") and not harbor.rooms.has("boat7")
}

test "an outbox that isn't read stops growing" {
  var harbor = new_harbor(), tx = Tx.for_test()
  session = harbor.connect()
  for _ in 0..1000 { harbor.tell(edit tx, session, "a".repeat(1000)) }
  outbox = harbor.take_output(session)
  expect outbox.is_last and outbox.text.ends_with("aYou fell too far behind.\n")
  expect outbox.text.size < max_outbox_size + 100
}
