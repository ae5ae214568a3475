fn Hall.sit_down(edit self, edit tx: Tx, name: Str, player: Name) -> ClientId {
  client = @connect()
  @obey(edit tx, client, :join(Name(name), player))
  client
}

test "deserted games make way for new workshops, and a game with a player in it doesn't" {
  var hall = Hall {}, tx = Tx.for_test()
  for number in 0..roomy_workshop_count + 20 {
    ann = hall.sit_down(edit tx, "shop{number}", "ann")
    bob = hall.sit_down(edit tx, "shop{number}", "bob")
    hall.obey(edit tx, ann, :seated(:start))
    hall.disconnect(edit tx, ann)
    if number > 0 { hall.disconnect(edit tx, bob) }
  }

  expect hall.workshops.size() == roomy_workshop_count and hall.workshops.has("shop0")
}

test "a client that doesn't read is let go, and its outbox stops growing" {
  var hall = Hall {}, tx = Tx.for_test()
  client = hall.connect()
  for _ in 0..2000 { hall.tell(edit tx, client, "x".repeat(400)) }

  outbox = hall.take_output(client)
  expect outbox.is_last and outbox.text.ends_with("x\nYou fell too far behind.\n")
  expect outbox.text.size < max_outbox_size + 100
}
