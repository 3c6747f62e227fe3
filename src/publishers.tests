import tasks
import server/scenarios { kill, start }
import ./scenes { refusal, register, sign_up, with_server }

test "a publisher's name goes to one member, and stays taken after a crash" with scenarios {
  with_server(() => {
    rivals = [sign_up("pat"), sign_up("quinn")]
    statuses =
      simulate(only: [], () => tasks.map_index(2, i => register(rivals[i], "acme").status()))
    expect statuses.sorted() == [201, 409]

    kill()
    start([])
    (winner, loser) = if statuses[0] == 201 { (0, 1) } else { (1, 0) }
    expect refusal(register(rivals[loser], "acme")) == "409 name_taken"
    expect register(rivals[winner], "acme").status() == 200
    expect register(rivals[0], "Acme").status() == 400
  })
}

test "a member has at most 20 publishers" with scenarios {
  with_server(() => {
    pat = sign_up("pat")
    for i in 0..20 { expect register(pat, "p{i}").status() == 201 }
    expect refusal(register(pat, "more")) == "409 too_many_publishers"
  })
}
