import tasks
import server/scenarios { anonymous, becomes_true, day, move_clock, stored_rows, wait }
import ./helpers/players { joined, sight_of, table_of }
import ./main { play }

with scenarios

test "a table is listed for whoever opened it, and for nobody else" {
  play(() => {
    (ann, bo) = (joined("Ann"), joined("Bo"))
    code = table_of([ann])
    expect ann.send(Server.tables.mine()).map(it => it.code) == [code]
    expect bo.send(Server.tables.mine()).is_empty()
  })
}

test "a new table's code has ten letters" {
  play(() => { expect table_of([joined("Ann")]).size == 10 })
}

// A letter is missing from some place by chance less than once in a million.
test "with 100 tables open, 7,000 guesses a second would take months to find one" {
  play(() => {
    ann = joined("Ann")
    var codes = Set<Text>(), possible = 1
    for _ in 0..400 {
      code = table_of([ann])
      ann.send(Server.tables.leave(code))
      codes.add(code)
    }

    expect codes.size == 400
    for at in 0..code_length {
      var seen = Set<u8>()
      for code in codes { seen.add(code[at]) }
      expect seen == Set.of("BCDFGHJKLMNPQRSTVWXZ".bytes)
      possible *= seen.size
    }

    expect Duration.from_seconds(possible / (100 * 7_000)) > day * 150
  })
}

test "someone with the code sees who is there, and can take one seat" {
  play(() => {
    (ann, bo) = (joined("Ann"), joined("Bo"))
    code = table_of([ann])
    expect bo.send(Server.tables.visit(code)) is :invited(it) and it.names == ["Ann"]
    bo.send(Server.tables.sit(code))
    expect bo.send(Server.tables.sit(code)) fails e and e.message.contains("already have a seat")
    expect sight_of(ann, code).seats.map(seat => seat.name) == ["Ann", "Bo"]
    expect anonymous().send(Server.tables.visit(code)) fails e and e.kind is :signed_out
    expect bo.send(Server.tables.visit("XXXXXX")) fails e and e.kind is :not_found
  })
}

test "when seven people rush for five free seats, five get one" {
  play(() => {
    ann = joined("Ann")
    code = table_of([ann])
    guests = List.filled_by(7, number => joined("Guest {number}"))
    replies = tasks.map_index(7, i => guests[i].post_call(Server.tables.sit(code)))
    expect replies.count(reply => reply.contains("This table is full.")) == 2
    expect sight_of(ann, code).seats.size == 6
  })
}

test "only the host arranges the table" {
  play(() => {
    (ann, bo, cy) = (joined("Ann"), joined("Bo"), joined("Cy"))
    code = table_of([ann, bo])
    (ann_id, bo_id) = (sight_of(ann, code).my_id, sight_of(bo, code).my_id)
    for other in [copy bo, cy] {
      expect other.send(Server.tables.set_length(code, 3)) fails e and e.kind is :forbidden
      expect other.send(Server.tables.remove(code, ann_id)) fails e and e.kind is :forbidden
    }

    ann.send(Server.tables.set_length(code, 7))
    expect sight_of(bo, code).length == 7
    ann.send(Server.tables.remove(code, bo_id))
    expect bo.send(Server.tables.visit(code)) is :invited(_)
  })
}

test "the next player hosts when the host leaves, and an empty table goes" {
  play(() => {
    (ann, bo) = (joined("Ann"), joined("Bo"))
    code = table_of([ann, bo])
    ann.send(Server.tables.leave(code))
    expect sight_of(bo, code).am_host()
    bo.send(Server.tables.leave(code))
    expect bo.send(Server.tables.visit(code)) fails e and e.kind is :not_found
  })
}

test "nobody opens more than 30 tables" {
  play(() => {
    ann = joined("Ann")
    for _ in 0..30 { _ = table_of([ann]) }
    expect ann.send(Server.tables.open()) fails e and e.message.contains("30 tables already")
  })
}

test "someone who is at 30 tables is refused a seat, until they leave one" {
  play(() => {
    (ann, di) = (joined("Ann"), joined("Di"))
    codes = List.filled_by(30, _ => table_of([ann]))
    dis = table_of([di])
    expect ann.send(Server.tables.sit(dis)) fails e
      and e.message == "You're at 30 tables already. Leave one to sit at another."
    expect sight_of(di, dis).seats.size == 1
    ann.send(Server.tables.leave(codes[0]))
    ann.send(Server.tables.sit(dis))
    expect sight_of(di, dis).seats.map(seat => seat.name) == ["Di", "Ann"]
  })
}

test "someone at 29 tables who takes several seats at once gets just one" {
  play(() => {
    (ann, di) = (joined("Ann"), joined("Di"))
    for _ in 0..29 { _ = table_of([ann]) }
    calls = List.filled_by(3, _ => Server.tables.sit(table_of([di])))
    replies = tasks.map_index(4, i => match calls.get(i) {
      some(sitting) => ann.post_call(sitting)
      none => ann.post_call(Server.tables.open())
    })

    expect replies.count(reply => reply.contains("30 tables already")) == 3
    expect ann.send(Server.tables.mine()).size == 30
  })
}

test "a table is cleared away 30 days after its last move" {
  play(() => {
    ann = joined("Ann")
    (idle, busy) = (table_of([ann]), table_of([ann]))
    move_clock(day * 29)
    wait(5s)
    expect ann.send(Server.tables.mine()).size == 2
    ann.send(Server.tables.set_length(busy, 3))
    move_clock(day)
    expect becomes_true(10s, () => stored_rows("games").size == 1)

    // Ann's session has expired by now too.
    expect joined("Bo").send(Server.tables.visit(idle)) fails e and e.kind is :not_found
  })
}
