// Who gets onto the board, by invitation. removal.tests has what goes when a member is removed.
import random { Rng }
import tasks
import server/scenarios {
  TestClient, anonymous, as_user, count_files_containing, power_loss, start,
}
import ./support/clients { invite, join, log_in, remove, try_logging_in, with_server }

test "a stranger can't join, and a member joins with the latest code for their name"
    with scenarios {
  with_server(() => {
    expect join("ann", code: none).status() == 403
    expect join("еmmy", code: none).status() == 403

    emmy = log_in("emmy")
    (first, second) = (invite(emmy, "ann"), invite(emmy, "ann"))
    expect first.status() == 201 and second.status() == 201
    code = second.text_at("code")
    expect join("ann", first.text_at("code")).status() == 403
    expect join("bob", code).status() == 403
    expect join("ann", code, password: "x").status() == 400
    expect join("ann", code).text_at("name") == "ann"

    expect invite(emmy, "ann").status() == 409
    expect invite(log_in("ann"), "bob").status() == 403
  })
}

test "a name that can't be joined under can't be invited" with scenarios {
  with_server(() => {
    emmy = log_in("emmy")
    for name in [
      "",
      " ann",
      "a/b",
      "a/b@example.org",
      "..",
      "an\u{200b}n",
      "a\nb",
      "a".repeat(65),
      "a".repeat(20_000),
    ] {
      expect invite(emmy, name).status() == 400
      expect join(name, "0".repeat(64)).status() == 403
    }

    expect invite(emmy, "a".repeat(64)).status() == 201
    expect invite(anonymous(), "ann").status() == 401
  })
}

test "anything but the code gets 403, whatever else is wrong" with scenarios {
  with_server(() => {
    _ = invite(log_in("emmy"), "ann")
    for rest in [
      "",
      `,"code":null`,
      `,"code":""`,
      `,"code":1`,
      `,"code":["a"]`,
      `,"code":"\u0000"`,
    ] {
      expect anonymous().post("/join", `{"name":"ann"` + rest + "}").status() == 403
    }
  })
}

test "a code isn't stored, and a retry of its invitation doesn't cancel it" with scenarios {
  with_server(() => {
    emmy = log_in("emmy").with_header("idempotency-key", "k")
    code = invite(emmy, "ann").text_at("code")
    expect invite(emmy, "ann").text_at("error") == "already_done"
    expect count_files_containing(code) == 0
    expect join("ann", code).status() == 200
  })
}

test "a code makes one account, even if it's sent several times at once" with scenarios {
  with_server(() => {
    code = invite(log_in("emmy"), "ann").text_at("code")
    statuses = simulate(only: [], () => {
      tasks.map_index(3, n => join("ann", code, "password number {n}").status())
    })

    expect statuses.sorted() == [200, 403, 403]
  })
}

test "a code that's cancelled while it's being used either makes the account or doesn't"
    with scenarios {
  with_server(() => {
    emmy = log_in("emmy")
    code = invite(emmy, "ann").text_at("code")
    statuses = simulate(only: [], () => tasks.map_index(2, n => {
      if n == 0 { join("ann", code).status() } else { invite(emmy, "ann").status() }
    }))

    expect statuses == [200, 409] or statuses == [403, 201]
    expect (try_logging_in("ann").status() == 200) == (statuses[0] == 200)
  })
}

// The spellings in a row are one name to the board's accounts. The first row is the maintainer's.
const spellings: List<List<Text>> = [
  ["emmy", "Emmy"],
  ["еmmy"],
  ["zoé", "ZOÉ", "zoe\u{301}"],
  ["strauß"],
  ["strauss"],
  ["al@example.org", "AL@example.org"],
]

data Name { row: Size, text: Text }
data Issued { name: Name, code: Text }

// Who may come in and who is in, as the people at the door know it. The maps go by a name's row.
type Door {
  rng: Rng,
  issued: List<Issued> = [],
  unused: Map<Size, Issued> = Map(),
  members: Map<Size, TestClient>,
  removed: List<TestClient> = [],
}

fn Door.any_name(edit self) -> Name {
  row = Size(@rng.below(spellings.size))
  Name { row, text: spellings[row][@rng.below(spellings[row].size)] }
}

// This is mostly the maintainer.
fn Door.any_caller(edit self) -> Size {
  if @rng.below(4) > 0 { return 0 }
  @rng.choice(@members.keys()) else panic("the maintainer is a member")
}

fn Door.try_inviting(edit self) {
  (caller, name) = (@any_caller(), @any_name())
  reply = invite(@members[caller], name.text)
  expected = if caller != 0 { 403 } else if @members.has(name.row) { 409 } else { 201 }
  expect reply.status() == expected
  if expected != 201 { return }

  issued = Issued { name, code: reply.text_at("code") }
  expect issued.code.size >= 32 and @issued.all(earlier => earlier.code != issued.code)
  @issued.push(issued)
  @unused[name.row] = issued
}

fn Door.try_joining(edit self) {
  issued = @rng.choice(@issued) else Issued { name: @any_name(), code: "0".repeat(64) }
  name = if @rng.below(3) == 0 { @any_name() } else { issued.name }
  code: Text? = match @rng.below(10) {
    0 => none
    1 => some(issued.code.first_bytes(@rng.below(issued.code.size)))
    else => issued.code
  }

  is_invited = code is some(sent) and @unused.get(name.row) == Issued { name, code: sent }
  is_too_short = @rng.below(5) == 0
  reply = join(name.text, code, if is_too_short { some("x") } else { none })
  expected = if not is_invited { 403 } else if is_too_short { 400 } else { 200 }
  expect reply.status() == expected
  if expected != 200 { return }

  _ = @unused.swap_remove(name.row)
  @members[name.row] = as_user(name.text).with_login(reply)
}

fn Door.try_removing(edit self) {
  (caller, name) = (@any_caller(), @any_name())
  expected = if caller != 0 or name.row == 0 {
    403
  } else if @members.has(name.row) {
    204
  } else {
    404
  }

  expect remove(@members[caller], name.text).status() == expected
  if expected == 204 {
    @removed.push(@members.swap_remove(name.row) else panic("not a member"))
  }
}

fn Door.expect_just_the_members(self) {
  for member in @removed { expect member.get("/notices").status() == 401 }
  for _, member in @members { expect member.get("/notices").status() == 200 }
  for row, names in spellings {
    expect names.any(name => try_logging_in(name).status() == 200) == @members.has(row)
  }
}

test "the members are just those who joined with their own latest code, and weren't removed" (
  seed: u64,
) with scenarios {
  set_time_limit(2m)
  with_server(() => {
    var door = Door { rng: random.new(seed), members: Map.of_pairs([(0, log_in("emmy"))]) }
    for _ in 0..60 {
      match door.rng.below(30) {
        0..=13 => door.try_joining()
        14..=22 => door.try_inviting()
        23..=28 => door.try_removing()
        else => {
          power_loss()
          start([])
        }
      }
    }

    door.expect_just_the_members()
  })
}
