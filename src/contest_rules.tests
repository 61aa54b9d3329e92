// This seed draws them as 3, 2, 5, 4, 1.
fn certified() -> Ballot {
  var ballot = Ballot {}
  for candidate in 1..=5 { ballot.apply(:file(candidate)) }
  ballot.apply(:close)
  ballot.apply(:draw("4 1 6 6 2 5"))
  ballot.apply(:certify(1))
  ballot
}

fn Ballot.positions(self) -> List<Int> { [1, 2, 3, 4, 5].map(id => @position(id) else 0) }

test "a withdrawal closes its gap, wherever that is" {
  var ballot = certified()
  expect ballot.positions() == [5, 2, 1, 4, 3]
  (leaver, after) = each((3, [4, 1, 0, 3, 2]), (5, [4, 2, 1, 3, 0]), (1, [0, 2, 1, 4, 3]))
  ballot.apply(:withdraw(leaver))
  expect ballot.positions() == after and ballot.stage == :certified and ballot.version == 3
}

test "everyone may withdraw, and the empty ballot stays closed" {
  var ballot = certified()
  for candidate in 1..=5 { ballot.apply(:withdraw(candidate)) }
  expect ballot.standing.is_empty() and ballot.version == 7
  expect ballot.apply(:file(1)) fails error.Error { status: 409, .. }
}

test "a full contest refuses another candidate" {
  var ballot = Ballot {}
  for candidate in 0..1000 { ballot.apply(:file(candidate)) }
  expect ballot.apply(:file(1000)) fails error.Error { status: 409, .. }
}

// ## A model from the spec's words, which keeps a number for each candidate
type Id = Int where 1 <= it <= 5
type Step = file(Id) | file_all | withdraw(Id) | close | draw(u8) | certify | correct(Id)

type Model {
  filed: Set<Int> = Set(),
  is_closed: Bool = false,
  positions: Map<Int, Int>? = none,
  is_certified: Bool = false,
}

fn Model.file(edit self, id: Int) -> Bool {
  if @is_closed or @filed.has(id) { return false }
  @filed.add(id)
  true
}

fn Model.withdraw(edit self, id: Int) -> Bool {
  if not @filed.has(id) { return false }
  @filed.swap_remove(id)
  if edit @positions is some(positions) {
    gap = positions.swap_remove(id) else panic("everyone who filed was drawn")
    positions =
      Map.of_pairs(positions.map((other, at) => (other, if at > gap { at - 1 } else { at })))
  }

  true
}

fn Model.close(edit self) -> Bool {
  if @is_closed or @filed.is_empty() { return false }
  @is_closed = true
  true
}

fn Model.draw(edit self, seed: Str) -> Bool {
  if not @is_closed or @positions is not none or @filed.is_empty() { return false }
  @positions = Map.of(@filed.keys(), id => {
    (id, 1 + @filed.count(other => lot.ticket(seed, other) < lot.ticket(seed, id)))
  })

  true
}

fn Model.certify(edit self) -> Bool {
  if @positions is none or @is_certified { return false }
  @is_certified = true
  true
}

fn Ballot.accepts(edit self, action: Action) -> Bool {
  @apply(action) catch error.Error { status: 409, .. } { return false }
  true
}

test "a ballot agrees with the model" (steps: List<Step>) {
  var ballot = Ballot {}, model = Model {}
  for step in steps {
    match step {
      :file(id) => expect ballot.accepts(:file(id)) == model.file(id)
      :file_all => for id in 1..=5 { expect ballot.accepts(:file(id)) == model.file(id) }
      :withdraw(id) => expect ballot.accepts(:withdraw(id)) == model.withdraw(id)
      :close => expect ballot.accepts(:close) == model.close()
      :draw(seed) => expect ballot.accepts(:draw("{seed}")) == model.draw("{seed}")
      :certify => expect ballot.accepts(:certify(ballot.version)) == model.certify()
      :correct(id) => expect ballot.accepts(:correct(id)) == (model.positions?.get(id) is not none)
    }

    expect Set.of(ballot.standing) == model.filed
    expect (ballot.stage != :filing) == model.is_closed
    expect (ballot.stage == :certified) == model.is_certified
    for id in 1..=5 { expect ballot.position(id) == model.positions?.get(id) }
  }
}
