// The data that most tests begin with. It's entered through the routes, on an empty database, so
// each kind of id counts up from 1 in the order that it's listed here.
import ./office { Person }

// The agent is Ann, who represents every candidate.
pub data People { staff: Person, agent: Person }

// Every fixture's first contest.
pub const mayor = 1

// The staff is the admin, or else a clerk whom the admin has promoted. Each filing is a contest and
// a candidate.
fn set_up(
  has_clerk: Bool = false,
  is_election: Bool = false,
  contests: [Str],
  candidates: [Str],
  filings: [(Int, Int)],
) -> People {
  var staff = office.log_in("admin")
  if has_clerk {
    expect office.set_role(staff, office.sign_up("clerk"), "staff").status() == 204
    staff = office.log_in("clerk")
  }

  agent = office.sign_up("ann")
  if is_election {
    election = office.add_election(staff, "General 2027")
    for name in contests { expect office.add_to(staff, election, name).status() == 201 }
  } else {
    for name in contests { _ = office.add_contest(staff, name) }
  }

  for name in candidates { _ = office.add_candidate(staff, name, agent) }
  for (contest, candidate) in filings {
    expect office.file(agent, contest, candidate).status() == 201
  }

  People { staff, agent }
}

// ## A contest that has no election
// Di hasn't filed.
pub fn contest_of_three() -> People {
  set_up(has_clerk: true, contests: ["Mayor"], candidates: ["Ada", "Ben", "Cy", "Di"], filings: [
    (1, 1),
    (1, 2),
    (1, 3),
  ])
}

// `office.contest_seed` draws them as Cy (3), Ben (2), Eve (5), Di (4) and Ada (1).
pub fn contest_of_five() -> People {
  set_up(contests: ["Mayor"], candidates: ["Ada", "Ben", "Cy", "Di", "Eve"], filings: [
    (1, 1),
    (1, 2),
    (1, 3),
    (1, 4),
    (1, 5),
  ])
}

// The contest of five, ready to be drawn.
pub fn closed_contest() -> People {
  people = contest_of_five()
  expect office.close(people.staff, mayor).status() == 201
  people
}

// The contest of five. Its certified order is version 2.
pub fn certified_contest() -> People {
  people = closed_contest()
  expect office.draw(people.staff, mayor).status() == 201
  expect office.certify(people.staff, mayor, 1).status() == 201
  people
}

// ## Election 1
// In each of these, `office.election_seed` draws Mayor as candidates 3, 1 and 2.
pub fn small_election() -> People {
  set_up(
    is_election: true,
    contests: ["Mayor", "Sherif"],
    candidates: ["Ada", "Ben", "Cy"],
    filings: [(1, 1), (1, 2), (1, 3)],
  )
}

// The misspelt candidate stands in both contests.
pub fn misspelt_election() -> People {
  set_up(
    has_clerk: true,
    is_election: true,
    contests: ["Mayor", "Sheriff"],
    candidates: ["Ada", "Ben Smiht", "Cy"],
    filings: [(1, 1), (1, 2), (1, 3), (2, 2)],
  )
}

// Nobody stands for Coroner, and Flo hasn't filed. Sheriff is drawn as Di and Ed.
pub fn general_election() -> People {
  set_up(
    has_clerk: true,
    is_election: true,
    contests: ["Mayor", "Sheriff", "Coroner"],
    candidates: ["Ada", "Ben", "Cy", "Di", "Ed", "Flo"],
    filings: [(1, 1), (1, 2), (1, 3), (2, 5), (2, 4)],
  )
}

// The general election, at version 1.
pub fn drawn_election() -> People {
  people = general_election()
  expect office.close_election(people.staff, 1).status() == 201
  expect office.draw_election(people.staff, 1).status() == 201
  people
}
