# Notes

## Open questions about the spec
- **Should filing close before the lot is rolled?** It stays open until staff send the seed. So
  whoever has watched the roll can work out their position, and then choose whether to file. Staff
  could instead close filing in a step of its own, or send the list that they announced with the seed.
- **May staff appoint themselves as an agent?** They may. So one member of staff can withdraw any
  candidate for good, and then end the appointment. The filing keeps who withdrew it, but nothing keeps
  who appointed them. Appointments could instead need a second person, or be kept as a history.
- **Who decides that an agent represents a candidate?** Staff do. Anyone may make an account, but it
  can act for nobody until staff appoint it. A candidate may have several agents.
- **May a contest be drawn again?** No, since staff could then try seeds until they liked the order.
  So a mistyped seed can't be put right, except by starting a new contest.
- **Where does the seed come from?** Staff type in what the public lot gave, such as dice rolls. The
  service can't tell whether they chose it themselves, and about 1,000 tries offline find one that
  gives six candidates any order. It could instead come from a public beacon that's named beforehand.
- **May a candidate withdraw before certification?** Yes, at any time. After the draw it closes the
  gap and publishes a version, just as it does after certification.
- **Does reading an order need a sign-in?** No. The office publishes every version, and anyone may
  replay a draw, so those and the downloads are public. Papers and agents aren't.
- **May a candidate's name be corrected?** No, since it would change orders that are already published.
- **May an admin be removed?** No, not even by another admin, so a stolen admin account takes SQL to
  stop. Each admin that the settings add could instead outrank the earlier ones.
- **Should a new agent get filings of their own?** They don't. An agent who uses up a candidate's 20
  filings keeps them out of that contest, unless staff register the candidate again. The limit could
  instead be for each agent.
- **May outsiders learn that an account, a candidate or a filing exists?** They can. Signing up shows
  whether a name is taken, and ids count up, so a gap shows that there's a row, but nothing more of
  it. Hiding those would take accounts by invitation, and random ids.
- **Has anyone changed a database that you keep by hand?** A row that broke a rule before that rule
  was added is still served, or gives 500, and can't be mended without dropping a rule. The server
  could instead check old rows, and refuse to start if one is bad.

## Rules that must always hold
1. In every contest, the positions are exactly 1 to n, with no gap, and nobody is listed twice.
2. A withdrawal keeps the others in their order. Those below the one who left move up by one, and
   nobody else moves.
3. Replaying a draw with its recorded seed and candidate list gives the same order.
4. An agent can file or withdraw only for candidates they represent.
5. Once the lot is drawn, nobody joins the ballot, and nobody overtakes anyone.
6. Every version of an order is published, and a published version never changes. Nor do the names
   that it shows.
7. Only staff and a candidate's present agents learn anything of that candidate's papers or agents.

## Other rules that a user would notice
- A contest that nobody is standing in can't be drawn.
- Who has filed in a contest is public at once.
- A filing, a withdrawal or a version is dated when it takes effect, and not when it was sent.
- Before the draw, a candidate who withdrew may file again, up to 20 filings in a contest. Their
  earlier papers are kept. After the draw, a withdrawal is final.
- The last candidate may withdraw too, which publishes an empty order.
- The draw is version 1. Certification and each later withdrawal add one, and a revision of a
  certified order counts as certified with no further step.
- A candidate may file in several contests. Two candidates may share a name, but two contests may not,
  even in different elections. Case, spacing and invisible characters don't make a name different.
- Staff can't file or withdraw for a candidate, unless they've been appointed as that candidate's agent.
- A dismissed agent loses the candidate's papers at once. What they filed still stands. They can't
  hold off the dismissal by sending more requests.
- Nobody can delete a contest, a candidate or a filing, or rename a contest, even by SQL.
- There's no password reset. An agent who forgets theirs makes a new account, which staff appoint.
- A contest holds up to 1,000 candidates, and papers are up to 20,000 bytes of text. A name is up to
  200 printable characters, and a seed up to 200 printable ASCII ones, with no space at either end.
  A name has to have something that can be seen.
- A download puts a ' before a name that a spreadsheet would run as a formula.
