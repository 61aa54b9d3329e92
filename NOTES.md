# Notes

## Rules that must always hold
1. In every contest, whether or not it's in an election, the positions are exactly 1 to n, with no gap,
   and nobody is listed twice.
2. A withdrawal keeps the others in their order. Those below the one who left move up by one, and
   nobody else moves.
3. Replaying a draw with its recorded seed and candidate list gives the same order.
4. An agent can file or withdraw only for candidates they represent.
5. Once filing has closed, nobody joins the ballot, and no lot is drawn before then. Once the lot is
   drawn, nobody overtakes anyone.
6. Every version of a contest or an election is published, so no withdrawal after the draw is missing
   from them. A published version never changes, and nor do the names that it shows.
7. Only staff and a candidate's present agents learn anything of that candidate's papers, agents, or
   records of appointments and corrections.
8. Every appointment, dismissal and correction stays on record, with who made it and when. No entry is
   deleted or changed, except that an appointment is ended, once.
9. An election moves as one. Its contests are always at its stage, and each of its versions shows the
   orders that they all had at one moment.
10. Only staff can correct a name. A correction changes no other candidate's name, and never puts
    anyone on a ballot, takes anyone off one, or moves anyone.
11. The latest version of a contest or an election shows the names that its candidates have now.
12. No correction lets a candidate take over a rival's name on a drawn ballot.
13. Once filing has closed, no contest is renamed or removed. No filing is ever lost.

## Other rules that a user would notice
### Contests
- The stages are named `filing`, `closed`, `drawn` and `certified`. Closing publishes no version.
- A contest's new name follows the rules for a new contest's, compared with the other contests only.
- Deleting a contest frees its name and its place in an election, but not its id. One that has ever had
  a filing gets `has_filings`.
- Once filing has closed, renaming and deleting get `filing_closed`, ahead of any other 409.
- Outside an election, a contest that nobody is standing in can't be closed or drawn. So if everyone
  withdraws from such a contest once it's closed, it stays closed for good.
- Until a contest is drawn, nobody in it has a position, and it has no replay or version.
- A contest's page has `closed_at` from its closing on. One that was drawn before closing was a step
  of its own has none.
- A contest is drawn only once, so a mistyped seed can't be put right, except by starting a new contest,
  or a new election.
- Who has filed is public at once.

### Elections
- A contest is put in an election as it's added, or never. It can't be moved, so one that's added
  by mistake is printed unless it can still be deleted.
- An election takes up to 500 contests, until it closes. A new contest is refused first for an unknown
  election, then a closed one, then a full one, and last for its name.
- An election's contests share its `closed_at` and its seed.
- An election with no contests can't be closed. A contest that nobody is standing in holds nothing up,
  even if they're all like that, and is drawn with an empty order.
- Each contest keeps its own versions, and the reply to a withdrawal has the contest's number.
- An election's contests are always shown in the order that they were added.
- A contest with an empty order has one row in the election's file, and none in its own.

### Filing and withdrawing
- Even a contest's last candidate may withdraw, which after the draw publishes an empty order.
- While filing is open, a candidate who withdrew may file again, and their earlier papers are kept.
  Once it has closed, a withdrawal is final.
- Each agent may file a candidate in a contest 20 times. Being appointed again doesn't reset that.
- A candidate may file in several contests.

### Correcting a name
- Staff may correct a candidate's name at any stage, and any number of times. Any difference counts,
  even one of case or of an accent. Sending the present name gets 204 and changes nothing, even if
  it would be refused as a new name.
- A correction is refused with `rivals_name` if another candidate has had the new name in any version
  of a contest that this one is standing in, even a candidate who has since withdrawn. It's allowed if
  this one also had that name at that contest's draw.
- Corrections that were made before the record began are listed with no `corrected_by` or `corrected_at`.
- A version shows the names that its candidates had when it was published. Lists and a contest's page
  show the present ones, even for a filing that was withdrawn.
- Only the drawn contests that the candidate is standing in get a new version. Its `event` is
  `correction`, and it has a `corrected_candidate_id`.
- That version is certified if the ballot was, even in a past election. If a name has really changed,
  staff register the candidate afresh for the later election.
- An election gets one version for a correction, however many of its contests that's in.
- Closings, draws, certifications and withdrawals, in any contest, wait while a correction is made.
- Staff who checked a version before a correction have to check the new one to certify it.

### Agents and accounts
- A candidate may have several agents.
- Staff may appoint any account, even their own. They can't file or withdraw for a candidate, unless
  they've been appointed as that candidate's agent.
- Setting an account's role to `agent` counts as a demotion even if it already is one. The record shows
  each appointment that it gave itself as dismissed by that admin, and promoting it brings none back.
- Appointing a present agent adds nothing to the record, and appointing a dismissed one adds an entry.
- Appointments that were in force when the record began are listed first, with no `appointed_by` or
  `appointed_at`. Those that had already ended aren't listed.
- A dismissed agent loses the candidate's papers and records at once. What they filed still stands.
  They can't hold off the dismissal by sending more requests.
- There's no password reset. An agent who forgets theirs makes a new account, which staff appoint.
- Outsiders can learn that an account, a candidate or a filing exists, but nothing more of it. Signing
  up shows whether a name is taken, and ids count up.

### Names, dates and limits
- Every change is dated when it takes effect, and not when it was sent.
- Two candidates may have the same name. Two elections may not, nor two contests of one election, nor
  two contests that have no election.
- For that rule and for a rival's name, two names are the same just if they match after these steps:
  - Invisible characters are left out. Those are Unicode's default-ignorable ones, and the blank
    Braille cell.
  - Each run of spaces, of any kind, becomes one space. So `Ward  1` is "Ward 1", but "Ward1" isn't.
  - Case is folded by Unicode's default rules, which aren't Turkish ones. So "STRASSE" is "Straße" and
    "işık" is "Işık", but "IŞIK" isn't.
  - An accent that was typed apart from its letter is joined to it. Accents and punctuation still count,
    so "Bén" and "Ben." aren't "Ben".
- Nobody can delete an election, a candidate or a filing, or rename an election, even by SQL. A
  candidate's name changes only by a correction.
- A contest holds up to 1,000 candidates, and papers are up to 20,000 bytes of text, with no NUL.
- A name is up to 200 printable characters, and a seed up to 200 printable ASCII ones, with no space
  at either end. A name has to have something that can be seen.
- A name that a download would alter is refused with 400, even if the formula begins inside it.
- A row that broke one of the database's rules before that rule was added is left as it is. It's still
  served, or gives 500, and can't be mended without dropping a rule.
