# Reviews

## 2027-01-07, at 012a889 (correcting a name)
**No bug found.**

### What was tried
All of it was on the built server, with Postgres.
- Two copies of the server, with 24 callers at once for two minutes. They corrected, filed, withdrew,
  appointed, dismissed, changed roles, closed, drew and certified. In half of the runs one copy was
  killed and restarted. There was no 5xx and no deadlock. Every draw replayed, each version followed
  from the one before, none changed once published, and the latest had the present names.
- Some 45 odd names, registered and as corrections, and read back from pages and files. Bad JSON, odd
  ids and paging values, a repeated or reused `Idempotency-Key`, and `truncate` by SQL.
- An election of 500 contests of 1,000. Its draw took 9 s, a correction in every contest 5 s, and its
  file 3 s. Twelve downloads at once didn't hold up a withdrawal. A download that was cut off, by
  killing the server or its database connections, failed at the client on HTTP/1.1 and 1.0.
- An upgrade from the build before corrections, whose published versions stayed the same, byte for
  byte. README.md's example prints what it says.

### For the owner to decide
Each was seen, and is as the ticket, README.md or NOTES.md has it. The worst is first.
1. **One member of staff can change who seems to be where on a certified ballot.** The certified order
   was Ben, Cy, Ada. Correcting Ada to "Ben", Ben to "Ada" and Cy to "Zed" made the printer's file read
   Ada, Zed, Ben, still certified, with no further step. No id moved, and the earlier versions show
   what happened. Should a correction after certification need certifying again, or a second person?
   Nothing says when an election is over, so this reaches past ones too.
2. **Before the draw, a correction leaves no record that any route shows.** In a closed contest, "Di"
   became "Somebody Else", with no version and no sign of the old name. The database doesn't keep who
   did it or when. The server's log has the caller and the time, but not the candidate. Should
   corrections have a record, as appointments do?
3. **A contest outside an election is stuck if everyone withdraws between its closing and its draw.**
   The draw gets 409 `no_candidates` for good, and a new contest can't have its name (`name_taken`).
4. **The printer's file changes a name that looks like a formula.** `-Al` is written `'-Al`. The mark can
   also land inside a name, which NOTES.md doesn't say: `Smith,-Jones` is written `Smith,'-Jones`. Staff
   get no warning. `'Iolani Kealoha` and `Ben "Doc", Jr.` are left alone.
5. **An old copy that's left running through the upgrade still passes `/healthz`.** After a correction,
   it gave 500 for the election's file. README.md says to stop every old copy, and nothing enforces it.
6. **A correction by hand-written SQL can miss a draw that it overlaps.** With its checks run early, by
   `set constraints all immediate`, it committed after the draw. The contest's page then said "Cyrus",
   and its latest version "Cy".
7. **A correction has to finish in 30 s.** For someone standing in 3,500 contests of 1,000, it got 503
   and changed nothing. In 3,000 it just succeeded, and in 4,000 contests of five it took 9 s. No real
   candidate is near that.

## 2027-01-07, at 4edff46 (where the review above didn't look)
**No bug found.**

### What was tried
All of it was on the built server, with Postgres.
- Accounts: odd names, passwords and roles, promoting oneself, demoting an admin, an `ADMIN_NAME` that
  an agent already has, and another caller's `Idempotency-Key`. A request was held half sent while a
  second copy demoted its sender, signed them out or changed their password. Each was then refused.
- Sixty elections from start to finish, with 1,300 connections to the database cut at random, and each
  503 retried under its key. Nothing was lost or done twice, and every file matched an independent
  draw. A copy that froze during a draw saved nothing, and held up another copy for about 3 s.
- Forty elections in one database, with 6,000 contests and 24,000 candidates. The last was as quick as
  the first, and paging gave every row once. So it did for a candidate with 251 agents.
- 1,001 filings racing for 1,000 places, and then all 1,000 withdrawn after certification, 64 at a
  time. Each revised file was right. The largest papers came back as they were sent. A withdrawal
  took 0.1 s while 900 strangers downloaded the election's file.
- Upgrades from the first build (5ef0066) and from the one before elections (9d4835f), with three copies
  starting at once, and then a dump and a restore. Published versions stayed the same, byte for byte,
  and the old contests could still be changed.

### For the owner to decide
Each was seen, and none is listed above. The worst is first.
1. **Staff can choose the order, and a slip in the seed is final.** The 227th roll of six dice that was
   tried, "1 1 2 1 2 5", put six candidates in the order wanted. It was accepted again for the next
   election, where they got the same order. With one space doubled it was accepted too, and gave another.
   Starting again means filing again, under another election's name. README.md warns of a chosen seed.
   Should a second person confirm it, and should a used one be refused?
2. **Whoever has the admin's password can keep the account.** Once they had changed it, restarting with
   a new `ADMIN_PASSWORD` did nothing, and gave no warning. A second admin gets 403 for demoting the first.
3. **Restoring a backup can give a published version's number to another order.** Version 5 of a contest
   was published after the backup. After the restore, a different withdrawal became version 5. A session
   that had been signed out worked again too, until the data was marked as a copy
   (`stet doc SQL-OPERATIONS.backups`). README.md says nothing of backups.
4. **A slip in adding a contest reaches the printer.** "Sherif" can't be renamed or taken out, and was in
   the certified file. "Coroner", added with no `election_id`, took a filing but wasn't in that file.
5. **Demoting a member of staff leaves the appointments that they gave themselves.** One then read a
   candidate's papers, and withdrew him from a certified ballot, which is final. No route shows staff
   whom an account represents, or disables it, so they'd have to read every candidate's list of agents.
6. **Accounts can have names that look the same.** "ann" with a Cyrillic "а" signed up, and once appointed,
   was listed beside "ann". Staff appoint by id, and no route shows whose an id is beforehand.
7. **Wrong passwords from someone's own address keep them from signing in.** While a stranger there
   guessed, the right password got 429, even the admin's. Another address got in. That's the server
   library's limit, but README.md doesn't mention `STET_BEHIND_PROXY`, which tells it of a proxy.
8. **One seed gives the same candidates the same order in every contest of an election.** Of three who
   stood in ten contests, the same one was first in all ten. That follows from the ticket's lot.
9. **Some names that differ only in spacing or case count as different,** though NOTES.md makes no
   exception. "Ward1" was accepted beside "Ward 1", and the Turkish "IŞIK" beside "Işık".
