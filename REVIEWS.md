# Reviews

## 2027-01-07, at 012a889 (correcting a name)
**No bug found.**

### What was tried
All of it was on the built server, with Postgres.
- Two copies of the server, with 24 callers at once for two minutes. They corrected, filed, withdrew,
  appointed, dismissed, changed roles, closed, drew and certified. In half of the runs one copy was
  killed and restarted. There was no 5xx and no deadlock. Every draw replayed, each version followed
  from the one before, none changed once published, and the latest had the present names.
- Some 45 odd names, registered and as corrections, and read back from pages and files. Bad JSON, odd
  ids and paging values, a repeated or reused `Idempotency-Key`, and `truncate` by SQL.
- An election of 500 contests of 1,000. Its draw took 9 s, a correction in every contest 5 s, and its
  file 3 s. Twelve downloads at once didn't hold up a withdrawal. A download that was cut off, by
  killing the server or its database connections, failed at the client on HTTP/1.1 and 1.0.
- An upgrade from the build before corrections, whose published versions stayed the same, byte for
  byte. README.md's example prints what it says.

### For the owner to decide
Each was seen, and is as the ticket, README.md or NOTES.md has it. The worst is first.
1. **One member of staff can change who seems to be where on a certified ballot.** The certified order
   was Ben, Cy, Ada. Correcting Ada to "Ben", Ben to "Ada" and Cy to "Zed" made the printer's file read
   Ada, Zed, Ben, still certified, with no further step. No id moved, and the earlier versions show
   what happened. Should a correction after certification need certifying again, or a second person?
   Nothing says when an election is over, so this reaches past ones too.
2. **Before the draw, a correction leaves no record that any route shows.** In a closed contest, "Di"
   became "Somebody Else", with no version and no sign of the old name. The database doesn't keep who
   did it or when. The server's log has the caller and the time, but not the candidate. Should
   corrections have a record, as appointments do?
3. **A contest outside an election is stuck if everyone withdraws between its closing and its draw.**
   The draw gets 409 `no_candidates` for good, and a new contest can't have its name (`name_taken`).
4. **The printer's file changes a name that looks like a formula.** `-Al` is written `'-Al`. The mark can
   also land inside a name, which NOTES.md doesn't say: `Smith,-Jones` is written `Smith,'-Jones`. Staff
   get no warning. `'Iolani Kealoha` and `Ben "Doc", Jr.` are left alone.
5. **An old copy that's left running through the upgrade still passes `/healthz`.** After a correction,
   it gave 500 for the election's file. README.md says to stop every old copy, and nothing enforces it.
6. **A correction by hand-written SQL can miss a draw that it overlaps.** With its checks run early, by
   `set constraints all immediate`, it committed after the draw. The contest's page then said "Cyrus",
   and its latest version "Cy".
7. **A correction has to finish in 30 s.** For someone standing in 3,500 contests of 1,000, it got 503
   and changed nothing. In 3,000 it just succeeded, and in 4,000 contests of five it took 9 s. No real
   candidate is near that.
