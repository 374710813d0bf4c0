# Reviews

## 2027-01-07, at af03929
I ran two built servers on one Postgres 15 with its default settings, on four cores, with a relay that uses TLS. A night was brought forward by setting a search's `due_at`, and the large fleet was loaded by SQL.

These showed nothing wrong:
- About 70 odd filters, odd depots and class names, and bad pages, bodies, addresses and tokens.
- 16 ways for a relay to refuse, defer or hang up, among mails that go.
- 20,000 requests, 20 at a time, that renumber, hire, move and cancel hires and change a class, while mail goes out. Also repeats under a key, and restarts between jobs.
- Hires, free days and renumbering, with 100,000 wagons and 30,000 on hire.

### Bug: beside many small searches, a broad one takes minutes for each mail
**Input.** 100,000 wagons, of which 80,000 are covered, spread over 500 depots, and four classes. 100 shippers each save 20 searches such as `depot = 'Depot 7' and payload_c4 >= 58000 and covered`, and a night mails those about 100,000 wagons in all. Then Ann saves `covered`, and her night comes.

**Right answer.** Her 80 mails go in about a minute, and a later night with nothing new takes about a second. That's what the same search on the same fleet took with no other searches: 54 s, and then 0.9 s. README.md gives 43 s for 80,000 wagons, and all of this is within the service's limits.

**What it did.**
- Each mail took longer than the last: 0.5 s for the first, 12 s for the 20th and over a minute for the 42nd. After 17 minutes, only 44,000 wagons had been mailed. A second broad search ran beside it, and was as slow. At that rate of slowing, the whole would take over an hour and a half.
- I didn't wait, and recorded the rest as mailed by SQL. The next night had nothing to mail, and took **246 s**, with the database's statistics up to date.
- During such a run, Ann's `PUT` and `DELETE` of that search each waited 30 s and got 503.

500 small searches are enough, with no `analyze` by hand. Her search then had 23,000 wagons after 3 minutes.

### For the owner to decide
README.md or NOTES.md allows each of these, and I saw each happen.
1. **Correcting a mistyped number can hide a wagon from the mail for good.** G1 is mailed and later removed. Staff add a different wagon, mistype its number as G1, and renumber it to G7. G7 is in the search's results, and is never mailed. When the real G1 is added again, it's mailed a second time. The same silence awaits any new wagon that's given a removed one's number.
2. **Five shippers together hold up everyone.** With 100,000 wagons, each sent three filters of 4,000 bytes at once. Another shipper's `GET /wagons/G1` took 28 s, and all 15 got 504. One shipper alone held up nobody.
3. **An unconfirmed mail may be missed for good.** If the relay hangs up after a mail's last line, its wagons aren't mailed again, and the search shows no `mail_failure`. Until some other wagon matches, only the list of mails says so.
4. **The record of a past hire can mislead, or go.** After G2 became G8 and G3 became G2, an ended hire still listed G2, and nothing led to the wagon that was hired. This is NOTES.md's open question. Staff can also cancel an ended hire, which leaves no record of it.

### What's called proved
In a copy of `src/nightly.stet`, I made these four slips at once, and all 49 claims were still proved. The program doesn't have them, but README.md read as if they were ruled out.
- The mail library is told to finish a mail, whatever `commit_to_sending` said.
- A deferral is never recorded as a failure, though the relay's words were heard.
- A failure's reason isn't the relay's.
- A night's run checks only the last of its search's days.
