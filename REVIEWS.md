# Reviews

## 2027-01-07, at af03929
I ran two built servers on one Postgres 15 with its default settings, on four cores, with a relay that uses TLS. A night was brought forward by setting a search's `due_at`, and the large fleet was loaded by SQL.

These showed nothing wrong:
- About 70 odd filters, odd depots and class names, and bad pages, bodies, addresses and tokens.
- 16 ways for a relay to refuse, defer or hang up, among mails that go.
- 20,000 requests, 20 at a time, that renumber, hire, move and cancel hires and change a class, while mail goes out. Also repeats under a key, and restarts between jobs.
- Hires, free days and renumbering, with 100,000 wagons and 30,000 on hire.

### Bug: beside many small searches, a broad one takes minutes for each mail
**Input.** 100,000 wagons, of which 80,000 are covered, spread over 500 depots, and four classes. 100 shippers each save 20 searches such as `depot = 'Depot 7' and payload_c4 >= 58000 and covered`, and a night mails those about 100,000 wagons in all. Then Ann saves `covered`, and her night comes.

**Right answer.** Her 80 mails go in about a minute, and a later night with nothing new takes about a second. That's what the same search on the same fleet took with no other searches: 54 s, and then 0.9 s. README.md gives 43 s for 80,000 wagons, and all of this is within the service's limits.

**What it did.**
- Each mail took longer than the last: 0.5 s for the first, 12 s for the 20th and over a minute for the 42nd. After 17 minutes, only 44,000 wagons had been mailed. A second broad search ran beside it, and was as slow. At that rate of slowing, the whole would take over an hour and a half.
- I didn't wait, and recorded the rest as mailed by SQL. The next night had nothing to mail, and took **246 s**, with the database's statistics up to date.
- During such a run, Ann's `PUT` and `DELETE` of that search each waited 30 s and got 503.

500 small searches are enough, with no `analyze` by hand. Her search then had 23,000 wagons after 3 minutes.

### For the owner to decide
README.md or NOTES.md allows each of these, and I saw each happen.
1. **Correcting a mistyped number can hide a wagon from the mail for good.** G1 is mailed and later removed. Staff add a different wagon, mistype its number as G1, and renumber it to G7. G7 is in the search's results, and is never mailed. When the real G1 is added again, it's mailed a second time. The same silence awaits any new wagon that's given a removed one's number.
2. **Five shippers together hold up everyone.** With 100,000 wagons, each sent three filters of 4,000 bytes at once. Another shipper's `GET /wagons/G1` took 28 s, and all 15 got 504. One shipper alone held up nobody.
3. **An unconfirmed mail may be missed for good.** If the relay hangs up after a mail's last line, its wagons aren't mailed again, and the search shows no `mail_failure`. Until some other wagon matches, only the list of mails says so.
4. **The record of a past hire can mislead, or go.** After G2 became G8 and G3 became G2, an ended hire still listed G2, and nothing led to the wagon that was hired. This is NOTES.md's open question. Staff can also cancel an ended hire, which leaves no record of it.

### What's called proved
In a copy of `src/nightly.stet`, I made these four slips at once, and all 49 claims were still proved. The program doesn't have them, but README.md read as if they were ruled out.
- The mail library is told to finish a mail, whatever `commit_to_sending` said.
- A deferral is never recorded as a failure, though the relay's words were heard.
- A failure's reason isn't the relay's.
- A night's run checks only the last of its search's days.

## 2027-01-07, a second review, at de2e076
I looked where the first didn't, with a similar setup. **I found no new bug.** The slow mail above is still there, and it came in with renumbering.

These showed nothing wrong:
- **Stopping during mail.** Two servers shared a night of 400 mails through 16 SIGTERMs, 25 SIGKILLs, three freezes of 27 s, or 20 cuts of every database connection. No wagon was mailed twice, and every one that's recorded as mailed arrived. The cuts left two searches waiting for their retry, which I didn't wait for.
- **Midnight.** I made the database's day last 0.4 s. Two servers answered 77,000 requests across 300 midnights, to hire, move, cancel, renumber, remove and add. None got a 5xx, and in 1,500 checks meanwhile, every hire that hadn't ended had its wagons under their present numbers.
- **Upgrades** from the builds before renumbering and before hires, with two copies starting at once, or killed partway. Also a dump and restore after renumbering.
- **The relay.** It was down for 4 minutes with 1,000 searches due, and then each was mailed once. One shipper's 200 mails got 421, a hang-up or a stall, and didn't delay the others'.
- **One caller against the rest.** A shipper kept abandoning the longest filter, and eight kept asking for a wagon while staff renumbered it.
- **Size.** 100,000 wagons with 50 classes of the longest names, and searches with days beside 325,000 hired wagons.
- **Edges.** About 70 filters, with each mail compared with its search's results. Also the years 0000 and 9999, the largest measures, and depots under a Turkish collation.

### More on the slow mail: the build before renumbering doesn't have it
**Input.** On a build of dc7a4f3, 100,000 wagons and four classes. 100 shippers each save five searches such as `depot = 'Depot 7' and payload_c4 >= 58000 and covered`, and are mailed. Then one saves `covered`, and is mailed its 80,000 wagons, which takes 40 s. Upgrade to today's build, and run that search's next night, which has nothing to mail.

**Right answer.** It takes about 0.6 s, as it did on the same data just before the upgrade.

**What it did.** It took **185 s**, then 174 s after a restart, and 250 s after `analyze`. A `PUT` of the search meanwhile got 503 after 30 s. So a service that's quick today can be slow from the first night after its upgrade, and README.md doesn't warn of that.

### For the owner to decide
The ticket, README.md or NOTES.md allows each of these, and I saw each happen.
1. **An edit that comes just after a renumbering makes a second wagon.** Ann hires W1. One of the staff renumbers it to W7, and another, who doesn't know, sends `PUT /wagons/W1` to change its depot. That gets the usual 204, but adds a wagon, and W7 keeps the old depot. The copy is mailed as new, and Bo can hire it for Ann's days. Likewise, a `PUT` that's meant to add a new W7 overwrites the wagon that Ann has hired. A `PUT` can't say whether it means to add or to edit, and `If-Match: *` and `If-None-Match: *` are ignored.
2. **Correcting a mistyped number can get a wagon mailed twice.** G1 is mailed and later removed. Staff add it again as G11 by mistake, and renumber it to G1 before the night. G1 is mailed again for the same search, which it wouldn't be without the slip. This is the other side of the first review's item 1.
3. **If the relay turns the service away, only the log says so.** With 530 for every mail, nothing was sent, no search or shipper had a `mail_failure`, and `/healthz` said `ok`. The same goes for one shipper on whose address the relay always hangs up. The wagons are kept for later, but a search's days may pass first.
4. **Days under the wrong names are ignored.** `GET /wagons?from=…&to=…`, with the names that a hire uses, gets 200 and lists wagons that are taken then. An unknown name in a body gets 400.
