# Notes

## Open questions about the spec
None.

## Rules that must always hold
1. A wagon's payload is the most whole kilograms that it can carry. It's never over the axle limit or the meter limit, less tare, and never negative. A wagon whose tare is at least the smaller limit has a payload of zero, and is marked unusable on that class.
2. A search finds exactly the wagons that match it, with the payloads that today's wagons and line classes give. If it has days, it finds exactly those of them that are free on all its days from today on, and nothing once all have passed.
3. I'm never mailed the same wagon twice for one search, whatever its number.
4. Each night I'm mailed every wagon that my search finds and that hasn't been mailed for it. One that's left out as taken, or whose mail failed, doesn't count as mailed.
5. If the relay has turned down my search's latest mail, I can see that and why, and so can staff. Once my mail goes again, neither of us is told that it's failing.
6. No other shipper can see or change my searches, get their mail, or learn anything of it or its failures. Nor can they learn that a hire is mine, or change it.
7. No one caller can hold up everyone else's requests.
8. No wagon is ever in two hires on the same day, even when people ask at once.
9. A hire gets all its wagons or none. Until it has ended, it never loses its shipper or any of its wagons.
10. Renumbering never loses a wagon, copies one or overwrites another, even when staff ask at once.
11. A `PUT` that only edits never adds a wagon, and one that only adds never changes one, even when staff ask at once.
12. A refused renumbering or `PUT` changes nothing.

## Other rules

### Searches
- All searches are numbered together, so a search's id may give away how many there are in all.
- A search may be saved with days that have passed, or that are further off than a hire can be.
- A line class can be changed but not removed, since saved searches may name it.

### Mail
- A new search starts afresh, so its first night lists every match. A wagon isn't mailed again if it changes or stops matching for a while, nor if the search or its days are edited.
- A search with nothing new gets no mail. A mail lists at most 1,000 wagons, and the rest follow in further mails.
- A night that the server missed is made up for when it starts. A change of `MAIL_AT` applies to each search after its next run.
- A mail that's already on its way to the relay keeps its address and its wagons, even if the shipper or the search is edited, or one of the wagons is hired or renumbered, just then.
- A mail mentions an unconfirmed one only while that's the newest in the search's list of mails. No mail is sent only to mention it.

### Mail that fails
- A mail is `refused` for a bad address or for its size. Most other refusals, such as for spam or a sending limit, count as `deferred`, and the search is run again within about a quarter of an hour.
- It's also run again that soon if the relay is down, hangs up, stalls or talks nonsense partway through a mail, or turns the service itself away. The service counts as turned away if that happens before a mail is offered, as with a bad login, or if the relay asks for a login (530). None of these sets or clears `mail_failure`, but a refused sender or a spent sending limit is shown as that search's failure.
- `mail_failure` goes only when a mail for that search is sent or unconfirmed, or a run finds nothing to mail, and not when the search or its shipper is edited. It stays while a run waits for the relay to confirm a mail. If the server stops just then, it goes when a server next runs that search.
- If a relay's `reason` quotes a mail's subject, staff and the log see the search's name. Otherwise staff learn that a mail was due, but not for which search.
- A mail that's over the size that the relay announces is refused without being offered, so its `reason` is in the service's own words.

### Wagons
- Which wagon a number means depends on how its last wagon left it. If that one was removed, a wagon that's added there counts as the same one, and isn't mailed again. If it was renumbered, a wagon that's added there is new. A wagon that's renumbered takes on none of the mail or hires of any that had its new number before.
- A `PUT` of a wagon that repeats a successful one's `Idempotency-Key` and body gets 204 and does nothing, even if its `If-Match` or `If-None-Match` differs.

### Hires
- Today is the day in UTC by the database's clock, so every copy of the server agrees on it.
- A hire that's over the shipper's limit gets `too_many_hires`, even if staff ask for it, or its wagons are taken too. Wagons that staff hold back count toward no limit.
- A cancelled hire leaves no record. If a hire has ended, its shipper's try at cancelling it gets `hire_started`.
- All hires are numbered together, and a request that's refused as `wagons_taken` uses up an id.
