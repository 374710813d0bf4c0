# Notes

## Open questions about the spec
None.

## Rules that must always hold
1. A wagon's payload is the most whole kilograms that it can carry, and is never over the axle limit or the meter limit, less tare.
2. No payload is negative. A wagon whose tare is at least the smaller limit has a payload of zero, and is marked unusable on that class.
3. A search finds exactly the wagons that match it, with the payloads that today's wagons and line classes give. If it has days, it finds exactly those of them that are free on all its days from today on, and nothing once all have passed.
4. I'm never mailed the same wagon twice for one search, whatever its number.
5. Each night I'm mailed every wagon that my search finds and that hasn't been mailed for it. One that's left out as taken doesn't count as mailed.
6. No other shipper sees my searches, changes them or gets their mail, or learns anything of my mail or its failures.
7. No one caller can hold up everyone else's requests.
8. If the relay has turned down my search's latest mail, I can see that and why, and so can staff. Once my mail goes again, neither of us is told that it's failing.
9. A failed mail loses none of my wagons.
10. No wagon is ever in two hires on the same day, even when people ask at once.
11. A hire gets all its wagons or none.
12. No other shipper can learn that a hire is mine, or change it.
13. A hire that hasn't ended never loses its shipper or any of its wagons.
14. Renumbering never loses a wagon, copies one or overwrites another, even when staff ask at once.
15. A refused renumbering changes nothing.
16. A `PUT` that only edits never adds a wagon, and one that only adds never changes one, even when staff ask at once.
17. A refused `PUT` changes nothing.

## Other rules
- The service is meant for up to 100,000 wagons. Nothing enforces that.
- A wagon with less than a kilogram of room is unusable.
- All searches are numbered together, so a search's id may give away how many there are in all.
- A wagon is new to a search until it has been mailed for it, so the first night lists every match.
- A line class can be changed but not removed, since saved searches may name it.
- A wagon isn't mailed again if it changes, is renumbered, stops matching for a while, or is removed and added again, nor if the search or its days are edited. A new search starts afresh.
- A wagon that's added under the number of a removed one counts as that wagon, unless another has had the number since. One that's added under a number that a renumbering freed is a new wagon.
- A wagon that's renumbered takes on none of the mail or hires of any wagon that had that number before.
- A wagon may be renumbered while it's on hire. Its hires that haven't ended keep it, and list its new number.
- Past mails and ended hires keep the numbers that they had, even if other wagons have those now.
- A search with nothing new gets no mail. A mail lists at most 1,000 wagons, and the rest follow at once in further mails. After a full mail that's unconfirmed, they follow a quarter of an hour later.
- A night that the server missed is made up for when it starts. A change of `MAIL_AT` applies to each search after its next run.
- If the relay is down or defers a mail, the search is run again within about a quarter of an hour. That includes most refusals, such as for spam or a sending limit. A mail that it refuses for a bad address or for its size waits for the next night. Either way, those wagons don't count as mailed.
- A mail that's already on its way to the relay keeps its address and its wagons, even if the shipper or the search is edited, or one of the wagons is hired or renumbered, just then.
- When the relay refuses or defers a mail, its search gains a `mail_failure`, and the log gives the reason. The field goes when a mail for that search is sent or unconfirmed, or a run finds nothing to mail. Editing the search or the shipper doesn't clear it, and a relay that can't be reached, or that turns away the service itself, leaves it as it was.
- A relay that hangs up, stalls or talks nonsense partway through a mail counts as one that can't be reached. The mail is tried again in a quarter of an hour, and only the log says so.
- The service itself counts as turned away if that happens before a mail is offered, as with a bad login, or if the relay asks for a login (530). A refused sender or a spent sending limit is shown as that search's failure.
- `reason` is the relay's own words, and staff may read them. If a relay quotes a mail's subject, staff and the log see the search's name.
- The field stays while a run waits for the relay to confirm a mail. If the server stops just then, it goes when a server next runs that search.
- A mail that's over the size that the relay announces is refused without being offered, so its `reason` is in the service's own words.
- Staff see the latest `mail_failure` among each shipper's searches, and so that a mail was due. They aren't told which search it is.
- A mail that the relay takes and never confirms isn't sent again, though it may not have arrived. While it's the newest in the search's list of mails, the search's next mail ends by pointing to that list. No mail is sent only to say so.
- Today is the day in UTC by the database's clock, so every copy of the server agrees on it.
- A hire that's over the shipper's limit gets `too_many_hires`, even if its wagons are taken too.
- Staff can't take a shipper past 200 hires, and get `too_many_hires` as the shipper would. Wagons that staff hold back count toward no limit.
- An ended hire that's given a bad `to`, such as one before today, gets 400 and not `hire_ended`.
- A bad new number gets 400, even if the wagon is unknown too.
- A `PUT` of a wagon that repeats a successful one's `Idempotency-Key` and body gets 204 and does nothing, even if its `If-Match` or `If-None-Match` differs.
- A cancelled hire leaves no record. Staff may cancel one that has ended, and its shipper gets `hire_started`.
- All hires are numbered together, and a request that's refused as `wagons_taken` uses up an id.
- A search may be saved with days that have passed, or that are further off than a hire can be.
