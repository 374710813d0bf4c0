# Notes

## Open questions about the spec
- **Is a wagon that already matches when a search is saved "newly matching"?** Here it is. A wagon is new to a search until it has been mailed for it, so the first night lists every match.
- **What if the mail relay takes a mail and never confirms it?** Sending it again might list its wagons twice, and the spec says never. So it isn't sent again, though it may not have arrived. The search's list of mails shows it as `unconfirmed`, with its wagons. Nothing else tells the shipper, so a later mail could mention it.
- **Who should hear that a mail is never accepted?** With a mistyped address, or a relay that calls the mail spam or too large, it's tried again for ever, and the search's later wagons wait behind it. The search's list of mails shows nothing, and only the log says so, without the relay's reason. Staff or the shipper could be shown the last failure instead.
- **Is a wagon unusable if it has room for less than a kilogram?** Its tare is then just under the smaller limit, and its payload rounds down to zero. Here it's marked unusable too.
- **May a shipper learn how many searches the others have saved?** All searches are numbered together, so the id of a new one gives that total away, though not whose they are or what they say. Hiding it would mean another kind of id, so it's left.
- **How large will the fleet be?** At 100,000 wagons, the longest filter and the removal of the largest shipper each use over half of a request's 30 s (README.md). A fleet of twice that would need shorter filters or longer limits.

## Rules that must always hold
1. A wagon's payload is the most whole kilograms that it can carry, and is never over the axle limit or the meter limit, less tare.
2. No payload is negative. A wagon whose tare is at least the smaller limit has a payload of zero, and is marked unusable on that class.
3. A search finds exactly the wagons that match it, with the payloads that today's wagons and line classes give.
4. I'm never mailed the same wagon twice for one search.
5. Each night I'm mailed every wagon that matches my search and hasn't been mailed for it.
6. No other shipper sees my searches, changes them or gets their mail.
7. No one caller can hold up everyone else's requests.

## Other rules
- A line class can be changed but not removed, since saved searches may name it.
- A wagon is known by its number. It isn't mailed again if it changes, stops matching for a while, or is removed and added again, nor if the search is edited. A new search starts afresh.
- A search with nothing new gets no mail. A mail lists at most 1,000 wagons, and the rest follow at once in further mails. After a full mail that's unconfirmed, they follow a quarter of an hour later.
- A night that the server missed is made up for when it starts. A change of `MAIL_AT` applies to each search after its next run.
- If the relay is down or defers a mail, the search is run again within about a quarter of an hour. That includes most refusals, such as for spam or a sending limit. A mail that it refuses for a bad address or for its size waits for the next night. Either way, those wagons don't count as mailed.
- A mail that's already on its way to the relay keeps its address and its wagons, even if the shipper or the search is edited just then.
