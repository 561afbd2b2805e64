# Festival Stock Out of Signal

This HTTP service tells a festival's stock manager what each bar holds. Staff log deliveries, sales, counts and trolleys of drinks on handhelds, which upload hours late and out of order. Both ends may report the same trolley, or neither may.

The service puts the records in order, and merges the reports of each trolley into one *transfer*. It lists a *discrepancy* wherever a place sold more than it could have held, or a count differs from the books. It then suggests the trolleys that nobody logged, for the manager to confirm or dismiss. Each suggestion has a *window*, which is the span of time in which that trolley must have gone.

## Running it

    export MANAGER_TOKEN=$(openssl rand -hex 16)
    stet build
    kit/bin/with-database tmp/main

That serves http://127.0.0.1:8080 on a development database. For a real festival, set `DATABASE_URL` to a Postgres database of its own (14 or later), and run the program by itself. `HOST` and `PORT` say where it listens, and `HOSTS` lists the names that it answers to.

In a shell with the same `MANAGER_TOKEN`, add two places, with a handheld for each.

    api() { curl -s "127.0.0.1:8080$2" -H "Authorization: Bearer $1" ${3:+--json "$3"}; echo; }
    api $MANAGER_TOKEN /places '{"id": "store", "name": "Cold store"}'
    api $MANAGER_TOKEN /places '{"id": "bar", "name": "Main bar"}'
    STORE=$(api $MANAGER_TOKEN /devices '{"id": "store-1", "place": "store"}' | cut -d'"' -f4)
    BAR=$(api $MANAGER_TOKEN /devices '{"id": "bar-1", "place": "bar"}' | cut -d'"' -f4)

The store takes in 100, and the bar sells 10 that it never received.

    api $STORE /records '{"records": [{"number": 1, "at": "2026-06-26T12:00:00Z", "type": "delivery", "product": "lager", "quantity": 100}]}'
    api $BAR /records '{"records": [{"number": 1, "at": "2026-06-26T18:00:00Z", "type": "sale", "product": "lager", "quantity": 10}]}'
    api $MANAGER_TOKEN /suggestions

The service suggests that they came from the store.

```json
{"items":[{"id":"00146f93a3a78817301b","from":"store","to":"bar","product":"lager","quantity":10,
  "window":{"by":"2026-06-26T18:00:00.000Z","until":"2026-06-26T18:00:00.000Z"},"reason":"had_stock",
  "explains":[{"place":"bar","product":"lager","kind":"oversold","quantity":10,"at":"2026-06-26T18:00:00.000Z"}]}]}
```

The manager knows that a case of 24 went over, and confirms that.

    ID=$(api $MANAGER_TOKEN /suggestions | cut -d'"' -f6)
    api $MANAGER_TOKEN /suggestions/$ID/confirm '{"quantity": 24}'
    api $MANAGER_TOKEN /balances

That leaves 14 at the bar and 76 in the store. Your `minutes_behind` will differ, since it goes by the clock.

```json
{"items":[
  {"place":"bar","product":"lager","quantity":14,"counted_at":null,"current_to":"2026-06-26T18:00:00.000Z",
   "minutes_behind":281631,"settled_to":"2026-06-26T12:00:00.000Z","devices_with_gaps":[]},
  {"place":"store","product":"lager","quantity":76,"counted_at":null,"current_to":"2026-06-26T12:00:00.000Z",
   "minutes_behind":281991,"settled_to":"2026-06-26T12:00:00.000Z","devices_with_gaps":[]}]}
```

## For a handheld

`POST /records` takes up to 1,000 records in any order, and is safe to repeat. Its reply says how many are `saved`, which were `refused` and why, and which numbers are `conflicts`, having been used for different records and not voided. `GET /progress` lists the gaps that are left to send.

Each record has a `number`, counted from 1 on its handheld, a time `at`, and a `type`.

| Type | Other fields | Meaning |
|-|-|-|
| `delivery` | `product`, `quantity` | It came from a supplier to the handheld's place. |
| `sale` | `product`, `quantity` | It was sold there. |
| `count` | `product`, `quantity` | That much was there. |
| `transfer` | `from`, `to`, `product`, `quantity`, and optionally `trip` | Either end or a runner reports a trolley. `trip` labels that one journey, as a docket's number does. |
| `check_in` | | Nothing else has happened so far, so the handheld needn't be waited for. |
| `void` | `record` | The earlier record with that number was a mistake. |

To correct a record, void it, and give the very next number to a record with the same `type` and exactly the same `at`.

Ids, products and trips are 1 to 40 of `a-z`, `0-9`, `-` and `_`. Quantities are whole units, up to a billion. A handheld can store 200,000 records, of which 20,000 may be transfers.

## For the manager

| Request | What it does |
|-|-|
| `POST /places` | Adds or renames a place. |
| `POST /devices` | Registers a handheld, and returns its token. Leave out `place` for a runner's. |
| `POST /devices/:id/token` | Replaces its token, and puts it back in service. |
| `POST /devices/:id/retire` | Ends its token, and stops waiting for it. Its records still count. |
| `GET /devices` | Shows each one's gaps and conflicts, and how far its records are complete. |
| `GET /balances` | Shows each product at each place. The place's own handhelds have sent everything up to `current_to`, and all that are *involved*, as runners and other places with that product are, have up to `settled_to`. Null means that there are none, or that one has no complete records yet. |
| `GET /transfers` | Lists each reported trolley, with its reports and any ruling. |
| `GET /doubles` | Lists pairs of transfers that may be one trolley. |
| `GET /discrepancies` | Lists what was `oversold`, `counted_short` or `counted_over`. The status is `waiting` (for the handhelds that it names), `likely_transfer`, `loss` or `unexplained`. |
| `GET /suggestions` | Lists the likely missing transfers. |
| `POST /suggestions/:id/confirm` | Books one, with the `quantity` given. It's 404 if that's no longer suggested. |
| `POST /suggestions/:id/dismiss` | Rules that source out over the decision's window. |
| `GET /decisions` | Lists what was confirmed or dismissed. If the trolley's own report turns up, it takes the confirmation's place, and `moves` is what's left. |
| `POST /rulings` | Says that some reports are one trolley. |
| `GET /rulings` | Lists each ruling as it was made. `is_lapsed` means that it has no reports left. |
| `DELETE /decisions/:id`, `DELETE /rulings/:id` | Withdraws one. |

The lists, apart from devices, take `?place=` and `?product=`. Each is worked out afresh from all of the records, which takes about a second for 300,000. NOTES.md has the finer rules.

A *ruling* puts a wrong merge right. It has an `id` and 1 to 20 `reports`, each a `device` and a `number`, which must have the same places and product. They're then one trolley, whatever they say. Two rulings are always two trolleys, so to part a wrong pair, rule on each report alone. A ruling may also give the true `quantity`, and the true times as `left` and `arrived`. To change one, withdraw it first.

## Limits

Records can't always show what happened. These are the cases that are known to go wrong, with those that you're likeliest to meet first.

1. **Stock is booked twice,** so the next count shows a false loss.
   - A mistyped trip, or a runner's clock that went back, moves a trolley twice. If only some reports give a trip, a runner's can make two trolleys move as three, and in a longer chain three can move as four. `/doubles` can miss these, so look in `/transfers`, and rule on each trolley.
   - A confirmed trolley that's logged over 30 minutes late moves twice. Rule on the report with its true times.
   - If a place's handhelds log one docket, they have to give the same trip and quantity, within 30 minutes of the first. Otherwise it moves twice, as it does if one handheld or two runners log it twice. Rule that they're one.
   - A supplier's delivery that two handhelds log counts twice. Have one void it.
   - If you confirm what a typo left missing, that moves twice once the typo is corrected. Withdraw the confirmation.
   - One trolley can be behind two runs of overselling. If you confirm the later run first, a report from before the earlier one moves as well, or leaves that run listed. Withdraw the later confirmation.
2. **A shortage is listed that wasn't one.**
   - A bar's first count never shows a trolley, so its source has a loss, or a confirmed one arrives again. Have each bar count before it opens, or add that count from a new handheld.
   - If a bar counts while a logged trolley is on its way, it can be listed as short, and one spare can makes that a loss. Its next count is over, and a second trolley is suggested. So is a trolley that's counted before it's logged in. Don't confirm either, but rule on the trolley with its true times.
   - A confirmation is taken as one trolley. If 24 went as 20 before a count and 4 after it, that count is 20 short, unless the 20 are reported inside the window. One confirmation for several trolleys also makes a false loss once they're all reported, so withdraw it then.
   - Retiring a lost handheld makes its balances look current, and its unsent sales a loss. Take a count there, and don't trust a loss before it.
   - A record that's dated ahead delays its handheld's later ones, which can make a false loss. Have the handheld void it.
   - Sales on a clock that went back are taken at the time of the record before. If that's a count, no trolley is suggested, and their source shows a loss. Void them, and enter them on a new handheld.
3. **A real loss isn't called one, or is late.**
   - One oversold can makes a large shortage `likely_transfer`. Decide on the suggestion, and the rest is a loss.
   - While any retired handheld has a gap or a conflict, every loss is `unexplained`. Give it a new token, and send the missing numbers (as check-ins, if they're lost) or void the conflict.
   - A loss as large as a confirmed trolley can pass for that trolley, or for what its report holds beyond the confirmation. If the store loses 30, counts, and then sends the confirmed 24, it shows a loss of 6, and its balance is 24 too high. Count again, and the other 24 are listed.
4. **A suggestion is wrong or missing.**
   - With two sources and two places in need, their ids can pick the wrong match, and leave a false loss. Dismiss the wrong suggestion.
   - Stock that's suggested for the evening can hide that source for the afternoon. Confirm the evening's first.
   - A confirmation covers an earlier sale in its window that's uploaded afterwards, or only then shows as overselling, if the source had the stock and wasn't ruled out. One that an older release saved covers all of its window. If what it was for comes back, withdraw it and decide again.
5. **Two trolleys move as one.**
   - A restock within 30 minutes of a window takes its confirmation's place. Withdraw that, and confirm again.
   - A pair of reports that share no trip is split up if each fits a lone one, so three real trolleys can move as two. Giving the trip at both ends avoids that. Two real trolleys with one docket can also move as one. Rule on each trolley.
   - A trolley that was listed over 30 minutes outside the window when you confirmed takes the confirmation's place if its other end then reports it nearer. If there were two, the bar's next count shows the other.
6. **A record doesn't do what was meant.**
   - A correction can't change a date or a type, and has to be numbered just after its void. Otherwise it's a new record, so a count that's entered again at 20:00 wipes out the sales until then. Keep the date as it was.
   - A new record under a voided number is saved, but never counts. Send it under a new number, and register a handheld anew if it's reset.
7. **A confirmation's `moves` changes when another trolley does.**
   - If two trolleys that were listed before you confirmed become one transfer, one keeps its own load of any spare part of the other, or of a third if a ruling joined them. Correcting that load then changes `moves`. Withdraw the confirmation and make it again.
   - A ruling that's withdrawn and then replaced isn't as if never made. While any of its reports is ruled, a confirmation goes by what was really listed. If it had joined two reports, one can then take the confirmation's place, once either is corrected or paired with a late report. Withdraw the confirmation and make it again.
   - Among thousands of reports of one product between two places, ruling on a trolley just as it's listed can draw in another's report. That takes two rulings that regroup 20,000 reports, or 40 that regroup 1,000. Rule on the other trolley too.
8. **The lists are slow, or fail.** Records can't be taken out, so retire a faulty handheld early. Afterwards, only deleting its rows in the database helps.
   - If both ends send thousands of reports of one product that don't match, 20,000 against 2,000 take 2 seconds, and against 20,000 the lists time out. `/doubles` takes 9 seconds if two of a place's handhelds each log 20,000 trips within an hour.
   - Among 20,000 such reports, each confirmation adds about 0.1 seconds if one of them is ruled, or if a trolley that was listed before it has been parted.
   - One handheld's 100,000 runs of overselling, among 80 sources, take up to 20 seconds.
   - One handheld's 200,000 discrepancies make `/discrepancies` give 507 while 170 others are waited for. Filter by another place, or have those check in and fill their gaps.
   - There's no quota for the whole festival. The lists answer for 2 million records, may give 503 at 3 million, and give 507 at 4 million, which is some 15 to 20 full handhelds.

## What's proved, and what's only tested

The proofs start from the records, decisions and rulings as they're loaded, stop short of the JSON, and hold whenever the code returns an answer. They settle how much each trolley moves, but mostly not when. One that's booked on the wrong side of a count can still give a wrong balance or a false loss.

- **The order of uploads doesn't matter.** It's proved that the same records give the same balances in any order, and that each number counts once unless it's voided. Which version of a conflict counts is only tested, and so is that a correction leaves the books as if there had been no mistake.
- **A reported trolley moves once.** It's proved that each report that counts is in exactly one transfer, which leaves its source once and arrives once. Unless it's ruled, no transfer names two trips, or has two reports from one end other than a repeated docket. No two unruled transfers are left apart if they have reports within 30 minutes, repeats aside, and no clash of roles or trips. Pairing by trip over longer times, finding repeated dockets and choosing among several partners are only tested.
- **A confirmed trolley moves once.** It's proved that a new trolley that's reported near the window takes the confirmation's place, as far as both quantities allow, and that the rest moves once. A trolley that the confirmation saved as already listed never does while it's in one piece, and a part of one only does after a correction, a late report or a ruling. An older release's confirmation counts as having saved one such trolley. Which trolleys are saved, and which part is chosen, are only tested. So is that a confirmation settles its own discrepancy and no earlier one.
- **A count accounts for a confirmed trolley.** It's proved that if a count inside the window, before its very end, still differs from the books by the whole trolley, none of that trolley is booked after it. That doesn't cover opening counts, or a product at a place where a report that took a confirmation's place is dated before the window, or is outside it and holds more than was confirmed. Choosing these times never makes the counts differ from the books by more in all. The first choice is checked for that on every call, and the one that replaces it is proved. Both proofs cover just the step that chooses the times, given that no two counts have the same handheld and number. What feeds it, and which of several trolleys a count takes, are only tested.
- **Ruled reports move once.** It's proved that a report which one ruling names is in that ruling's one transfer, which moves any quantity that it gives. It's only tested that no two rulings share a report or an id, that a correction takes its report's place, and that a ruling's times are booked. So is what withdrawing one does, and that ruling on a trolley as it's listed changes nothing.
- **No loss is called behind a gap.** It's proved that nothing is a loss while any handheld, even a retired one, has a gap or a conflict, or while an involved one in service is behind. A discrepancy waits for just those that are in service, and names them. It's only tested that a shortage becomes a loss when nothing holds it back, that a suggested or moving trolley does hold it back, and that retiring a handheld moves no stock.
- **Nothing appears or vanishes.** It's proved that each delivery, sale and count that counts is booked once, and nothing else but trolleys. A balance is the last count plus what was booked since. A count below the books is listed as short by just that much, and what one finds above them, apart from opening stock, is covered by what's listed. The times and quantities of overselling are only tested.
- **No balance looks more current than its records.** It's proved that each of its handhelds has sent everything up to the time shown, apart from one that was retired with no gap or conflict. That the time is as late as it can be is only tested.
- **Only the manager sees the stock.** It's proved that every request needs the staff role, apart from `POST /records`, `GET /progress` and `GET /healthz`. It's only tested that just the manager's token has that role, and that a record is checked and saved as its sender's.

Everything else is only tested, including suggestions, doubles, the quotas, the SQL and that a saved record is never lost. The tests try races, crashes and lost replies, and compare drawn festivals with plain models. The scripts in test/ and slow/ give the built server a whole weekend, and the costliest records that one handheld is known to be able to send.
