# Festival Stock Out of Signal

An HTTP service that assembles festival bars' stock from handhelds that upload late and out of order. It merges the reports of each trolley, finds when a bar sold more than it could have held, suggests the transfers that nobody logged, lets the manager put reported ones right, and shows how current each balance is. One Postgres database (14 or later) holds one festival.

## Running it

    export MANAGER_TOKEN=$(openssl rand -hex 16)
    stet build
    kit/bin/with-database tmp/main

That serves http://127.0.0.1:8080 on a development database. For a real one, set `DATABASE_URL` and run the program by itself. `HOST` and `PORT` say where it listens, and `HOSTS` lists the names that it answers to.

In a shell with the same `MANAGER_TOKEN`:

    api() { curl -s "127.0.0.1:8080$2" -H "Authorization: Bearer $1" ${3:+--json "$3"}; echo; }
    api $MANAGER_TOKEN /places '{"id": "store", "name": "Cold store"}'
    api $MANAGER_TOKEN /places '{"id": "bar", "name": "Main bar"}'
    STORE=$(api $MANAGER_TOKEN /devices '{"id": "store-1", "place": "store"}' | cut -d'"' -f4)
    BAR=$(api $MANAGER_TOKEN /devices '{"id": "bar-1", "place": "bar"}' | cut -d'"' -f4)

    # The store takes in 100, and the bar sells 10 that it never received.
    api $STORE /records '{"records": [{"number": 1, "at": "2026-06-26T12:00:00Z", "type": "delivery", "product": "lager", "quantity": 100}]}'
    api $BAR /records '{"records": [{"number": 1, "at": "2026-06-26T18:00:00Z", "type": "sale", "product": "lager", "quantity": 10}]}'
    api $MANAGER_TOKEN /discrepancies

    # The manager confirms that a case of 24 went over, which leaves 14 and 76.
    ID=$(api $MANAGER_TOKEN /suggestions | cut -d'"' -f6)
    api $MANAGER_TOKEN /suggestions/$ID/confirm '{"quantity": 24}'
    api $MANAGER_TOKEN /balances

## For a handheld

`POST /records` takes up to 1,000 records in any order, and is safe to repeat. Its reply says how many are `saved`, which were `refused` and why, and which of its numbers are still `conflicts`, having been used for different records and not voided. `GET /progress` lists the gaps that are left to send.

Each record has a `number`, counted from 1 on its device, a time `at`, and a `type`:

| Type | Other fields | Meaning |
|-|-|-|
| `delivery` | `product`, `quantity` | It came from a supplier to the device's place |
| `sale` | `product`, `quantity` | It was sold there |
| `count` | `product`, `quantity` | That much was there |
| `transfer` | `from`, `to`, `product`, `quantity`, and optionally `trip` | It went by trolley. Either end or a runner may report it. `trip` is a label for that one journey, such as a docket's number |
| `check_in` | | Nothing else has happened so far. Send one now and then, so that the device isn't waited for |
| `void` | `record` | The earlier record with that number was a mistake |

To correct a record, void it, and give the very next number to a record with the same `type` and exactly the same `at`. That takes the voided record's place in the device's order, whatever its other fields, and can be corrected in turn.

Ids, products and trips are 1 to 40 of `a-z`, `0-9`, `-` and `_`. Quantities are whole units, up to a billion. A device can store 200,000 records, of which 20,000 may be transfers.

## For the manager

| Route | What it does |
|-|-|
| `POST /places` | Adds or renames a place |
| `POST /devices` | Registers a handheld, and returns its token. Leave out `place` for a runner's |
| `POST /devices/:id/token` | Replaces its token, and puts it back in service |
| `POST /devices/:id/retire` | Ends its token, and stops waiting for it. Its records still count. If it left a gap or a conflict, what would be a `loss` is `unexplained` |
| `GET /devices` | Each one's gaps and conflicts, and how far its records are complete |
| `GET /balances` | Each product at each place. `current_to` and `minutes_behind` go by the place's own handhelds, and `settled_to` by all that are involved. Null means that there are none, or that one has no complete records yet |
| `GET /transfers` | Each reported trolley, with its reports. A ruled one has its `ruling`, and that ruling's `left` and `arrived` if it gave them |
| `GET /doubles` | Transfers that may be one trolley, two to an item, as `transfers` |
| `POST /rulings` | Says that some reports are one trolley |
| `GET /rulings` | Each ruling as it was made. `is_lapsed` means that it has no reports left |
| `DELETE /rulings/:id` | Withdraws one |
| `GET /discrepancies` | Where stock was `oversold`, `counted_short` or `counted_over`. The status is `waiting` (for the devices that it names), `likely_transfer`, `loss` or `unexplained` |
| `GET /suggestions` | Likely missing transfers, with the reason for each and what it explains |
| `POST /suggestions/:id/confirm` | Books the transfer, with the `quantity` given. It's 404 if it's no longer suggested |
| `POST /suggestions/:id/dismiss` | Rules that source out over the decision's window, and no later |
| `GET /decisions` | What was confirmed or dismissed. `moves` is the part that no late report has taken over |
| `DELETE /decisions/:id` | Withdraws one |

The lists, apart from devices, take `?place=` and `?product=`. Each is worked out afresh from all of the records, which takes about a second for 300,000. NOTES.md has the finer rules.

### Rulings

    api $MANAGER_TOKEN /rulings '{"id": "late-log", "reports": [{"device": "store-1", "number": 2}, {"device": "bar-1", "number": 2}]}'

A ruling says that 1 to 20 reports are one trolley, whatever their times, roles, trips and quantities. Two rulings are always two trolleys, so to part a wrong pair, rule on each report alone. Other reports still pair with a ruled trolley, and a correction takes its report's place if it keeps the places and product.

- A `quantity` moves at both ends, and ends any dispute.
- With `left` and `arrived`, it's booked, sold from and matched with confirmations as if its two ends had reported it then, ahead of any other record of that time.
- It's 400 if it names a report twice, gives only one time, has `left` after `arrived`, or is dated over 5 minutes ahead or before 4714 BC.
- It's 409 unless each report counts, all have the same places and product, and no other ruling has any of them. Sending it again changes nothing, and a different one with its id gets 409. To change one, withdraw it first.

Two transfers are a double if they have the same places, product and quantity, no handheld in common, no clash of trips, and reports within 60 minutes of each other, and aren't both ruled. The one with the earliest report takes the earliest that fits, and none is listed twice. That changes no stock or status.

### Confirmed trolleys and counts

Records can't always tell a trolley from a loss, so one rule decides. A source's counts are taken in order of time. If one inside a confirmation's window is short by at least the whole confirmed quantity, that stock left before the count, whatever later counts show. Where several trolleys could account for a count, the largest that fits goes first, then the one whose window ends first, and no part of the shortage is used twice. The same goes for a count at the destination that's over. The rule also holds once a report takes the confirmation's place, unless it's dated inside the window. If that report holds more than was confirmed, and the count is out by the excess as well, it accounts for that too, whatever later counts show. The rule never adds to the total by which a shelf's counts differ from the books, and NOTES.md has the one case where the order of trolleys, or an excess, gives way to that.

A partly reported confirmation is one trolley, so a count takes all of its parts or none, apart from any that's reported inside the window.

**A real loss of a trolley's size may be listed a count late.** Say that the store holds 200, loses 30 and counts 170, then sends the confirmed 24 and counts 146 the next night. It shows a loss of 6 on the first night, and 24 on the second. Until that second count, its balance is 24 too high. A real loss can likewise pass for a report's excess.

## Limits

- **One retired handheld with a gap or a conflict means that nothing is called a loss,** anywhere at the festival. Give it a new token, and send the missing numbers (as check-ins, if they're lost) or void the conflict.
- **A confirmation covers a sale in its window that only shows as overselling afterwards,** as when it's uploaded late, if the source had the stock by then and wasn't ruled out. One that was saved before windows began to leave out earlier overselling covers all of its window. If what it was for comes back, withdraw it and decide again.
- **One trolley can be behind two runs of overselling.** If you confirm the later run first, a report from before the earlier one doesn't settle both. It moves as well, or leaves the earlier run listed. Withdraw the confirmation.
- **Two seen trolleys that have become one transfer are reckoned together.** One keeps its own load of any spare part of the other, so correcting that load changes how much takes a confirmation's place. If a ruling joined them, that can be a third trolley's spare part. Withdraw the confirmation and make it again, to have it go by what's listed now.
- **A correction can't change a date or a type.** A count of 18:00 that's voided at 20:00 and entered again as 18:01 is taken at 20:00, and wipes out the sales in between. So is one that isn't numbered just after its void.
- **Pairing prefers two trolleys to three.** A pair that shares no trip gives up its reports to two lone ones that fit them. If there really were three trolleys, one doesn't move. Longer chains stay as they are, so three trolleys can still move as four. Giving the `trip` at both ends avoids each, and rulings put each right.
- **A docket only moves once if a place's handhelds agree on it.** They have to give the same `trip` and quantity, within 30 minutes of the first. Otherwise it moves twice, as it does if one handheld or two runners log it twice. Two real trolleys that agree like that move as one. Rulings put either right.
- **A confirmation is taken as one trolley.** If 24 really went as 20 before a count and 4 after it, that count is listed as 20 short, unless the 20 are reported inside the window.
- **A trolley that was over 30 minutes outside a window doesn't count as seen.** Say that the bar sells 24 at 20:20, the store reports 24 at 21:00, and the manager confirms 24. If the bar then reports 24 at 20:45, that pair takes the confirmation's place, so 24 move and not 48. Taking it as seen would move one trolley twice whenever the store had just logged it late.
- **A ruling that's withdrawn and then replaced isn't "never made".** Say that the manager parts a pair, confirms a third trolley, and then withdraws one of the two rulings to make it again with a quantity. Had the first never been made, the confirmation would have seen one trolley, and the parted report would take its place. So the confirmation goes by what the manager really saw, for as long as one of that ruling's reports is ruled. If the withdrawn ruling had joined two reports, ruling on either makes them one seen trolley again. One can then be left over, if either is corrected or paired with a late one.
- **Sales on a clock that went back are taken at the time of the record before.** If that's a count, no trolley is suggested for them, and their source shows a loss.
- **A count doesn't move a logged trolley.** If only the store logs 24, and the bar counts before they arrive, it's 24 short (unexplained). Its next count is 24 over, and a second trolley is suggested.
- **There's no quota for the whole festival.** The lists answer for 2 million records. At 3 million they may give 503, and at 4 million they give 507, for good. Some 15 to 20 full devices would do that.
- **Pairing slows down if two ends both send thousands of reports** of one product between the same places. If few of them match, 20,000 against 2,000 take 2 seconds, and against 20,000 the lists time out. Finding doubles takes 9 seconds if two of a place's handhelds each log 20,000 on different trips within an hour.
- **A confirmation on a route with a ruled trolley keeps a copy of that route's reports,** so that the ruling can be withdrawn. With 20,000 reports, each such confirmation adds about 0.1 seconds to the lists. So does one on such a route whose seen trolley has been parted.
- **A flooded route enforces all of its rulings.** It's paired again for each ruling that regroups reports, up to 40,000 reports in all. Two such rulings reach that among 20,000 reports, and 40 do among 1,000. Past that, ruling on a trolley as it's listed can draw in another's report, and move a confirmation. Rule on that other trolley too.

### What the reviews found, and is still so

REVIEWS.md has the inputs.

| What happens | What you can do |
|-|-|
| If only some reports give a trip, a runner's can make two trolleys move as three | Rule on the pairs. `/doubles` misses these, so look in `/transfers` |
| A mistyped trip, or a runner's clock that went back, moves a trolley twice | The same |
| A trolley that's counted before it's logged in is suggested again, and can make a false loss | Don't confirm it. Rule on it with its true times |
| With two sources and two needs, the places' ids can pick the wrong match, and leave a false loss | Dismiss the wrong suggestion |
| Stock that's suggested for the evening can hide that source for the afternoon | Confirm the evening's first |
| A bar's first count never shows a trolley, so its source has a loss, or a confirmed one arrives again | Have each bar count before it opens, or add that count from a new handheld |
| One confirmation for several trolleys makes a false loss once they're reported | Withdraw it |
| If you confirm what a typo left missing, that moves twice once the typo is corrected | Withdraw the confirmation |
| A restock within 30 minutes of a window takes its confirmation's place | Withdraw it, and confirm again |
| A confirmed trolley that's logged over 30 minutes late moves twice | Rule on the report with its true times |
| A supplier's delivery that two handhelds log counts twice | Have one void it |
| One spare can makes a trolley that's moving during a count a loss | Rule on it with its true times |
| One oversold can makes a large shortage `likely_transfer` | Decide on the suggestion, and the rest is a loss |
| A record that's dated ahead delays its handheld's later ones, and can make a false loss | Have the handheld void it |
| A new record under a voided number is saved, but never counts | Send it under a new number. Register a handheld anew if it's reset |
| Retiring a lost handheld makes its balances look current, and its unsent sales a loss | Take a count there, and don't trust a loss before it |
| One handheld's 200,000 discrepancies make `/discrepancies` give 507 while 170 others are waited for | Filter by another place, or have those check in and fill their gaps |
| Records that slow the lists can't be taken out. 100,000 runs of overselling among 80 sources take some 20 seconds | Retire a faulty handheld early. Afterwards, only deleting its rows in the database helps |

## What's proved, and what's only tested

The proofs about stock start from the devices, records, decisions and rulings as they're loaded, stop short of the JSON, and hold whenever the code returns an answer. They settle how much each trolley moves, but apart from 8 and 9, not when. One that's booked on the wrong side of a count can still give a wrong balance, or a false loss. The limits above have the cases that are known to go wrong.

1. **Order of uploads.** The same records, devices, decisions and rulings give the same balances, in whatever order the records come. Each of a device's numbers counts once, however often it's sent, unless it's voided.
   - Only tested: which version of a conflict counts, and that corrections give the books that there'd have been with no mistake.
2. **A trolley moves once.** Each report that counts is in exactly one transfer. Each transfer leaves its source once and reaches its destination once, and so does what a confirmation still moves.
   - Pairing, where there's no ruling: no transfer names two trips, or has two reports from one end, apart from a docket that several of a place's handhelds logged. Such repeats aside, no two transfers are left apart that have reports within 30 minutes, and no clash of roles or trips.
   - Confirmations: a confirmation lists the reports that the manager had seen near its window. A transfer near the window that has none of those takes the confirmation's place, as far as both quantities allow. A seen trolley never does while its reports are in one transfer.
   - If a seen trolley is split, no part takes that place until a seen report is corrected or paired with an unseen one, or a ruling on the route is enforced. Then, unless it's that trolley's own report that was corrected or paired, the part has to be one that wouldn't be apart without those changes.
   - Only tested, of pairing: that reports of one trip are paired when they're over 30 minutes apart, that each repeated docket is found, which partner is picked if several fit, and that a wrong pair gives up its reports to two lone ones.
   - Only tested, of confirmations: which trolleys are listed as seen, working out what would be apart without those changes, which part then takes the confirmation's place, that a change to one seen trolley leaves what the others take, and that a confirmed trolley settles its discrepancy and isn't suggested again.
   - An old confirmation that was saved without its reports' trolleys counts as having seen just one, as far as these proofs go.
3. **No loss behind a gap.** Nothing is called a loss while any device, even a retired one, has a gap or a conflict in its uploaded records. Nor is it while a device involved is in service and hasn't uploaded up to the shortage, or 30 minutes past it if it isn't the place's own. The place's devices and the runners' are involved. So are another place's, once a record that counts shows it handling the product, or a report or a confirmation shows the two trading.
   - Only tested: that a shortage isn't a loss when a suggested or moving trolley may explain it, and that it does become one when nothing holds it back.
4. **A saved record is kept.** This is only tested, with races, crashes, lost replies and each of the manager's writes.
5. **Nothing appears or vanishes.** Each delivery, sale and count that counts is booked once, on its own shelf, and nothing else but trolleys is. A balance is the last count plus what was booked since. A count below the books is listed as short by just that much. What a count finds above them, unless it's the opening stock, is covered by what's listed as oversold or over since the count before. Every discrepancy is given a status.
   - Only tested: that overselling is listed, with its time and quantity, and the lists' filters.
6. **How current a balance is.** If a balance has a `current_to`, each of the place's devices has uploaded a record dated then or later, with no gap or conflict up to it. A retired device with no gap or conflict is left out, though it may have had more to send, so long as one of the place's devices has reached that time. The same goes for `settled_to` and the devices involved. `minutes_behind` is short by under a minute at most, and the check on each uploaded record refuses one dated over 5 minutes ahead.
   - Only tested: that those times are as late as they can be, and `devices_with_gaps`.
7. **Who may do what.** Every route requires the manager's role, apart from `POST /records`, `GET /progress` and `GET /healthz`. The check on each uploaded record refuses a place's report of a trolley between two others.
   - Only tested: which token gets which role, that the role which routes require is set to the manager's, that uploads go through that check, and that a record is saved as its sender's.
8. **A count accounts for a trolley.** Take a count inside a confirmation's window, and before its very end. If it still differs from the books by enough to be the whole trolley, none of that stock is booked after it, whatever is counted later. An opening count has no books to differ from. That's proved for a shelf where no report that took a confirmation's place is dated before the window, and none outside it holds more than was confirmed.
   - Only tested: other shelves, which of several trolleys a count takes, that an excess goes with its trolley, and that a confirmation's parts only move together.
9. **The total never grows.** At the times when confirmed stock is booked, a shelf's counts differ from the books by no more in all than they would with that stock at its likeliest time. The first choice of times is checked for that on every call. It's proved that this check never understates the ledger's real differences, and that the choice which replaces it keeps the rule.
   - The proofs of 8 and 9 are about the step that books a shelf's confirmed stock, and rely on no two counts having the same device and number. That the step comes last, and that it gets each stock's likeliest time, is only tested.
10. **Ruled reports move once.** Each report that counts, and that one ruling on its route names, is in that ruling's transfer and in no other. No ruling has two transfers, no transfer has two rulings, and a transfer is only ruled by a ruling that was made on its route. It moves the ruling's quantity, if there is one, at both ends. A ruling's times decide whether it's near a confirmation's window.
    - Only tested: that no two rulings name one report or share an id, that a correction takes its report's place, which other reports join a ruled transfer, which report stands for a role, and that it's booked at the ruling's times.
11. **Withdrawing a ruling.** This is only tested, with drawn rulings and a confirmation that was made under them. It's proved that taking a ruling out of a decision leaves its places, product, window and quantity alone.
12. **No handheld stalls the lists.** This is only tested, as below.
13. **No wait for a retired handheld.** A discrepancy names just those devices in service that `/devices` shows as having a gap or a conflict, or that are involved and not complete far enough. It's `waiting` if it names any, and not otherwise.
    - Only tested: that retiring a device, or giving it a token, changes whether it's in service, and that one which has sent everything is shown as complete.
14. **Retiring moves no stock.** A retired device's records still count, and by 13, the others are waited for by the same rule. That retiring one changes no quantity, transfer or suggestion is only tested. It can make a balance more current (6), and a shortage a loss (3).
15. **Ruling on a trolley as it's listed.** It's only tested, on drawn routes, that this changes no transfer, confirmation or balance. The limits above have the two exceptions: a ruling that's replaced, and a flooded route.
16. **A confirmation leaves earlier overselling alone.** This is only tested, on drawn days.

Suggestions, doubles, the quotas, and the SQL and HTTP are only tested too. Drawn tests compare pairing, doubles, balances' times and the rule for counts with plain models, and days of confirmed trolleys and losses with the real stock. Others check what's suggested around a dismissal, and what a place can pass on. Another limits the work that one handheld's records can cause. test/weekend.py compares the built server with a simulated festival, test/floods.py, test/repeats.py and test/rulings.py give it one handheld's costliest records that are known, and slow/limits.py times it with a device's quotas full. Inputs' ranges, arithmetic overflow, and that a decision's two places differ are checked at run time.
