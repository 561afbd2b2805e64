# Notes

## What must always hold
"The limits" are those in README.md.

1. The same records, decisions and rulings give the same balances, in whatever order they're uploaded, and however often.
2. A trolley that both ends report moves its quantity once. One that the manager confirmed moves once at each end, and its own report brings back nothing that the confirmation explained, so it's never confirmed again. The exceptions are in the limits, where the records can't show which reports and confirmations are of one trolley.
3. No shortage is called a loss while any handheld has a gap or a conflict, even a retired one.
4. A record that a handheld was told is saved is never lost. By the limits, one under a voided number is kept but doesn't count.
5. No stock appears or vanishes in a balance without a record or a listed discrepancy to show for it.
6. A balance is never shown as more current than its handhelds' records are. The exception is the limit on retiring a lost handheld.
7. Only the manager sees the stock, confirms a transfer or rules on one, and a handheld only reports as itself.
8. Confirmed stock that a count inside its window accounts for isn't booked again after that count, whatever is counted later. Moving it across a count never adds to the total by which a place's counts of that product differ from the books, compared with leaving it at the time that its window and reports give.
9. A confirmation never settles an earlier overselling that its source wasn't suggested for. The exception is the limit on a sale that's uploaded after the confirmation.
10. Every report that counts is in exactly one transfer. Those that the manager ruled to be one trolley move once, by the ruling's quantity if it has one, whatever is uploaded later.
11. Withdrawing a ruling or a decision leaves the books as if it had never been made, and ruling on a trolley just as it's listed never has another take a confirmation's place. The exceptions are the limits on a ruling that's replaced, where rule 2 comes first, and on rulings among thousands of reports, where rule 12 does.
12. One handheld can't stall the manager's lists. The exceptions are in the limit on lists that are slow or fail, such as a handheld with 200,000 discrepancies or 100,000 runs of overselling.
13. Retiring a handheld ends the wait for it and for no other, and moves no stock. Each discrepancy that's waiting names a handheld in service.

## Other rules
Records
- A device's numbers outrank its clock, except for a correction. A record that's dated before the one it follows is taken to be at the same time. Ties between devices go by device id.
- A correction takes the voided record's place in its device's order, whatever its other fields, and can be corrected in turn. It may match any of the records that had the voided number, by the date that was sent. If a record is voided and corrected twice over, both corrections count, in its place and in order of number.
- A record that's dated over 5 minutes ahead of the server, or before 4714 BC, is refused, so its number is a gap until it's sent again, corrected or as a check-in. A batch that's malformed, or would pass a quota, is refused whole.
- A runner can't deliver, sell or count. A place's handheld can only report transfers to or from that place, and can't be moved to another.
- If a number is used for different records, all are kept, and the earliest dated counts. It's treated as a gap until the device voids that number.
- A void can't be undone, and works even if another record with its number is the one that counts.
- Products aren't registered, so a misspelled one is a new product.

Transfers
- Reports of one product from and to the same places are on one *route*. They're paired first by trip, at any distance in time, then by equal quantity within 30 minutes, and then by that time alone. Unless it's ruled or a docket is repeated, a transfer has at most one sender's, one runner's and one receiver's report.
- After that, a transfer of just two reports that share no trip gives them up to two lone ones, if that makes two pairs. Each must be within 30 minutes, with no clash of roles or trips. If the old pair's quantities were equal, one new pair's must be. The earliest transfer goes first, and takes the choice with the earliest lone report. A lone report that fits a new pair then joins it.
- Where a place's handhelds repeat a docket, the earliest report stands for them in pairing and booking, and the others are listed last. Any of them can be the one that's near a confirmation's window.
- If reports disagree, the transfer is marked as disputed, and moves the receiver's quantity, or else the runner's.
- Each end books a transfer at the time of its own report, except as below for confirmed ones. Without one, the source goes by the first report and the destination by the last. A bar may sell from it from the first.

Rulings
- A ruling gets 400 if it names a report twice, gives only one time, has `left` after `arrived`, or has a date that a record couldn't. It gets 409 unless each report counts, all are on one route, and no other ruling has any of them.
- Sending a ruling again changes nothing, even with its reports in another order. A different one with its id gets 409.
- A ruling with no times changes no pairing while its reports would be one transfer anyway, with any quantity that it gives and no other ruling. Otherwise it's *enforced*. Of several, the earliest made is enforced first, and the rest are looked at again.
- Other reports pair with an enforced ruling's transfer by the rules above. It has the time, quantity and trip of each report that the ruling names, and the ruling's own times and quantity, so a trip only clashes if none of those reports gives it. A report repeats one of their dockets if it's within 30 minutes of any of those times, and its handheld has no report in the transfer.
- A ruled transfer only gives up a report that the ruling doesn't name. It counts as lone if its reports all have one role.
- Of several reports in one role, the earliest stands for them in quantity and time, and the others are listed last. The transfer is disputed if any of them disagree, unless the ruling has a quantity.
- A ruling's times replace all of its reports' times, even a runner's, except in pairing and in doubles. They go ahead of any record of the same time.
- A correction with the same places and product takes its report's place in a ruling, and so does a second correction of that report, or a later one that puts the places and product back. No new ruling can name it. If another ruling already did, it stays with that one. Otherwise a report that stops counting drops out, though no other ruling can name its number.
- Two transfers are a double if they have the same route and quantity, no handheld in common, and reports within 60 minutes of each other, unless both are ruled, or both have trips and share none. The one with the earliest report takes the earliest that fits, and none is listed twice. That changes no stock or status.

Balances and discrepancies
- A balance can be negative. A count replaces it, and a count with nothing before it is the opening stock.
- Sending more than was held counts as overselling. A run of it is one discrepancy, until stock arrives or is counted.
- Only a count below the books can be a loss. It's unexplained instead if a trolley no larger than the shortage may have been moving during that count or the one before. Overselling that nothing accounts for is unexplained too.
- The devices involved in a balance or a discrepancy are the place's own, every runner's, and those of each place that handles the product or has traded with the place. A confirmed trolley is a trade, even if nobody reported it.
- A discrepancy waits for any device in service that has a gap or a conflict. It also waits for each involved one in service to be complete up to its time, or 30 minutes past that if the device isn't the place's own.
- A status isn't final. A later record, device or decision can change it.

Suggestions
- A source has to have had the stock at the time, and not have been counted since with nothing missing. One that was counted short is preferred, then one that has supplied the place before.
- A source has any stock that it may sell from, even if its trolley isn't booked in yet. None is suggested to go back to a place before it's booked out of there, even by way of other places. A place is taken to pass on its other stock first.
- A source that can't have supplied a run's first sales can still supply the later ones, or what the next count finds left. Only about its last 100 shortages before each are tried.
- A suggestion's window opens just after the destination's last earlier oversale. If the source was counted short before that, the window ends at that count, and the confirmed stock reaches the destination after that oversale, even if it's reported inside the window.
- Sales of one moment can't be told apart. So a suggestion also explains a run of overselling that ended at the moment when its own began.
- A suggestion gets a new id whenever a report arrives on its route, so the manager has to look again before deciding.

Decisions
- Repeating a decision changes nothing. Of two that are made at once about one product at the same place, one gets 409 and can be tried again. So does a decision that's made just as a ruling there is made or withdrawn.
- A dismissal's window runs from just past `after` up to `until`, which is the time of the destination's discrepancy as it was then. The source isn't suggested on that route for a sale or a count in it, or for a trolley that must have left in it. It can be for any other, even later in the same run of overselling.
- Confirmed stock isn't sold from before its source had it, or for earlier sales that the manager dismissed it for or confirmed another source for. Those go by what was known at the confirmation, and a report inside the window overrules them.
- A report that arrives after a confirmation takes its place, up to the report's quantity, if it's on the same route and within 30 minutes of the window. If it names another source, the manager has to withdraw the confirmation.

Trolleys that were listed before a confirmation
- A trolley is *seen* if it was listed within 30 minutes of the window when the manager confirmed, by its reports' times or a ruling's. A correction of a seen report is still that report, whatever its quantity.
- A late report, a correction or a new ruling can part a seen trolley's reports. The trolley then keeps one transfer, and any that's left over near the window takes the confirmation's place. A ruling that's made again with the same reports isn't new.
- It keeps one that's far from the window, if that frees a late report near it. But it doesn't keep one that a ruling's times put far from the window, so long as it has another.
- Seen trolleys only have a say in each other's transfers where their reports are mixed in them. If two share a transfer, one keeps its own quantity of another of those. If that transfer has an enforced ruling, it can be of any that's left over.
- A part that a void or a withdrawal split off isn't left over, unless its own trolley is paired with a late report. Among seen trolleys that are mixed together and have lost a report, a correction is only taken to have parted its own. If that's the one that lost a report, its trips have to clash.

When confirmed stock is booked
- A report that takes a confirmation's place keeps its own time at an end if that's after the window's `after` and before its `by`. Otherwise the confirmed stock reaches the destination within the window, and leaves the source on the same side of each count as `by`.
- The bar may sell from a report inside the window for 30 minutes before it's logged. An earlier sale is listed as overselling, though the confirmation alone had covered it.
- What a report holds beyond the confirmed quantity is its *excess*. That's on the report's side of each count, or just past `after` if the report is earlier. With no count in between, it arrives with the rest.
- Counts can overrule those times, unless the report is inside the window. Counts are taken in order of time. One inside the window *accounts for* the trolley if it's short at the source, or over at the destination, by at least the whole confirmed quantity. For that, a window ends at `by`, and a count at that very time is inside it.
- No part of a shortage is used twice. Stock whose own window has ended takes its part first, then the largest trolley that fits, and then the one whose window ends first.
- A count that accounts for a trolley takes its report's excess too, if it's still out by that much once every trolley that fits has had its part, and any excess that's overdue. The largest excess goes first. One whose report took several confirmations' places can go with any of them.
- Other confirmed stock, and any other excess, goes to the other side of a count if that takes its whole quantity off the discrepancy of each count that it affects. That can be anywhere in the window. At the source, and for the excess, it can be as far out as the report.
- Counts only move a confirmation's parts together, to a time that's open to them all. Otherwise each stays where its window and reports put it. A part that's reported inside the window keeps its time, and the rest go without it.
- Rule 8's total outranks the order of trolleys, and the rules for excesses and parts. They can clash when a report dated outside its window has put other stock ahead of the count. If they'd then add to the total, that stock keeps its part of each of that place's counts, and the rest has to fit what's left. Only then can a later count change what an earlier one accounts for.
