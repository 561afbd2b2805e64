# Reviews

## 2027-01-08, at e64b7de

Everything here was seen on the running server. Stock is lager, times are on one day, and each place has one handheld. Unless a case says otherwise, the store takes a delivery of 200 at 10:00, the bar counts 0 at 12:00, and reports are of trolleys from the store to the bar. Where a status is given, every handheld has checked in at 23:00.

I found nothing wrong with strangers and handhelds on the manager's routes, repeats, eight callers at once, a kill during uploads, odd names and dates, or retirement. About 1,000 drawn days of reports, voids, corrections, rulings and confirmations gave no panic. With 171 handhelds and 320,000 records, the lists took about a second, and under 7 when one more handheld filled its quota.

### Bugs, worst first

**1. A confirmed trolley is suggested again, and moves twice.**
- Input: the store's 200 come at 19:00, and a tent takes a delivery of 24 at 10:00. The bar sells 24 at 14:00, takes a delivery of 5 at 15:00, and sells 29 at 20:00. The suggestions are 24 from the tent for 14:00, and 24 from the store for 20:00. Confirm the store's.
- Right: the overselling at 20:00 goes, and the one at 14:00 stays with the tent's suggestion. The store had nothing at 14:00, and rule 2 says that a trolley is never confirmed again. Confirming the tent's first does leave the store 176, with no discrepancy.
- Seen: the overselling at 14:00 and the tent's suggestion go. The one at 20:00 stays, and the store's suggestion is back under a new id, with the same window and quantity. Confirming that leaves the store 152. If the tent counts 0 at 22:00, it has a `loss` of 24. The suggestion also comes back if the earlier overselling had no source, or its source was dismissed.

**2. Correcting one trolley's report has another trolley take a confirmation's place.**
- Input: the store reports 24 at 20:00, a runner 24 at 20:25, and the bar 24 at 20:50. The store reports 6 on trip `t` at 20:55, and the bar 5 on `t` at 20:56. The bar sells 54 at 21:10, and the manager confirms 24. The runner voids its report. The bar then corrects its 5 to 6.
- Right: the confirmation moves 24, the store has 122, and the bar 24. Those are the figures if the bar says 6 from the start, and README.md says that a correction gives the books that there'd have been with no mistake.
- Seen: it moves 0, and they have 146 and 0, with no discrepancy. The same happens if the bar said 6 and enters it again unchanged, or if a second runner just reports the 6 late.

**3. So does ruling on a trolley just as it's listed.**
- Input: the bar sells 24 at 19:05. One runner reports 24 at 19:20, the bar 6 at 19:40, a second runner 24 at 20:00, and the store 6 at 20:25. They're listed as two transfers, in that order. The manager then confirms 24, and rules that the last two reports are one trolley.
- Right: the confirmation still moves 24, the store has 146, and the bar 30, by rule 15 and the ticket. NOTES.md excepts a late report, a correction, a third trolley or another ruling. Here all four reports came before the confirmation, as two transfers.
- Seen: the bar's report joins the ruled transfer, and the first runner's takes the confirmation's place. It moves 0, and they have 170 and 6, with no discrepancy.

**4. A dismissal holds long past its window, so a later trolley is called a loss.**
- Input: the bar sells 1 at 13:00, and the manager dismisses the store. The store counts 200 at 18:00, the bar sells 48 at 20:00, and the store counts 152 at 22:00.
- Right: 48 are suggested from the store between 18:00 and 20:00, as they are if the dismissal is withdrawn. NOTES.md says that a dismissal holds over the time that's listed as its window, and `/decisions` still lists 12:00 to 13:00.
- Seen: nothing is suggested. The store has a `loss` of 48, and the bar's 49 are `unexplained`.

**5. A trolley is suggested as its own source.**
- Input: a tent with no logged stock sends 24 to the bar. The bar reports it at 20:00, and the tent at 20:05.
- Right: the tent's 24 are suggested from the store. A source has to have had the stock, and the bar has had nothing but that very trolley.
- Seen: the one suggestion is 24 from the bar to the tent, as `had_stock`. Confirming it leaves the bar 0 and the store 200, with no discrepancy.

### For the owner to decide

These follow README.md or NOTES.md, but could hurt a user.

- **A true confirmation of several trolleys makes a false loss once they're reported.** The bar sells 24 at each of 14:00, 16:00 and 20:00, and the manager confirms the suggested 72. The store then uploads reports of 24 at 13:50, 15:50 and 19:50, and counts of 152 at 17:00 and 128 at 22:00. It's 24 over at 17:00, and has a `loss` of 24 at 22:00. Withdrawing the confirmation clears both.
- **A loss can be called behind the gap that hides its trolley.** The store counts 176 at 22:00. The bar has sent only a check-in, as number 2, and its missing number 1 may be the receipt. The 24 are a `loss`, since nothing yet shows that the bar is involved. Is that what SPEC.md means?
- **A bar's first count never shows a trolley.** If that's 24 at 18:00, and the store counts 176 at 22:00, the store has a `loss` and nothing is suggested. If the 24 were confirmed for a sale of 10 at 20:00 before a second handheld uploads that count, the bar has 38, and a later count of 14 is a `loss` of 24.
- **A runner who logs just after a count makes a false loss.** The bar counts 24 at 20:05 and at 22:00, and only a runner reports the 24, at 20:10. The bar has a `loss` of 24, and a second trolley is suggested. README.md's like case is only `unexplained`.
- **A trolley that both ends report can be suggested again.** They report it on one trip at 19:00 and 21:00, and the bar counts it at 20:00. Confirming the suggestion takes 48 from the store in all.
- **Retiring a lost handheld makes its balance look current.** A second handheld at the bar was last heard from at 13:00. Once it's retired, `current_to` goes from 13:00 to 23:00, and a shortage that may be its unsent sales is a `loss`. Yet one retired runner with a gap stops every loss, and holds `settled_to` back.
- **A new record under a voided number vanishes.** A handheld voids its number 2, and later uses 2 for a sale of 30, as it might after a reset. It's told that the sale is saved. The sale never counts, and no conflict is shown anywhere.
- **A withdrawn ruling comes back to life.** The store reports 24 at 20:00 and at 20:10, and they're ruled to be one. The bar sells 72 at 20:20, and the manager confirms 24 and withdraws the ruling. The bar reports 24 at 20:25. Ruling on the 20:10 report as it's listed then takes the store from 128 to 152.
- **A clock that goes back moves a trolley twice, and `/doubles` misses it.** A runner checks in at 22:00, and then reports at 20:00 a trolley that both ends reported then too. 48 move.
- **Records that slow the lists can't be taken out.** With 20,000 unmatched reports from each end, `/devices` took 26 seconds, even once one end was retired. With 4 million records, `/balances` gave 503.
- README.md's limits on a correction's date, a docket that two handhelds dispute, a trolley outside a window and sales on a clock that went back are all as it says.
