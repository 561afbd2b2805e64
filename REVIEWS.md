# Reviews

## 2027-01-08, at e64b7de

Everything here was seen on the running server. Stock is lager, times are on one day, and each place has one handheld. Unless a case says otherwise, the store takes a delivery of 200 at 10:00, the bar counts 0 at 12:00, and reports are of trolleys from the store to the bar. Where a status is given, every handheld has checked in at 23:00.

I found nothing wrong with strangers and handhelds on the manager's routes, repeats, eight callers at once, a kill during uploads, odd names and dates, or retirement. About 1,000 drawn days of reports, voids, corrections, rulings and confirmations gave no panic. With 171 handhelds and 320,000 records, the lists took about a second, and under 7 when one more handheld filled its quota.

### Bugs, worst first

**1. A confirmed trolley is suggested again, and moves twice.**
- Input: the store's 200 come at 19:00, and a tent takes a delivery of 24 at 10:00. The bar sells 24 at 14:00, takes a delivery of 5 at 15:00, and sells 29 at 20:00. The suggestions are 24 from the tent for 14:00, and 24 from the store for 20:00. Confirm the store's.
- Right: the overselling at 20:00 goes, and the one at 14:00 stays with the tent's suggestion. The store had nothing at 14:00, and rule 2 says that a trolley is never confirmed again. Confirming the tent's first does leave the store 176, with no discrepancy.
- Seen: the overselling at 14:00 and the tent's suggestion go. The one at 20:00 stays, and the store's suggestion is back under a new id, with the same window and quantity. Confirming that leaves the store 152. If the tent counts 0 at 22:00, it has a `loss` of 24. The suggestion also comes back if the earlier overselling had no source, or its source was dismissed.

**2. Correcting one trolley's report has another trolley take a confirmation's place.**
- Input: the store reports 24 at 20:00, a runner 24 at 20:25, and the bar 24 at 20:50. The store reports 6 on trip `t` at 20:55, and the bar 5 on `t` at 20:56. The bar sells 54 at 21:10, and the manager confirms 24. The runner voids its report. The bar then corrects its 5 to 6.
- Right: the confirmation moves 24, the store has 122, and the bar 24. Those are the figures if the bar says 6 from the start, and README.md says that a correction gives the books that there'd have been with no mistake.
- Seen: it moves 0, and they have 146 and 0, with no discrepancy. The same happens if the bar said 6 and enters it again unchanged, or if a second runner just reports the 6 late.

**3. So does ruling on a trolley just as it's listed.**
- Input: the bar sells 24 at 19:05. One runner reports 24 at 19:20, the bar 6 at 19:40, a second runner 24 at 20:00, and the store 6 at 20:25. They're listed as two transfers, in that order. The manager then confirms 24, and rules that the last two reports are one trolley.
- Right: the confirmation still moves 24, the store has 146, and the bar 30, by rule 15 and the ticket. NOTES.md excepts a late report, a correction, a third trolley or another ruling. Here all four reports came before the confirmation, as two transfers.
- Seen: the bar's report joins the ruled transfer, and the first runner's takes the confirmation's place. It moves 0, and they have 170 and 6, with no discrepancy.

**4. A dismissal holds long past its window, so a later trolley is called a loss.**
- Input: the bar sells 1 at 13:00, and the manager dismisses the store. The store counts 200 at 18:00, the bar sells 48 at 20:00, and the store counts 152 at 22:00.
- Right: 48 are suggested from the store between 18:00 and 20:00, as they are if the dismissal is withdrawn. NOTES.md says that a dismissal holds over the time that's listed as its window, and `/decisions` still lists 12:00 to 13:00.
- Seen: nothing is suggested. The store has a `loss` of 48, and the bar's 49 are `unexplained`.

**5. A trolley is suggested as its own source.**
- Input: a tent with no logged stock sends 24 to the bar. The bar reports it at 20:00, and the tent at 20:05.
- Right: the tent's 24 are suggested from the store. A source has to have had the stock, and the bar has had nothing but that very trolley.
- Seen: the one suggestion is 24 from the bar to the tent, as `had_stock`. Confirming it leaves the bar 0 and the store 200, with no discrepancy.

### For the owner to decide

These follow README.md or NOTES.md, but could hurt a user.

- **A true confirmation of several trolleys makes a false loss once they're reported.** The bar sells 24 at each of 14:00, 16:00 and 20:00, and the manager confirms the suggested 72. The store then uploads reports of 24 at 13:50, 15:50 and 19:50, and counts of 152 at 17:00 and 128 at 22:00. It's 24 over at 17:00, and has a `loss` of 24 at 22:00. Withdrawing the confirmation clears both.
- **A loss can be called behind the gap that hides its trolley.** The store counts 176 at 22:00. The bar has sent only a check-in, as number 2, and its missing number 1 may be the receipt. The 24 are a `loss`, since nothing yet shows that the bar is involved. Is that what SPEC.md means?
- **A bar's first count never shows a trolley.** If that's 24 at 18:00, and the store counts 176 at 22:00, the store has a `loss` and nothing is suggested. If the 24 were confirmed for a sale of 10 at 20:00 before a second handheld uploads that count, the bar has 38, and a later count of 14 is a `loss` of 24.
- **A runner who logs just after a count makes a false loss.** The bar counts 24 at 20:05 and at 22:00, and only a runner reports the 24, at 20:10. The bar has a `loss` of 24, and a second trolley is suggested. README.md's like case is only `unexplained`.
- **A trolley that both ends report can be suggested again.** They report it on one trip at 19:00 and 21:00, and the bar counts it at 20:00. Confirming the suggestion takes 48 from the store in all.
- **Retiring a lost handheld makes its balance look current.** A second handheld at the bar was last heard from at 13:00. Once it's retired, `current_to` goes from 13:00 to 23:00, and a shortage that may be its unsent sales is a `loss`. Yet one retired runner with a gap stops every loss, and holds `settled_to` back.
- **A new record under a voided number vanishes.** A handheld voids its number 2, and later uses 2 for a sale of 30, as it might after a reset. It's told that the sale is saved. The sale never counts, and no conflict is shown anywhere.
- **A withdrawn ruling comes back to life.** The store reports 24 at 20:00 and at 20:10, and they're ruled to be one. The bar sells 72 at 20:20, and the manager confirms 24 and withdraws the ruling. The bar reports 24 at 20:25. Ruling on the 20:10 report as it's listed then takes the store from 128 to 152.
- **A clock that goes back moves a trolley twice, and `/doubles` misses it.** A runner checks in at 22:00, and then reports at 20:00 a trolley that both ends reported then too. 48 move.
- **Records that slow the lists can't be taken out.** With 20,000 unmatched reports from each end, `/devices` took 26 seconds, even once one end was retired. With 4 million records, `/balances` gave 503.
- README.md's limits on a correction's date, a docket that two handhelds dispute, a trolley outside a window and sales on a clock that went back are all as it says.

## 2027-01-08, second review, at 7f63a32

This one looked at suggestions among three or more places, pairing with some trips left out, and one handheld's records at a large festival. All of it was seen on the running server. The setting is as above, and a tent also counts 0 at 12:00 unless it takes a delivery. The code hasn't changed, so the five bugs above are still open.

I found nothing wrong with README.md's example, misspelled fields, rulings dated to the nanosecond or before year 1, or uploads while the database's connections were being cut. I drew 6,300 honest days at three places, with one or two unlogged trolleys to confirm and then report late. Those with one gave no false loss. With two, 129 left a loss or something unexplained. The six smallest that I read were bug 2, or stock that was passed on where no count could show it. Of 72,000 drawn sets of two or three trolleys that both ends reported, the totals were only wrong where some of the ends' reports had a trip and others didn't.

### Bugs, worst first

**1. A runner's true report makes two trolleys move as three.**
- Input: the store reports 24 at 20:00 with no trip, and 24 at 20:05 on trip `a`. The bar reports 24 at 20:10 with no trip, and 24 at 20:20 on `b`. A runner reports 24 at 20:15 on `b`. At 22:00 the store counts 152, and the bar 48.
- Right: two transfers and no discrepancy, as there are until the runner uploads. Both ends reported both trolleys, so by SPEC.md each moves once. README.md's limit is for longer chains.
- Seen: three transfers move 72, and `/doubles` is empty. The bar is 24 short, the store is 24 over, and a trolley back to the store is suggested. A ruling puts it right.

**2. Confirming a trolley's true load makes a false loss if some of it was passed on.**
- Input: 48 go from the store to the tent, and 24 of them on to the bar, all unlogged. The bar sells 24 at 20:00. At 22:00 the tent counts 24, and the store 152. From the store, 24 are suggested to each. The manager confirms the tent's, with the 48 that it held.
- Right: 24 are suggested from the tent to the bar. The confirmation's window is 12:00 to 22:00, so the tent could have had them. That is suggested once a runner reports the 48 at 16:00.
- Seen: the tent has a `loss` of 24, and the bar's 24 are `unexplained`. Nothing is suggested, so the manager can't book the second trolley.

**3. Whether a shortage is a loss depends on a place's name.**
- Input: the tent takes a delivery of 24 at 10:00, and counts 0 at 15:00. The bar sells 24 at 14:00. A kiosk counts 0 at 16:00, and sells 24 at 20:00. The store counts 176 at 22:00.
- Right: 24 are suggested from the tent to the bar, and 24 from the store to the kiosk, which explains everything. That's the answer if the tent's id is `annex`.
- Seen: with the id `tent`, the one suggestion is from the store to the bar. The tent has a `loss` of 24, and the kiosk's 24 are `unexplained`. Dismissing that suggestion brings out the right two.

**4. A true receipt turns a likely transfer into a loss.**
- Input: the store reports 48 to the tent at 20:00, and the tent reports them at 20:25. The bar sells 24 at 20:15. At 22:00 the tent counts 24, and the store 152.
- Right: 24 are suggested from the tent to the bar, as they are without the tent's report. NOTES.md lets the tent sell from that trolley from 20:00.
- Seen: nothing is suggested. The tent has a `loss` of 24, and the bar's 24 are `unexplained`.

**5. One handheld within its quota can take `/discrepancies` down.**
- Input: 40 places each take a delivery of 100 and have four handhelds, and there are 10 runners. None has uploaded anything else. One more place's handheld then uploads 200,000 counts, a second apart, of 0 and 1 in turn.
- Right: an answer, by rule 12. README.md says that the lists answer for 2 million records.
- Seen: 507, even once that handheld is retired. A filter for another place answers, and so does the whole list once the other 170 have checked in.
- A second input only slows it. Each of 80 places is 1 short at each of 72 hourly counts. On the third day, a bar that has never counted sells 2 and takes a delivery of 1, 100,000 times. `/suggestions` and `/discrepancies` go from 0.1 seconds to over 20.

**6. A dismissed source comes back inside the dismissal's window.**
- Input: the bar counts 24 at 22:00, and the manager dismisses the store. A second handheld at the bar then uploads a count of 24 at 18:00.
- Right: nothing is suggested. They're the same 24, and NOTES.md says that a dismissal holds over its listed window, which is 12:00 to 22:00.
- Seen: 24 are suggested from the store between 12:00 and 18:00, and the surplus is `likely_transfer`.

**7. Stock that's suggested for the evening hides a source for the afternoon.**
- Input: the store's deliveries are 24 at 13:30 and 100 at 15:00, and it counts 52 at 22:00. The bar sells 1 at 13:00 and 48 at 20:00. The tent sells 24 at 14:00.
- Right: the store is 72 short, so 24 are suggested to the tent and 48 to the bar. They are if the sale of 1 is left out.
- Seen: only the bar's 48 are suggested. The tent's 24 are `unexplained` until those are confirmed.

### For the owner to decide

These follow README.md or NOTES.md, but could hurt a user.

- **A prompt restock cancels a confirmation.** The bar sells 10 at 20:00, and the manager confirms 24 and sends 24 more, which the ends log at 20:20 and 20:30. Only 24 move. If the store then counts 152, it has a `loss` of 24.
- **A confirmed trolley that's logged 31 minutes late moves twice.** The bar sells 24 at 20:00, they're confirmed, and a runner logs them at 20:31. `/doubles` is empty, and the bar's count of 0 is a `loss` of 24.
- **Correcting a typo after a confirmation moves the difference twice.** The store logs 2 for 24 at 19:00, the bar sells 24 at 20:00, and the manager confirms the suggested 22. The store corrects its report. 46 move, and the bar's count of 0 is a `loss` of 22.
- **A mistyped trip moves a trolley twice.** The store logs 24 on `17` at 20:00, and the bar on `71` at 20:05. `/doubles` is empty, and the bar's count of 24 is a `loss` of 24.
- **A supplier's delivery that two handhelds log counts twice.** The store's second handheld logs the 200 at 10:01, and a count of 200 is a `loss` of 200.
- **One spare can turns a moving trolley into a loss.** The bar holds 50, only the store logs 24 at 20:00, and the bar counts 51 at 20:05. That's a `loss` of 23.
- **One can hides a large loss.** The bar oversells 1, and the store counts 100 short. All 100 are `likely_transfer`.
- **A clock that was ahead for one record makes a false loss.** The bar holds 50. Its second handheld has a check-in misdated 23:00, then a sale of 30 at 14:00, and uploads after 23:00. The sale is taken at 23:00, so a count of 20 at 22:00 is a `loss` of 30. Nothing shows that its time was changed.
