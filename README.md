# Late at My Station

This is a delay claims desk for a Kenyan intercity railway. A passenger whose train was late claims back a part of the fare. The app works out the amount from one log of train times, at the stop where they got off. It grants amounts and lists each day's payments, but it doesn't move money.

- A **passenger** claims with their ticket number, train, stop and fare. Anyone can join as one.
- A **controller** keeps the timetables and the refund rates, logs each arrival, and loads the ticket sales.
- A **clerk** settles or rejects other people's claims, and tops one up if a corrected time earns it more.
- An **admin** invites the staff from People, in the account menu, and can do both of their jobs. Any admin can demote or disable another.

## Starting it

You need Stet, and Node 22.15 or later. Run this in the project's folder:

    ADMIN_EMAIL=you@example.com ADMIN_PASSWORD=a-long-password stet run --watch

Open http://127.0.0.1:8081, and sign in with that address and password.

## A first claim

This example's journey is in the past, so use its dates as they are, whatever day it is. You do the controller's and the clerk's work as the admin.

1. **Add a train.** Under Timetables, press "Add a train". Give it the number N2 and the name Night Express. It starts from Mombasa, leaves at 22:00 and stops at Voi at 23:40. Change its first day to 1 January 2024, and save it.
2. **Add the rates.** Under Rates, press "Set new rates". Change their first day to 1 January 2024 too, and save the bands that are offered. Thirty minutes earn 25%, an hour earns 50% and two hours earn 100%.
3. **Claim.** Nobody can settle their own claim, so open the same address in a private window. Create an account named Amina Hassan, with any other email address. The code that it asks for is printed where you ran `stet run`. Press "Claim for a delay", and send a claim for ticket KR1001, on the N2 of 10 January 2024, to Voi, at a fare of 700. It reads "Waiting for the time".
4. **Log an arrival past midnight.** As the admin, open Train log, and follow the link to the arrival that the claim is waiting for. Type 00:20 (12:20 AM) for Voi, and press "Log". The app puts that on the next day, so the train was 40 minutes late.
5. **Settle.** Under Claims, open KR1001. Press "Settle for KSh 175", which is 25% of the fare, and confirm it.
6. **Correct the time.** Press "See the log", and then "Correct". Change the actual time to 00:45, give a reason, and save it. The train is now 1 h 5 min late, so the claim is worth KSh 350.
7. **Top up.** Under "Owed more", open KR1001. Press "Top up by KSh 175", and then "Grant". Amina has now been granted KSh 350, and Payments lists both amounts.

## Checking claims against ticket sales

A controller loads a CSV file under Sales. If you save these lines as sales.csv and load it, staff see that Amina's claim matches its sale.

    ticket,train,day,to,fare,name
    KR1001,N2,2024-01-10,Voi,700,Amina Zawadi Hassan
    kr-1002,n2,2024-01-10,voi,700,"MWANGI, BARAKA"

The day is when the train leaves, and that day's train has to stop at "to". A row replaces its ticket's earlier sale. Put all of a train's sales for a day in one file, since a claim is checked against those that have been loaded so far.

Staff see the first of these checks that fits a claim. Passengers see none of them, though they do read a clerk's reason for a rejection.

| Check | When it applies | What a clerk can do |
|-|-|-|
| Contradicted | The ticket was sold for another train or day, or for less than the claimed fare. Or it has no sale, though that train has sales for that day. | They can only reject it. Any settlement or top-up is on hold. |
| Unchecked | The ticket has no sale. | They decide it alone. |
| Matches | The fare is the same, the stop is the sale's or an earlier one, and the claimant's name is two or more different words of the sale's. | They decide it alone, or settle it together with the rest of its train. |
| Check by hand | None of those fits, as when a parent claims for a child. | They decide it alone. |

## Limits

- An account can have at most 200 undecided claims.
- A ticket number has 4 to 20 letters and digits. Case, spaces, hyphens and slashes don't count.
- The log refuses an arrival that's in the future, over 2 hours early or over 72 hours late. It also refuses one from before the train left, unless its scheduled time differs from the timetable's. It asks first about one that's over 30 minutes early, or 6 hours late or more.
- A sales file can have up to 5,000 sales and 10 MB, with each row on one line. One bad row or repeated ticket refuses the whole file, and the first 20 are named. Save it as "CSV UTF-8" if names have letters such as ũ.

[NOTES.md](NOTES.md) has the rest of the rules.

## Known limits

- **On a slow line, typing in a Day field can open the wrong year.** Pick the day from the calendar or use the arrows, and check the date under the heading.
- **A name can turn round the text after it,** if it has a right-to-left control character. Read the fare and the amount under "How it's worked out", which a name doesn't affect.
- **A very wide sales file can be refused for memory.** Delete its empty and unused columns, and load it again.
- **Editing a coming change's day doesn't put it off.** First call it off: press the train's own Edit, set "Times apply from" to the change's day, and save. Then enter its times for the later day.
- **Bringing a change forward can replace another unseen,** since new times replace every change from their day on. Note the coming changes under Timetables first, and enter any that you still want again.
- **Mending a timetable doesn't move logged arrivals.** Correct the scheduled time of each one in the log, which lists any top-ups.
- **No screen shows who first logged a time,** and a controller can log their own journey. Check a controller's claim against the station's own record.
- **Closed claims aren't limited.** Hundreds of thousands for one ticket could stop staff from opening that ticket's claims, and even one keeps it from being settled together. An admin can disable the account to stop more.
- **A matching name doesn't prove who someone is,** and until a train's sales are loaded, any ticket and fare can be paid. A settlement can't be undone, so load the sales first, and ask to see the ticket if in doubt.
- **The clock alone can't show that a train was a day late.** For a delay of 22 hours or more, use "Enter dates and times" and set the actual day.

## What's proved

These hold for what the server saves and answers, whatever it's sent.

- **Money.** A ticket is settled on only one claim, and its top-ups go to that claim. A granted amount never goes down, and a payment is never changed or removed. Each settlement or top-up brings the ticket's payments to just what its claim is then worth, which is never more than the claimed fare.
- **Tickets.** Two ticket numbers are read as one just when they have the same letters and digits in the same order. That claims and sales files are read this way is only tested.
- **Amounts.** A claim is worked out from the times logged for its own train, day and stop, however many midnights lie between them, and from the rates of the day that its train left. It earns the best band that its delay reaches, rounded up to a whole shilling.
- **People.** Only its passenger makes or withdraws a claim, and none is accepted from an account with 200 undecided. What a claim says never changes, and once closed it stays closed. Only a clerk or an admin decides one, and never their own or a rival to their own undecided claim. Only a controller or an admin changes timetables, times, rates or sales. Each of those, and each payment and closed claim, names who saved it and when.
- **The log.** A corrected time stays, with the reason. No arrival is saved that's over 2 hours early or 72 hours late, and none is logged against a replaced time unless the request says that it was typed.
- **Timetables.** An edit from a day on keeps the times of each earlier day on which the train still runs, and leaves no change after the last day. It touches no logged time or claim.
- **Sales.** No sale is lost, and nothing is paid on a claim while the sales contradict it. A claim gets the first check that fits it, though whether its name matches and whether its stop is an earlier one are only tested.
- **Settling together.** Each claim on the clerk's list gets what it's worth alone, and no other claim changes. Each was ready, matched its sale, was worth something, wasn't the clerk's own and was its ticket's only claim.
- **Lists.** A claim's status and amounts are right in My claims, on its own screen, at the desk and under "Owed more". That last list has just the settled claims that are owed more. No tab of the desk has a claim that belongs in another.
- **Privacy.** My claims has just that person's claims. A passenger can open only their own, and neither screen tells them of its check, its sale, a hold or another claim for its ticket, beyond that the ticket was settled.

The proofs take Stet's store, sign-in and calendar on trust. They say nothing of a call that panics, and those about days cover the years 1970 to 9998. They can't tell whether a time, a fare or a sale is true, or whether two accounts are one person.

Two more rules are checked at each write: a grant has just one payment, and only an admin sets someone else's name. Data that another release saved is checked at the start, but only for its payments adding up and its claims, trains and settlements agreeing.

## What's only tested

Everything else is only tested. That includes:

- All that the page shows and sends, and that a proper request is accepted and saves what was typed.
- That a tab of the desk lists all of its claims in order, and the desk's counts, searches and each day's payments.
- That the log offers the right scheduled time, and that a decision is stopped if the claim has changed since the clerk looked.
- Reading a sales file, and telling the controller what became of it.
- That no other reply gives away a sale or someone else's claim, and that only an admin gives out roles.
- Several people acting at once, lost replies, crashes, restarts and floods of claims.

This command runs the proofs and all of the tests:

    stet prove --thorough && stet test --thorough --scripts

## Reading the code

The server is in src/, the page is in site/src/, and share/ has what both use. Start with src/state.stet and src/rules.stet for the data and its rules. Then read src/assessment.stet for what a journey is worth, src/checks.stet for how it compares with the sales, and src/access.stet for who may do what. src/model.tests compares the server with a plain model, and src/first_claim.tests plays the example above.

The page uses Stet's look, data tables, dialogs, menus, tabs, toasts, uploads and icons. It leaves out the combobox, since a day has few trains and stops, and a phone's own picker suits them.

## Putting it online
Stet's pages are experimental, and `stet doc KNOWN.pages` lists their known bugs.

For a hosting service, run `stet release --verify --target x86_64-linux-gnu` and then `stet deploy docker`, which adds a Dockerfile and out/backup. Ship everything in out/, and give it these settings. `stet doc DEPLOY BACKUPS` has the rest.
- HOST=0.0.0.0 serves other machines, and PORT is 8080 by default. HOSTS lists the names that people call it by, separated by commas, such as notes.example.com or a router's nas.lan or nas.fritz.box. The server refuses any other, apart from an address or a local name such as localhost.
- STET_BEHIND_PROXY=https says that a proxy in front of it handles TLS. With no proxy, as on a local network, set it to `none`. Passwords and cookies then travel unencrypted.
- DATA is the folder that it saves in, which has to be on a disk that lasts. After the first start, set DATA_THERE=1, so that it won't start empty if that disk is missing. Back it up with `out/backup --from FOLDER --to NEW_FOLDER`, and never with cp.
- ADMIN_EMAIL and ADMIN_PASSWORD add an admin. Use an address that's yours, since its mail can reset the password. If no admin can sign in, a new address adds another.
- SMTP is the mail relay's HOST:PORT, and SMTP_LOGIN is user:password@HOST if it needs a login. MAIL_FROM is the sender's address, and SITE_URL is where a mail's links lead.
