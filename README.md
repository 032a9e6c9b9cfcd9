# Late at My Station

A delay claims desk for a Kenyan intercity railway. Passengers claim with their ticket number, train, stop and fare. A controller keeps one log of train times, and sets the refund rates. Each claim waits for the time at its own stop, and then goes to a clerk with its amount worked out, and checked against the ticket sales. If a time is corrected, the settled claims that are now owed more are listed for a top-up.

The app grants amounts and lists each day's payments. It doesn't move money. [NOTES.md](NOTES.md) has the rules and the open questions.

## What the log accepts

These limits apply to first entries and to corrections. Times that are already saved stay.

- An arrival is refused if it's in the future, more than 2 hours early or more than 72 hours late.
- It's refused if it's from before that day's departure, unless its scheduled time differs from the timetable's, as on a one-off early run.
- The controller is asked first if it's 6 hours late or more. They're also asked if it's over 30 minutes early, since it may be a day late.

## Ticket sales

A controller or an admin loads a CSV file under Sales, with up to 5,000 sales and 10 MB. Staff see each day's counts there, and look up a ticket.

    ticket,train,day,to,fare,name
    KR1001,N2,2027-02-27,Voi,700,Amina Zawadi Hassan
    kr-1002,n2,2027-02-27,nairobi,1500,"MWANGI, BARAKA"
    KR1003,N2,2027-02-27,Nairobi,1500,Chebet Koech
    KR1004,N2,2027-02-27,Voi,700,Daudi Were
    KR1005,N2,2027-02-26,Voi,700,Esther Njeri

The columns may be in any order, and others are ignored. The day is when the train leaves, and that day's train has to stop at "to". A fare may be written 1500, 1,500 or 1500.00. Semicolons and Excel's plain CSV work too, but save as "CSV UTF-8" if names have letters such as ũ. One bad row or repeated ticket refuses the file, and the first 20 are named. A row replaces its ticket's sale, and the earlier one is kept.

**Put all of a train's sales for a day in one file.** A claim is checked against whichever sales have been loaded so far, so one whose sale is left for a later file is contradicted until then, and a clerk could reject it.

Staff see the first of these checks that fits a claim. Passengers see none of it, though they do read a clerk's reason for a rejection.

| Check | When | A clerk can |
|-|-|-|
| Contradicted | The ticket was sold for another train or day, or for less than the claimed fare. Or it has no sale, though that train has sales for that day | Only reject it. If it's settled, its grant stays and any top-up is on hold |
| Unchecked | The ticket has no sale | Decide it alone |
| Matches | The fare is the same, the stop is the sale's or an earlier one, and the claimant's name is two or more different words of the sale's | Decide it alone, or settle it with the rest of its train |
| Check by hand | Anything else, such as a parent claiming for a child | Decide it alone |

A contradicted claim that would be "Ready for a clerk" or "Owed more" reads **On hold** to staff, for as long as that's so. An undecided one is in the desk's On hold tab, with no amount. A settled one stays on the "Owed more" page, but isn't in the menu's count or the log's alert. A passenger isn't shown a hold, since it would tell them what the sales say.

**A matching name doesn't prove who someone is.** People choose their own names when they join, so anyone who has seen a ticket can make a claim that matches it.

The desk lists each train and day with claims to settle together. Those are the ready claims that match, are worth something, aren't the clerk's own, and are their ticket's only claim. If any has changed since the clerk looked, none is settled.

## Starting it

    ADMIN_EMAIL=you@example.com ADMIN_PASSWORD=a-long-password stet run --watch

Open http://127.0.0.1:8081 and sign in as that admin. Add a train under Timetables, set the Rates, and invite clerks and controllers from People, in the account menu. Passengers join by themselves, with a mailed code, which `stet run` prints. Any admin can demote or disable another. It needs Node 22.15 or later.

    stet prove --thorough && stet test --thorough --scripts    # checks everything below

## What's proved

**What can be saved.** These hold for every mutation, by `State.rules` and `State.invariants` in src/state.stet. That a proper request is accepted, and saves what was typed, is only tested.

- A ticket is settled on only one claim, and its top-ups go to that claim.
- An amount that was granted never goes down, and a payment is never changed or removed.
- Each settlement or top-up brings a ticket to just what its claim is assessed at, which is never more than the fare. The ticket's payments add up to that.
- A payment is only made with a settlement or a top-up, and has the delay and the percentage that the claim was then assessed at.
- Only a clerk or an admin decides a claim, and never their own. Nor do they settle or reject any claim for a ticket that they have an open claim for. Only its passenger makes or withdraws it. What it says never changes, and once settled, rejected or withdrawn, it stays so.
- Only a controller or an admin changes timetables, times and rates. A corrected time stays in the log, with its reason.
- No arrival is logged or corrected to over 2 hours early or over 72 hours late, or to before that day's departure while it has the timetable's scheduled time. The check for this objects to nothing else. That the forms make it before they ask a question is only tested.
- Nothing is settled or topped up on a claim while the sales contradict it.
- Only a controller or an admin loads a sale. No sale is removed, one that's replaced is kept as it was, and the train of either can't be removed.
- Each payment, closed claim, sale, logged time, timetable and scale of rates names who saved it, and when.
- Every settled claim has its settlement, every settlement has its claim, and every claim's train exists. The proofs about lists rest on this.

**What a journey is worth.**

- A claim is assessed from the times logged for its own train, day and stop, and from the latest rates that began on or before the day its train left. It has no amount exactly when one of those is missing.
- Its percentage is that of the best band that its delay reaches, and its amount is that share of the fare, rounded up. A longer delay never earns less, and a train that wasn't late earns nothing.
- A delay is the minutes from the scheduled time to the actual one, however many midnights lie between.
- A timetable puts each stop in the 24 hours after its train leaves. An arrival from 2 hours early to under 22 hours late is put on its true day from its clock alone. A corrected clock is put on the day nearest the time that it corrects, or the earlier on a tie. These are proved for the years 1970 to 9998. That the log's forms use them is only tested.
- Editing a timetable from a day on leaves each earlier day on which the train still runs with its departure, stops and times. An edit that names no day leaves them on every such day. Neither touches the log, the rates, the claims or another train, so no claim's amount changes. That the log and the screens ask for the right day's timetable is only tested.
- Two ticket numbers are read as one exactly when they have the same letters and digits in the same order, whatever the case. Any 4 to 20 of those are accepted, with any spaces, hyphens and slashes. That a new claim's number is read this way is only tested.

**Checks, and settling together.**

- A claim gets the first check that fits it, from the latest sales. Whether its name matches, and whether its stop is an earlier one, are only tested.
- When a clerk settles claims together, each that they confirmed is settled in their name, for what it's assessed at, which is the amount that they saw. No other claim changes. Each was ready, matched, was worth something, wasn't theirs, and was its ticket's only claim. That every such claim is offered, and the desk's numbers and totals, are only tested. That a refusal saves nothing rests on Stet's store, and is tested.

**What the server answers.** These stop at a query's result, so what the page draws from it is only tested.

- A claim's journey, stage, assessment and granted amount are the saved and assessed ones, in a passenger's list, on the claim's screen, at the desk and under "Owed more". For staff, it's on hold just when it's contradicted and would otherwise be ready or owed more.
- The desk, "Owed more" and a claim's screen give staff the claim's check, and "Owed more" marks as held just the contradicted ones. The sale and the differences that are shown with it are only tested.
- "Owed more" has every settled claim that's now worth more than it was granted, and no other. Each has both amounts, and that stage unless it's on hold. Its query refuses no member of staff.
- The menu's count is the number of settled claims that are owed more and aren't contradicted. When the page asks for it again is only tested.
- Each undecided claim is in just one of the desk's three piles: Waiting if it has no amount, or else On hold if it's contradicted, or else Ready. Every row that's sent belongs to the pile that was asked for, so none in Ready is contradicted. "Next claim" never gives a claim from outside Ready. Which it picks, the tabs' counts, their order, and that searching and paging lose no row, are only tested.
- A passenger's list has all their claims and nobody else's. A claim's screen sends a passenger only their own, lists no other claim for its ticket, and has no check or sale. Neither tells a passenger that a claim is on hold.
- Each payment in a claim's history went to that claim, and has its saved amount, delay and percentage. That none is left out is only tested.
- Apart from `State.rules`, one function can look inside a saved claim, and it does so only for the claim's passenger and for staff. That doesn't cover who made a claim, its ticket, its stop or its payments, which are also saved outside it.

The proofs take Stet's store, its sign-in and its calendar on trust, and say nothing of a call that panics. They can't tell whether a logged time, a fare or a sale is true, or whether two accounts are one person.

## What's checked at run time

- At each write: a settlement or a top-up has just one payment, and only an admin sets someone else's name.
- When a release starts on rows that another saved: payments add up to their grants, and claims, their trains and their settlements agree. The other rules are about changes, so they don't look at older rows.

## What's only tested

- That a proper claim or decision is accepted, the other counts and alerts that staff see, and each day's payments. src/model.tests compares these and the lists of claims with a plain model. Its random steps cover two trains and two days, changes to the rates, the timetables, both times and the sales, settling together, a clerk's own claims, withdrawals and restarts.
- That no reply tells a passenger anything from the sales, what a corrected time was or why it changed, or anything of another's claim except that its ticket has been settled. src/access.tests plays each scene with two different secrets, and compares the replies. It doesn't compare how long they take.
- Reading a file of sales, loading it whole or not at all, and the counts and sales that staff see.
- That the log refuses a time in the future or a scheduled time on the wrong day, the questions that it asks, and the times and percentages that it shows for a train's stops.
- That an edit to a timetable saves the times that were typed, warns about past days, and keeps the stops that are in use. That a clerk isn't offered a decision that they'd be refused.
- That a clerk's decision is stopped if what it depends on has changed since they looked.
- Several people acting at once, other screens that are out of date, lost replies, crashes and restarts.
- The other rules for timetables, accounts, and all that the page shows.

test/busy_season.py runs 2,000 claims through the built server, on a train that's retimed 100 times with 50 stops. Run by hand with 50,000, finding those that are owed more took about 100 ms. That list isn't sent in pages, so it took about a second when all of them were. The script also loads 5,000 sales and settles 1,500 claims together, which took about 0.1 s and 0.4 s, and puts them on hold before and after. With 50,000 open claims and half of them on hold, a tab of the desk took about 100 ms.

## Reading the code

Start with src/state.stet and src/rules.stet for the data and its rules, share/service.stet for which times a day's train has, src/assessment.stet for what a journey is worth, src/checks.stet for how it compares with the sales, and src/access.stet for who may do what. The other files in src/ export what the screens in site/src/ call.

The page uses Stet's look, data tables, dialogs, menus, tabs, toasts, uploads and icons. It leaves out the combobox, since a day has few trains and stops, and a phone's own picker suits them.

## Putting it online
Stet's pages are experimental, and `stet doc KNOWN.pages` lists their known bugs.

For a hosting service, run `stet release --verify --target x86_64-linux-gnu` and then `stet deploy docker`, which adds a Dockerfile and out/backup. Ship everything in out/, and give it these settings. `stet doc DEPLOY BACKUPS` has the rest.
- HOST=0.0.0.0 serves other machines, and PORT is 8080 by default. HOSTS lists the names that people call it by, separated by commas, such as notes.example.com or a router's nas.lan or nas.fritz.box. The server refuses any other, apart from an address or a local name such as localhost.
- STET_BEHIND_PROXY=https says that a proxy in front of it handles TLS. With no proxy, as on a local network, set it to `none`. Passwords and cookies then travel unencrypted.
- DATA is the folder that it saves in, which has to be on a disk that lasts. After the first start, set DATA_THERE=1, so that it won't start empty if that disk is missing. Back it up with `out/backup --from FOLDER --to NEW_FOLDER`, and never with cp.
- ADMIN_EMAIL and ADMIN_PASSWORD add an admin. Use an address that's yours, since its mail can reset the password. If no admin can sign in, a new address adds another.
- SMTP is the mail relay's HOST:PORT, and SMTP_LOGIN is user:password@HOST if it needs a login. MAIL_FROM is the sender's address, and SITE_URL is where a mail's links lead.
