# Late at My Station

A delay claims desk for a Kenyan intercity railway. Passengers claim with their ticket number, train, stop and fare. A controller keeps one log of train times, and sets the refund rates. Each claim waits for the time at its own stop, and then goes to a clerk with its amount worked out, and checked against the ticket sales. If a time is corrected, the settled claims that are now owed more are listed for a top-up.

The app grants amounts and lists each day's payments. It doesn't move money. [NOTES.md](NOTES.md) has the rules and the open questions.

An account can have at most 200 undecided claims, whether they're waiting, ready or on hold. Another is refused until one is withdrawn, rejected or settled. Claims that were saved before this limit stay, even if there are more.

## What the log accepts

These limits apply to first entries and to corrections. Times that are already saved stay.

- An arrival is refused if it's in the future, more than 2 hours early or more than 72 hours late.
- It's refused if it's from before that day's departure, unless its scheduled time differs from the timetable's, as on a one-off early run.
- The controller is asked first if it's 6 hours late or more. They're also asked if it's over 30 minutes early, since it may be a day late.

## Ticket sales

A controller or an admin loads a CSV file under Sales, with up to 5,000 sales and 10 MB. Staff see each day's counts there, and look up a ticket.

    ticket,train,day,to,fare,name
    KR1001,N2,2027-02-27,Voi,700,Amina Zawadi Hassan
    kr-1002,n2,2027-02-27,nairobi,1500,"MWANGI, BARAKA"
    KR1003,N2,2027-02-27,Nairobi,1500,Chebet Koech
    KR1004,N2,2027-02-27,Voi,700,Daudi Were
    KR1005,N2,2027-02-26,Voi,700,Esther Njeri

The columns may be in any order, and others are ignored. The day is when the train leaves, and that day's train has to stop at "to". A fare may be written 1500, 1,500 or 1500.00. Semicolons and Excel's plain CSV work too, but save as "CSV UTF-8" if names have letters such as ũ. One bad row or repeated ticket refuses the file, and the first 20 are named. A row replaces its ticket's sale, and the earlier one is kept.

**Each row has to be on one line.** A quoted cell that isn't closed on its own line makes that line bad, in any column, even one that's ignored. So no cell can have a line break, and a ditto mark refuses the file. The lines after it are judged by themselves.

**Put all of a train's sales for a day in one file.** A claim is checked against whichever sales have been loaded so far, so one whose sale is left for a later file is contradicted until then, and a clerk could reject it.

Staff see the first of these checks that fits a claim. Passengers see none of it, though they do read a clerk's reason for a rejection.

| Check | When | A clerk can |
|-|-|-|
| Contradicted | The ticket was sold for another train or day, or for less than the claimed fare. Or it has no sale, though that train has sales for that day | Only reject it. If it's settled, its grant stays and any top-up is on hold |
| Unchecked | The ticket has no sale | Decide it alone |
| Matches | The fare is the same, the stop is the sale's or an earlier one, and the claimant's name is two or more different words of the sale's | Decide it alone, or settle it with the rest of its train |
| Check by hand | Anything else, such as a parent claiming for a child | Decide it alone |

A contradicted claim that would be "Ready for a clerk" or "Owed more" reads **On hold** to staff, for as long as that's so. An undecided one is in the desk's On hold tab, with no amount. A settled one stays on the "Owed more" page, but isn't in the menu's count or the log's alert. A passenger isn't shown a hold, since it would tell them what the sales say.

**A matching name doesn't prove who someone is.** People choose their own names when they join, so anyone who has seen a ticket can make a claim that matches it.

The desk lists each train and day with claims to settle together. Those are the ready claims that match, are worth something, aren't the clerk's own, and are their ticket's only claim. If any has changed since the clerk looked, none is settled.

## Starting it

    ADMIN_EMAIL=you@example.com ADMIN_PASSWORD=a-long-password stet run --watch

Open http://127.0.0.1:8081 and sign in as that admin. Add a train under Timetables, set the Rates, and invite clerks and controllers from People, in the account menu. Passengers join by themselves, with a mailed code, which `stet run` prints. Any admin can demote or disable another. It needs Node 22.15 or later.

    stet prove --thorough && stet test --thorough --scripts    # checks everything below

## What's proved

The proofs are about what the server saves and answers. **What the page shows, and what its forms and buttons send, is only tested.** So is that a proper request is accepted and saves what was typed, unless a rule below says otherwise.

**What can be saved.** No request can break these. They're `State.rules` and `State.invariants`, in src/state.stet.

- A ticket is settled on only one claim, and its top-ups go to that claim.
- An amount that was granted never goes down, and a payment is never changed or removed.
- Each settlement or top-up brings a ticket to just what its claim is then worth, which is never more than the claimed fare. The ticket's payments add up to that.
- A payment is only made with a settlement or a top-up, and keeps the delay and the percentage that it was worked out from.
- Nothing is settled or topped up on a claim while the sales contradict it.
- Only a clerk or an admin settles, rejects or tops up a claim, and never their own. Nor do they settle or reject a claim for a ticket that they have an open claim for.
- Only its passenger makes or withdraws a claim. What it says never changes, and once settled, rejected or withdrawn, it stays so.
- No claim is accepted from an account that has 200 or more undecided.
- Only a controller or an admin changes timetables, times and rates, or loads sales.
- A corrected time stays in the log, with the reason for the correction.
- No arrival is logged or corrected to over 2 hours early or over 72 hours late. Nor is it put before that day's departure, unless its scheduled time differs from the timetable's. These limits refuse no other time, but the log has others, which are only tested.
- No sale is removed, one that's replaced is kept as it was, and the train of either can't be removed.
- Each payment, closed claim, sale, logged time, timetable and scale of rates names who saved it, and when.
- Every settled claim has its settlement, every settlement has its claim, and every claim's train exists.

**What a journey is worth.**

- A claim is worked out from the times logged for its own train, day and stop, and from the rates in force on the day that its train left. It has no amount exactly when one of those is missing.
- Its percentage is that of the best band that its delay reaches, and its amount is that share of the fare, rounded up. A longer delay never earns less, and a train that wasn't late earns nothing.
- A delay is the minutes from the scheduled time to the actual one, however many midnights lie between.
- A timetable puts each stop in the 24 hours after its train leaves. That the log offers the right stop's time, from the right day's timetable, is only tested.
- An arrival is first logged with just the times that were sent. Its scheduled time is the one that the timetable then has for that stop and day, unless the request says that it was typed. That the forms say so only when it was, and name the new time when it's refused, is only tested.
- The clock alone gives an arrival its true day, if it's from 2 hours early to under 22 hours late. A corrected clock goes on the day nearest the time that it corrects, or the earlier on a tie.
- Editing a timetable from a day on leaves the departure, stops and times of each earlier day on which the train still runs. An edit that names no day leaves them on every such day.
- An edit leaves no change of times that begins after the train's last day. Days that it adds at the end get the old last day's times, until the day that it names, even if an earlier release left a change there. That the editor warns of this, and shows the right times, is only tested.
- No timetable edit touches the log, the rates, the claims or another train, so an amount that has been worked out stays. But an edit that's dated back moves the arrivals that aren't logged yet, so it can change what a waiting claim will get.
- Two ticket numbers are read as one exactly when they have the same letters and digits in the same order, whatever the case. Any 4 to 20 of those are accepted, with any spaces, hyphens and slashes. That new claims and sales files are read this way is only tested.

**Checks, and settling together.**

- A claim gets the first check that fits it, from the latest sales. Whether its name matches, and whether its stop is an earlier one, are only tested. So is reading the sales from a file.
- Settling together settles each claim on the clerk's list, in their name, for what it's worth, which is also the amount on that list. No other claim changes.
- Each claim that's settled together was ready, matched its sale, was worth something, wasn't the clerk's own, and was its ticket's only claim. That every such claim is offered, the desk's numbers and totals for them, and that a refusal saves nothing, are only tested.

**What the server answers.**

- A claim's ticket, journey, fare, status, worth and granted amount are right in My claims, on its own screen, at the desk and under "Owed more". The names beside it, and the times and delay under "How it's worked out", are only tested.
- Staff are told that a claim is on hold just when it's contradicted and would otherwise be ready or owed more.
- The desk, "Owed more" and a claim's screen give staff the claim's check. The sale and the differences that come with it are only tested.
- Staff always get the "Owed more" list. It has every settled claim that's now worth more than it was granted, with both amounts, and no other claim. Just the contradicted ones are marked as held.
- The menu's count is the number of settled claims that are owed more and aren't contradicted, at the moment when it's taken.
- Each undecided claim belongs in just one of the desk's tabs: Waiting if it has no amount, or else On hold if it's contradicted, or else Ready. No tab has a claim that belongs elsewhere, so none in Ready is contradicted. That a tab lists all of its claims, in order and with the right count, is only tested.
- "Next claim" never goes to a claim outside Ready. Which one it picks is only tested.
- My claims always has all of a passenger's claims, and nobody else's. A passenger can open only their own, and isn't sent its check, its sale or the other claims for its ticket. Neither screen tells them of a hold.
- Each payment in a claim's history went to that claim, and has its saved amount, delay and percentage. That none is left out is only tested.
- A saved claim can be opened only for its passenger or for staff, which protects its fare, its email address and any reason for rejecting it. Who made it, its ticket, its journey, its status and its payments can be found without opening it. So beyond the screens above, their privacy is only tested.

The proofs take Stet's store, its sign-in and its calendar on trust, and those about days cover the years 1970 to 9998. They say nothing of a call that panics. They go by each account's role, and that only an admin gives out roles is only tested. They can't tell whether a logged time, a fare or a sale is true, or whether two accounts are one person.

## What's checked at run time

- At each write: a settlement or a top-up has just one payment, and only an admin sets someone else's name.
- When a release starts on rows that another saved: payments add up to their grants, and claims, their trains and their settlements agree. The other rules are about changes, so they don't look at older rows.

## What's only tested

- That a proper claim or decision is accepted, the other counts and alerts that staff see, and each day's payments. src/model.tests compares these and the lists of claims with a plain model. Its random steps cover two trains and two days, changes to the rates, the timetables, both times and the sales, settling together, a clerk's own claims, withdrawals and restarts.
- That no reply tells a passenger anything from the sales, what a corrected time was or why it changed, or anything of another's claim except that its ticket has been settled. src/access.tests plays each scene with two different secrets, and compares the replies. It doesn't compare how long they take.
- Reading a file of sales, loading every line or none, what the controller is told of each file, and the counts and sales that staff see.
- That the desk, its counts and the train log's alerts work after a flood of claims. src/flood.tests has 2,000, with a request's memory cut to match 380,000.
- That the log refuses a time in the future or a scheduled time on the wrong day, the questions that it asks and when, and the times and percentages that it shows for a train's stops.
- That an edit to a timetable saves the times that were typed, warns about past days, and keeps the stops that are in use. That a clerk isn't offered a decision that they'd be refused.
- That a clerk's decision is stopped if what it depends on has changed since they looked.
- Several people acting at once, other screens that are out of date, lost replies, crashes and restarts.
- The other rules for timetables, accounts, and all that the page shows.

test/busy_season.py runs ten passengers' 2,000 claims through the built server, on a train that's retimed 100 times with 50 stops. Run by hand with 50,000, finding those that are owed more took about 100 ms. That list isn't sent in pages, so it took about a second when all of them were. The script also loads 5,000 sales and settles 1,500 claims together, which took about 0.1 s and 0.4 s, and puts them on hold before and after. With 50,000 open claims and half of them on hold, a tab of the desk took about 100 ms. With 380,000, which an earlier release had saved, it took about a second.

## Reading the code

Start with src/state.stet and src/rules.stet for the data and its rules, share/service.stet for which times a day's train has, src/assessment.stet for what a journey is worth, src/checks.stet for how it compares with the sales, and src/access.stet for who may do what. The other files in src/ export what the screens in site/src/ call.

The page uses Stet's look, data tables, dialogs, menus, tabs, toasts, uploads and icons. It leaves out the combobox, since a day has few trains and stops, and a phone's own picker suits them.

## Putting it online
Stet's pages are experimental, and `stet doc KNOWN.pages` lists their known bugs.

For a hosting service, run `stet release --verify --target x86_64-linux-gnu` and then `stet deploy docker`, which adds a Dockerfile and out/backup. Ship everything in out/, and give it these settings. `stet doc DEPLOY BACKUPS` has the rest.
- HOST=0.0.0.0 serves other machines, and PORT is 8080 by default. HOSTS lists the names that people call it by, separated by commas, such as notes.example.com or a router's nas.lan or nas.fritz.box. The server refuses any other, apart from an address or a local name such as localhost.
- STET_BEHIND_PROXY=https says that a proxy in front of it handles TLS. With no proxy, as on a local network, set it to `none`. Passwords and cookies then travel unencrypted.
- DATA is the folder that it saves in, which has to be on a disk that lasts. After the first start, set DATA_THERE=1, so that it won't start empty if that disk is missing. Back it up with `out/backup --from FOLDER --to NEW_FOLDER`, and never with cp.
- ADMIN_EMAIL and ADMIN_PASSWORD add an admin. Use an address that's yours, since its mail can reset the password. If no admin can sign in, a new address adds another.
- SMTP is the mail relay's HOST:PORT, and SMTP_LOGIN is user:password@HOST if it needs a login. MAIL_FROM is the sender's address, and SITE_URL is where a mail's links lead.
