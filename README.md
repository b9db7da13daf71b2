# Branch Interpreter Directory

This is a web page for a library's desk. It finds who can help a visitor in their own language: one helper if there is one, or else two who can relay through a language that they share. When nobody can, it counts the skills that would be most useful to recruit. It has no server, and keeps its records in the browser.

To start it, run this in the project's folder, and open http://127.0.0.1:8080. You need Stet, and Node 22.15 or later.

    stet run --watch

## Find and book help

The page opens on a made-up branch, where you can try this.

1. Press **New request**.
2. Type Tigrinya under **Visitor's language**, and press Enter. A visitor can also point to their language.
3. Choose Housing under **Topic**. Nobody can help alone, so the page offers a relay, in which Selam Tesfay interprets into Arabic for Omar Haddad. It's at the first time that both are free, which depends on when you try it. At 9 am on a Monday, it's "Today at 1 pm".
4. Press **Book this time**. The page says "Booked", and the visit is listed under **Schedule**.

You can also give the days and hours that the visitor can come. If nobody can help, the page says why and what would work, and you can record the request as unmet. On a phone, the answer's headline stays above the form, and leads to the rest.

The other screens are these.

- **Schedule** shows who is in on each day. There you can move or cancel a visit, or print a day's visits.
- **Helpers** has each person's abilities, topics, shifts, time away and approval.
- **Languages** has the languages and dialects, and which may stand in for another.
- **Recruit** ranks the skills that the unmet requests lacked, and lets you search again for each request.

When you're ready, **Start your own directory** clears the sample away. The box at the top right downloads or restores a backup.

## What's proved, and what's only tested

A proved rule holds for every directory and every request. A tested one has been tried on examples. Take any rule that this table doesn't name as only tested.

| Subject | Proved | Only tested |
|-|-|-|
| [Who can help](#who-can-help) | A booking is accepted just when it keeps the rules on abilities, topics, time and approval. | Nothing. |
| [The search](#the-search) | It finds a booking whenever there is one, and puts the best first. Its main reason and its suggestions are true. Nothing is booked in the past, by the page's clock. | What it says of helpers who come close. |
| [The request form](#the-request-form) | The search looks for just what the form holds. Changing From hides no time on the new day, unless you chose a start. | When the dates become fixed, and knowing which time you chose. |
| [Moving and searching again](#moving-and-searching-again) | Neither loses or doubles a visitor. | That the form remembers what it was opened on. |
| [Changing the records](#changing-the-records) | A change touches only what it should, and leaves no booking that breaks a rule. | Asking before a visit is cancelled, telling that two names are the same, and refusing a late Undo. |
| [Recruiting](#recruiting) | Each count is right, and the most wanted comes first. Erasing old visits changes no count. | The remarks, and the counts after an edit erases a visit or after Undo. |
| [Confidential details](#confidential-details) | They're on no sheet. While covered, they add to no topic's count, and are opened only after a yes. | What the switch covers on each screen, and printing a page as one line. |
| [Printing](#printing-a-day) | The sheet has the right lines and totals for the tab's records, and none is drawn for a past day. | That those records are the newest, and the order of names with capitals or accents. |
| [Saving](#saving-and-backups) | The checks that apply come before each change, each replacement and Print this day, and the page goes by them. An accepted backup lists every language that it names. | Noticing those faults, failed saves, tabs that act at once, and the rest of backing up and erasing. |

The proofs start at what the forms hold, and end at what the screens are given to show. So it's only tested that each control sets its own field, that the rules are handed the right request, records and time, and that the page draws and says the right thing. The sheet's colors and page breaks were checked only by hand, in a PDF.

The search and the showing of a date are proved never to crash, and the search never to hang. The other proofs don't rule out a crash. Those about saving, asking and the print button rest on Stet's experimental model of how a page runs.

## The rules

### Who can help

- A request is for one ability: speaking, reading or signing, none of which implies another. There are three levels and nine fixed topics, and a request needs Good unless you say otherwise.
- The helper who faces the visitor has that very ability, at that level or better.
- A related language is used only where a substitute is recorded, in that direction and for that ability. It's rated no higher than the record says, and one substitute doesn't lead to another.
- A helper who works alone handles the topic. In a relay, the second helper does, and the interpreter needn't. The two speak or sign a language in common, so writing or a substitute won't do between them.
- A relay is rated by its weakest link, which has to reach the level that was asked for.
- Everyone in a booking is on duty and not away for all of it, and nobody is booked twice at once.
- The whole visit lies within the visitor's days and hours.
- A confidential request is offered, suggested or booked only if every helper in it is approved.

### The search

- It looks for just what the form holds, at the times that haven't passed, and covers up to four weeks. Visits start on the quarter hour, by the device's clock. That's read again before each booking or move, and a time that has passed is refused.
- If a booking is possible, the search finds one. It offers the helpers who can help alone or, only if there are none, the relays. So one helper on Friday comes before a relay today, if the visitor can come on Friday.
- The earliest offer comes first, and the best rated if several are as early. The rest follow, soonest first, and the page shows six at most.
- If there's no offer, the page gives the main reason. That's the visitor's hours whenever there would be an offer without them. If the hours leave no room for a visit in the days that remain, the page says so, and has suggestions but nothing to record.

Can't wait comes with an offer, and the other suggestions come when there's none. Each is made whenever it's possible. Taking it up changes just one thing in the request, and gives the visit that it named, if the clock and the records haven't moved on.

| Suggestion | What it names | What it changes |
|-|-|-|
| **Wait longer** | An offer within four weeks | Until |
| **Accept** a lower rating | An offer at that rating | The rating |
| **Any time** | An offer outside the visitor's hours | The hours, which it clears |
| **Can't wait** | A relay on an earlier day than the offer | Until |

### The request form

- An untouched form offers a week from today. From the first change to any field, **Until** is a fixed date, unless the device's date is in doubt. A suggestion, Move or Search again fixes it too. Once Until has passed, the page says so, and has nothing to book or record until new days are chosen.
- Changing **From** moves Until only where it must: to From's day if From passes it, or to the 28th day if the span would be longer.
- **Starting at** is for From's date, and lapses once that has passed. Changing From puts it back to Opening (or Now), unless you chose that time for this request since it was opened in the form.
- The visitor's hours are any number of weekly stretches, each with its weekdays, a start and an end. With none, any time will do. Stretches that touch or overlap count as one, even across midnight, but they're listed as they were entered.
- **Evenings** adds Monday to Friday from 5 pm to midnight, and **Weekends** adds all of Saturday and Sunday, unless that stretch is already there.
- While a stretch has no weekday, or doesn't end after it starts, there's no search, and nothing to book or record.
- Hours stay with a booking or an unmet request, and both lists show them, even while its details are covered. Another visitor's request starts with none, and older records have none.
- Entering a language, in any way, clears the note. Confidential stays as it was.

### Moving and searching again

**Move** opens a visit in Find help, and **Search again** opens an unmet request. What you then book or record replaces that one record in one step, under all the rules of booking, or changes nothing. So no visitor is lost, or booked or counted twice.

- The request keeps the days that it has left, even if its hours leave no room in them. It gets a new week only once those days have passed.
- The record stays as it is meanwhile. A visit's time counts as free only for its own move's search and suggestions.
- **Move to this time** gives the old and new times and helpers. A move has no Record as unmet.
- Booking an unmet request takes it off the list. Recording it again puts a new record in its place, which keeps any reminder to tell the visitor.
- If the visit is over, cancelled or changed, or the request is off the list for any reason, the page says so, and refuses every press to book or record it. A request that another tab has recorded again is off the list too.
- A move or a search lasts until you finish it or end it. **Keep the visit**, New request, opening another request, a reload or entering a language ends it, and changes no record. Even the same language starts another visitor's request.

### Changing the records

- A helper's form opens on their record, with each ability at its best level. A complete form becomes a record with all that it holds, and nothing else.
- A helper, a language, a visit or an unmet request is changed or removed by hand only if it's still the one that you saw.
- An edit to the directory makes that one change. Apart from that rule and the [checks before saving](#saving-and-backups), it's refused only if a language's name is taken, a language in use would be removed or change between spoken and signed, or an ability or a substitute doesn't fit its languages, as when another tab has removed one.
- An edit keeps each visit that it still allows. If it breaks one that isn't over, the page asks first, and the visit joins the unmet requests, with a reminder to tell the visitor.
- A past visit is erased after four weeks, or sooner, and unasked, if an edit no longer allows it.
- Booking, cancelling, and recording or removing an unmet request touch no other record. An unmet request stays, with its reminder, until it's booked or removed.
- A request can't be recorded in a language that has been removed, or that can't be used in that way, such as a sign language for reading.
- Removing a substitute or an unmet request has an **Undo**, which is refused once the records have been replaced. It puts the same request back under its own id, and never over another record, so a Search again that's open on it goes on as usual.
- A new helper, language or request never gets the id of another, and a new language never gets one that any record already names.

### Recruiting

- An unmet request is judged within its days and hours. It counts only while today's helpers can't meet it in the time that it has left or, if it has none, couldn't have met it.
- It counts for its language, for any good enough substitute, and for its topic, as those were lacking among the helpers who were free then. If neither was lacking, but the two couldn't work together, it counts for the language.
- The ranking has each of those skills once, with the most wanted first. A substitute names the languages that it would stand in for.
- Erasing a visit changes no count, and Undo brings a removed request's counts back whole. For that, an erased visit's helpers and time are kept, and nothing about the visitor. Those go too once the four weeks are up, unless they're on the days of an unmet request. Then they go by the day after that request does.

### Confidential details

- While **Show confidential details** is off, the lists cover a confidential request's topic and note, and Move and Search again ask before they show one.
- A covered request adds to no topic in the ranking, not even to the order of ties, and a line says how many such requests lacked their topic. Languages count them either way.
- A confidential visit's topic and note are never on a day's sheet, even with the switch on, since helpers who aren't approved read it. Its line has the rest, and says Confidential. It adds to no topic's number, and the foot says how many such visits it leaves out.
- The browser's own Print gives just one line that says why while the screen that's shown has the switch on, or is Find help with Confidential on. So it does if the form was opened on a confidential visit or request, even with Confidential turned off, since the saved one is still marked so. Print this day still gives the sheet.

### Printing a day

- **Print this day** prints a sheet for the day that's shown, in black on white, and nothing else of the page. Searching or sorting Visits to come makes no difference.
- The heading gives the date with its year, and the date and time of printing.
- There's one line for each of the day's visits that isn't over, as it's booked at that moment, and no others. With no visits, the sheet says so, and has no foot.
- A line has the visit's start and end, language and ability, topic and note, and helpers. In a relay, the interpreter comes first, and is marked. Lines go by start, and then by the first helper's name, whatever its capitals or accents.
- A visit that runs past midnight is on both days' sheets, with both dates. One that ends at midnight is only on its own day's.
- The foot has the number of visits for each topic, the most first, and ties by name.
- A day that has passed is never printed. The button is disabled, or the page says so if the day passed while the device slept.
- The browser's own Print prints the page. Only right after Print this day, until the next click, touch or key (Ctrl+P is one), does it give the sheet again, brought up to date.
- Printing changes no record. But if it's the first to notice a new day, old visits are then erased, as on any new day.

### Saving and backups

The records are replaced as a whole, by a backup, the sample or an empty directory, only after you've said yes, and then no copy of them is left. Three faults stop a tab from acting, and the page says which it is. A backup can still be downloaded.

| While | Changing or erasing a record | Replacing the records | Printing a sheet |
|-|-|-|-|
| The tab is out of date | Refused | Refused | Refused |
| The date is in doubt | Refused | Refused | Allowed |
| The saved records can't be read | Refused | Allowed | Refused |

- If the browser won't save a change, the page keeps it in that tab, says so, and asks before the tab is closed. Its next change saves both, if there's room. But once another tab has saved, this one is **out of date**. It says to reload, and that its own changes will then be lost. Its backup still has them.
- The **date is in doubt**, in every tab, when it's more than 28 days after the day on which the page was last open. The page shows it and asks whether it's right, until it's confirmed or put back. Older records, and a backup just restored, count as open today.
- If the saved records **can't be read**, the page shows the sample until you restore a backup or start again. Download a backup then gives the unreadable records as they are, so that they can be mended.
- Saved records and backups are checked each time that they're read, and are refused if they break a rule about bookings or ids.
- A backup that's otherwise sound is refused just when it names a language that it doesn't list, and the page gives that language's number. Records like that still open if they're already in the browser, and show it as "A removed language". Their backups are refused until it's taken off whatever names it.

## Limits

**Privacy and paper**

- There are no accounts, so anyone at the screen can uncover confidential details. Records and backups aren't encrypted.
- A sheet shows the note of every visit that isn't marked Confidential, and the time, language, ability and helpers of one that is. With the switch off, a printed page has whatever was typed into its search box.

**At the desk**

- Rebooking a visit that fell through drops the reminder to tell the visitor.
- Undoing a substitute's removal doesn't bring back its visits.
- After Move or Search again, entering a language keeps the last visitor's days.
- One free half hour takes a skill off Recruit, however many requests want it.
- Two helpers can have one name.
- The sample's sheet isn't marked as a sample.
- A phone number after a name in Arabic script is shown with its groups reversed.
- A language's own name needs a font for its script on the device.
- A request that's still being entered, or a language's form, isn't kept through a reload.

**The device's date**

- The page is blank if the date is in the first 19 days of 1970.
- A date that's behind is never questioned.
- A date that's ahead by too little to be in doubt isn't noticed. Past visits are then erased early, and visits to come can seem to be over, so an edit can erase them unasked.

**The browser**

- Stet's pages are experimental, and this one has been tried only in Chromium.
- Tabs of one browser share the records, but other computers don't. A change that one tab couldn't save is on no other tab's sheet.
- If two tabs save within a few milliseconds, one change can be lost. A browser that's killed can lose the last minute's changes.
- If the browser's data is cleared while a tab has an unsaved change, that tab stops saving, and blames the storage.
- The times that are kept for the ranking build up for as long as the unmet requests do. At 600 visits in four weeks that's about 0.4 MB a year, of the 5 MB or so that a browser allows.
- Copies of the page on one host share their records, even from different folders, so a copy for training or for another branch needs a host of its own. An older copy drops what it doesn't know of when it saves, such as requests' hours.
- Reload every open tab after an update. If the update changes what's saved, a tab that's left open stops saving once the new version has saved, and blames the storage. It then misses other tabs' changes. This version says that it's out of date at their next save, but an older one never does.

## The code

    stet prove      # proves the claims
    stet test       # takes some minutes, so name a .tests file to run just that one
    stet release    # writes site/dist, which works in any folder of a static host

All of it is in site/src.

- rules/ has the rules and their claims, with no vars or views. There, brief.stet says from the records alone what a possible booking is, and harms.stet says what must never happen. They and the other spec functions repeat the rules on purpose, so don't merge them with the code.
- state/ has the clock, the saved desk (store.stet), whether this tab may act (checks.stet), the changes to the desk, and the request that's being taken (form.stet).
- app.stet has the page's frame, and the claims about saving and asking.
- parts/ has what the screens share, sample/ has the made-up branch, and each other folder is a screen or a menu.
- steps.tests has the helpers that the page tests share. Add any new way to change a record to ways.tests, and it's tried against each fault that should stop it.

It uses Stet's look, data_table, combobox, dialog, toasts, menus, tooltips, uploads, avatar and icons. These parts were left:

- data_table, for the printed sheet alone, because its rows become cards or scroll sideways when it's narrow, and paper has nothing to sort or search.
- tabs, because the screens are links, so that Back works.
- MultiSelect, because nine topics or seven weekdays are quicker to tick, and each of a helper's languages needs its own levels.
- range_slider, because a shift or a stretch is entered as exact times.
- extra/undo, because going back to a whole earlier desk could erase another tab's bookings.
- sortable, panes and shortcuts, because nothing is ordered or resized by hand, and there are few commands.
