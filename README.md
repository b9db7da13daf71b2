# Branch Interpreter Directory

A web page for a library's desk. It finds who can help a visitor in their own language: one helper if there is one, or else two who can relay through a language they share. It has no server, and keeps its records in the browser. It's written in Stet, whose pages are experimental, and has been tried only in Chromium.

    stet run --watch    # serves it at http://127.0.0.1:8080 (needs Node 22.15 or later)
    stet prove
    stet test
    stet release        # writes site/dist, which works in any folder of a static host

## Using it

It opens on a made-up branch, with examples to try. **Start your own directory** clears that away.

- **Find help.** Choose the visitor's language, or let them point to it, and then the topic, and the days and hours that they can come. Book the answer. If there's none, the page says why and what would work, and you can record the request as unmet. On a phone, the answer's headline stays above the form, and leads to the rest.
- **Schedule** shows who is in on each day, and the visits to come, which you can move or cancel. It prints a day's visits for the staff room.
- **Helpers** has each person's abilities, topics, hours, time away and approval.
- **Languages** has the languages and dialects, and which may stand in for another.
- **Recruit** ranks the skills that the unmet requests lacked, names the languages that a substitute would stand in for, and lets you search again for each.
- The box at the top right downloads or restores a backup.

### The visitor's hours

No visit is offered, suggested or booked outside its request's hours, and if one is possible within them, the search finds one.

- The hours are any number of weekly stretches, each with its weekdays, a start and an end. With none, any time will do. **Evenings** adds Monday to Friday from 5 pm to midnight, and **Weekends** all of Saturday and Sunday, unless that stretch is already there.
- The whole visit lies within the hours. Stretches that touch or overlap count as one, even across midnight, but they're listed as they were entered.
- Only times within the hours count, so a relay is offered if nobody can help alone then. Wait longer, Can't wait and a lower rating keep the hours.
- If there's no offer, but there would be without the hours, they're given as the reason. **Any time** names that offer, and clears only the hours.
- If the hours leave no room for a visit in what's left of the visitor's days, the page says so, and has suggestions but nothing to record. If a stretch has no weekday, or doesn't end after it starts, there's nothing to book or record.
- Hours stay with a booking or an unmet request, and both lists show them, even while its details are covered. Another visitor's request starts with none, and older records have none.
- Recruit judges a request within its hours: who was free, whether it has time left, and whether it can be booked or could have been met.
- Search again and Move keep the days that a request has left, even if its hours leave no room in them. It gets a new week only once those days have passed.

### Searching again

Searching again never books or counts one unmet request twice. Booking takes the request off the list, and recording it puts a new record in its place.

- While the request is off the list, for any reason, Find help says so, and refuses to book or record it. That includes another tab's recording it again. It lasts until you start another request: by New request, by entering a language or by opening one.
- **Undo** brings back the same request, which the form then replaces as usual.

### Moving a visit

A move never loses or doubles a visit. It replaces that one visit, or changes nothing.

- **Move** opens the visit's request in Find help, as Search again does, and asks first if it's covered.
- The visit stays booked meanwhile. Its time counts as free only for that search and its suggestions.
- **Move to this time** replaces it in one step, under all the rules of booking, and the page gives the old and new times and helpers. There's no Record as unmet.
- **Keep the visit**, New request, entering a language, opening another request or a reload ends the move, and changes no record.
- If the visit is over, or has been cancelled or changed, the page says so, and the move is refused. The form stays a move until it's ended, so that a second press can't book another visit.

### Printing a day

A sheet has one line for each of its day's visits that isn't over, and no others, with the time and helpers that are booked when it's printed. Printing changes no record.

- **Print this day** prints the sheet for the day that's shown, in black on white, and nothing else of the page. It's disabled for a day that has passed. Searching or sorting Visits to come makes no difference.
- The heading gives the date with its year, and the date and time of printing.
- A line has the visit's start and end, language and ability, topic and note, and helpers, and says who interprets in a relay. Lines go by start, and then by the first helper's name, whatever its capitals or accents. In a relay, that's the interpreter.
- A visit that runs past midnight is on both days' sheets, with both dates. One that ends at midnight is only on its own day's.
- The foot has the number of visits for each topic, the most first, and ties by name. With no visits, the sheet says so, and has no foot.
- **A confidential visit's topic and note are never on the sheet,** even while Show confidential details is on, since helpers who aren't approved read the sheet. Its line has the rest, as a covered row does, and says Confidential. It adds to no topic's number, and the foot says how many such visits it leaves out.
- Nothing is printed while the saved records can't be read, since the sample's visits would pass for real ones. Nor is a day that passed while the device slept, or any sheet from a tab that's out of date. The page says so in each case.
- The browser's own Print prints the page. Only right after Print this day, until the next click, touch or key (Ctrl+P is one), does it give the sheet again, brought up to date, and never once its day has passed.
- **The page prints as just one line that says why** while the screen that's shown has Show confidential details on, or is Find help with Confidential on. So it does if the form was opened on a confidential visit or request, even with Confidential turned off, since the saved one is still marked so. Print this day still gives the sheet.

## The rules, and what's proved

These are proved for any directory and any request, except where a line says otherwise. The proofs cover the rules, and not the forms and screens around them: see [Where the proofs stop](#where-the-proofs-stop).

**Who can help**

The matching accepts every booking that keeps these rules, and no other.

- Speaking, reading and signing are separate. The helper who faces the visitor has the very ability that was asked for, at the level that was asked for.
- A related language is used only where a substitute is recorded, in that direction and for that ability, and is rated no higher than the record says.
- A helper who works alone handles the topic. A relay's two helpers speak or sign a language in common, and the second handles the topic. A relay is rated by its weakest link, which has to reach the level that was asked for.
- Everyone in a booking is on duty and not away for all of it, and nobody is booked twice at once.
- The whole of a visit that's offered, suggested or booked is within the visitor's days and hours. Wait longer and Any time look beyond those, and change the request if you take them up.
- A confidential request is offered, suggested or booked only if every helper in it is approved.

**The search**

- It looks for just what the request form holds, at the times that haven't passed, however long the form is left open.
- Once From is changed, a time that Move or Search again filled in rules out nothing on the new day, and a time that you chose stays. That the form knows which you chose is only tested.
- There's no search while a stretch of hours has no weekday, or doesn't end after it starts. Changing From moves Until only where it must. That the form's first change fixes its dates is only tested.
- If the rules above allow a booking on the visitor's days and within their hours, the search finds one, and it never crashes or hangs. It offers the helpers who can help alone or, only if there are none, the relays. The earliest comes first, and the best rated if several are as early. The rest follow, soonest first, and the page shows six at most.
- If there's no offer, the main reason that's given is true. The visitor's hours are the reason whenever there would be an offer without them, and are said to leave no room just when that's so. That such a request can't be recorded, and what's said of each helper who comes close, are only tested.
- Wait longer, Accept a lower rating and Can't wait each have an offer whenever one is possible within four weeks, at a lower rating, or on an earlier day. They change only the days or the rating, so the hours stay, and a confidential request stays confidential. Any time has an offer just when there are hours and one is possible without them, and changes only the hours. Taking one up gives the visit that it named, if the clock and the records haven't moved on.

**Changing the records**

- A helper's form opens on their record, with each ability at its best level. A complete form becomes a record with all that it holds, and nothing else.
- An edit to the directory makes that one change. Apart from the checks before any save, it's refused only if the record has changed meanwhile, a language's name is taken, a language in use would be removed or change between spoken and signed, or an ability or a substitute doesn't fit its languages. Telling that two language names are the same is only tested.
- The rules about bookings still hold after an edit. A booking that the edit allows is kept, and one that it breaks joins the unmet requests, or is erased if the visit is over. That the page asks first, for a visit that isn't over, is only tested.
- Booking, cancelling, and recording or removing an unmet request touch no other record, apart from the unmet request that one replaces. Erasing old visits leaves the newer ones.
- During Search again, a request is booked or recorded only if the one that was opened is still on the list, and that one then leaves it. Undo puts a request back under its own id, and never over another record. That the form remembers which request it was opened on, and what the page says, are only tested.
- A move replaces that one visit, or changes nothing. It's made just when the visit is as the supervisor saw it and isn't over, and the new one could be booked without it. That the right reason is given for a refusal, that only the move's own search counts the visit's time as free, and that ending a move changes no record, are only tested.
- A helper, a language, a booking or an unmet request is changed or removed by hand only if it's still the one that the supervisor saw.
- A request can't be recorded as unmet in a language that has been removed, or that can't be used in that way, such as a sign language for reading. Recording it again keeps its reminder to tell the visitor.
- A new helper, language or request never gets the id of another, and a new language never gets one that any record already names.
- A backup that's otherwise sound is accepted just when it lists every language that its helpers, substitutes, bookings and unmet requests name. The reason that's given is only tested.

**Recruiting**

- An unmet request counts for just the skills that it lacks within its hours (see [Where the brief was silent](#where-the-brief-was-silent)), and only while today's helpers can't meet it in them. While they can't, it always counts for its language or its topic.
- Erasing old visits changes no count. A past visit that an edit erases goes on taking up its helpers' time. That such an erasure leaves the counts as they were, and that Undo brings a removed request's counts back whole, are only tested.
- The ranking has each of those skills once, with the right count, and the most wanted first. The remarks under a skill are only tested.
- While details are covered, a confidential request adds nothing to any topic's count, the languages' counts are unchanged, and the number left out is right. That the order of ties gives nothing away, that the switch reaches these rules, and that nothing else on Recruit names a topic or a note, are only tested.

**Printing**

- A sheet has one line for each of its day's visits that isn't over, and no others. A line has the visit's start, end, language, ability and helpers, with the interpreter first. It has the topic and note unless the visit is confidential.
- That's proved of the records that the printing tab holds. That those are the newest is only tested.
- Lines go by start, and then by the first helper's name. That capitals and accents make no difference is only tested.
- The foot has each topic of those lines once, with the right number, the most first and ties by name. A confidential visit adds to none, and the number left out is right.
- Print this day first checks the clock, that the saved records can be read and that the tab isn't out of date, and it prints no day that has passed. The button saves nothing. If it's the first to notice a new day, visits over four weeks old are then erased, as on any new day.
- No sheet is drawn for a day before the one on the page's clock. That the browser's own Print reads the clock again is only tested.
- That the page prints as one line while it may show a confidential topic or note is only tested.
- That the sheet is for the day that's shown, how it's worded, and that the rest of the page is left off are only tested. Its colors and page breaks were checked only by hand, in a PDF from Chromium.

**Saving and asking,** on every screen

- No change is saved without first checking that the saved records can be read, and they're replaced as a whole only after a question was answered yes.
- Nothing is erased, changed or replaced without first checking that the date isn't in doubt, and that the tab isn't out of date.
- The clock is read again before every booking or move, and no visit is booked that starts before the minute that it then shows.
- During a move, the form books no second visit, records nothing as unmet, and replaces no other visit. That a move lasts until you finish or end it is only tested.
- Entering a language leaves the form with no note. That every way of entering one goes through that code is only tested.
- A covered request or visit is put back in the form only after a question was answered yes. That it's covered just when the switch is off is only tested.
- Undo is refused once the records have been replaced. That's only tested, but every Undo is proved to be offered by the same code.

### Where the proofs stop

- They start at what the forms hold, and end at what the screens are given to show. That each control sets its own field, and that the page hands the rules the right request, records and time, is only tested, by using the page and reading back what it saved.
- Where the page checks or asks first, what's proved is that it does so, and goes by the answer. That it reads the clock rightly, and can tell unreadable records, a doubtful date or that it's out of date, is only tested.
- Also only tested are all that the page draws and says, the timelines, tabs that act at once, the rest of backing up and restoring, failed saves, and that erasing the records leaves no copy.
- The search, and the showing of a date, are proved never to crash. The other proofs don't rule out a crash.
- The proofs about saving, asking and the print button rest on Stet's experimental model of how a page runs.
- Saved records and backups are checked at run time, as they're read, against the rules about bookings and ids. They're refused if they break one.

## Where the brief was silent

- A helper works alone if they have both the language and the topic. In a relay, the interpreter needn't know the topic. A request is for one ability.
- One helper on Friday comes before a relay today, if the visitor can come on Friday. The page points out a relay on an earlier day, and **Can't wait** shortens the visitor's days to get it.
- Two helpers can't relay through writing or through a substitute, and one substitute doesn't lead to another.
- There are three levels and nine fixed topics. A request needs Good unless you say otherwise.
- Visits start on the quarter hour, by the device's clock, and a search covers up to four weeks.
- An unmet request counts for its language, for any good enough substitute, and for its topic, as those were lacking among the helpers free on its days and within its hours. If neither was lacking, but the two couldn't work together, it counts for the language. It stops counting once today's helpers could meet it in the time that it has left or, if it has none, could have met it.
- While **Show confidential details** is off, the ranking's topics leave out confidential requests, and a line says how many of those lacked their topic. Languages count them either way. **Search again** asks before it shows a covered request.
- A past visit is erased after four weeks, or sooner, and unasked, if an edit no longer allows it. So that the ranking doesn't change, its helpers and its time are kept, and nothing about the visitor. Those go too once the four weeks are up, unless they're on the days of an unmet request. Then they go by the day after that request does.
- An unmet request stays until it's booked or removed, and so does its reminder to tell the visitor. After **Search again**, entering a language starts another visitor's request, even if it's the same language.
- Entering a language, in any way, always clears the note. Confidential stays as it was.
- An untouched form offers a week from today. From the first change to any of its fields, **Until** is a fixed date, unless the device's date is in question. Changing **From** moves it only to From's day, if From passes it, or to the 28th day, if the span would be longer. Wait longer, Can't wait and Search again set it too.
- **Starting at** is for From's date, and lapses once that has passed. Changing From puts it back to Opening (or Now), unless you've chosen that time since this request was opened in the form. Once Until has passed, the page says so, and has nothing to book or record until new days are chosen.
- When the device's date is more than 28 days after the day on which the page was last open, the page shows that date and asks whether it's right. Until it's confirmed or put back, no tab erases, changes or replaces the records, and a backup can still be downloaded. Older records, and a backup just restored, count as open today.
- If the saved records can't be read, the page shows the sample and refuses every change, until you restore a backup or start again. **Download a backup** then gives the unreadable records as they are, so that they can be mended.
- A backup that names a language which it doesn't list is refused, with that language's number. Records like that still open if they're already in the browser, and show it as "A removed language". Their backups are refused too, until it's taken off whatever names it.
- A helper can't be given a language that another tab has removed meanwhile.
- If the browser won't save a change, the page keeps it in that tab, says so, and asks before the tab is closed. Its next change saves both, if there's room and no other tab has saved.
- Once another tab has saved, a tab with an unsaved change is out of date. It says to reload, and that its own changes will then be lost. Until then it prints no sheet, and changes or replaces no record, but its backup still has those changes.

## Limits

- There are no accounts. Lists and the ranking cover a confidential request's topic and note, but anyone at the screen can uncover them. Records and backups aren't encrypted.
- A printed sheet shows the note of every visit that isn't marked Confidential, and the time, language, ability and helpers of one that is. With the switch off, a printed page has whatever was typed into its search box.
- Tabs of one browser share the records, but other computers don't. A change that one tab couldn't save is on no other tab's sheet. If two tabs save within a few milliseconds, one change can be lost. A browser that's killed can lose the last minute's changes.
- A request that's still being entered, or a language's form, isn't kept through a reload.
- A wrong date is noticed only if it's more than 28 days after the day on which the page was last open. A smaller error isn't noticed: past visits are then erased early, and visits that are still to come can seem to be over, so an edit can erase them unasked.
- The times that are kept for the ranking build up for as long as the unmet requests do. At 600 visits in four weeks that's about 0.4 MB a year, of the 5 MB or so that a browser allows.
- Copies of the page on one host share their records in a browser, even from different folders. So a copy for training or for another branch changes the real ones, and needs a host of its own. An older copy in another folder drops what it doesn't know of when it saves, such as requests' hours.
- Reload every open tab after an update. If the update changes what's saved, a tab that's left open stops saving once the new version has saved, and blames the storage. It then misses other tabs' changes. This version says that it's out of date at their next save, but an older one never does.
- A language's own name needs a font for its script on the device.

## The code

In site/src, rules/ has the rules and their claims, with no vars or views, and harms.stet there says what must never happen. brief.stet says from the records alone what a possible booking is. It and the other spec functions repeat the rules on purpose, so don't merge them with the code. The claims about saving and asking are in app.stet. state/ has the clock and the check on its date, the saved desk and the request being taken. parts/ has what the screens share, sample/ has the made-up branch, and each other folder is a screen or a menu.

It uses Stet's look, data_table, combobox, dialog, toasts, menus, tooltips, uploads, avatar and icons. These parts were left:

- data_table, for the printed sheet alone, because its rows become cards or scroll sideways when it's narrow, and paper has nothing to sort or search.
- tabs, because the screens are links, so that Back works.
- MultiSelect, because nine topics or seven weekdays are quicker to tick, and each of a helper's languages needs its own levels.
- range_slider, because a shift or a stretch is entered as exact times.
- extra/undo, because going back to a whole earlier desk could erase another tab's bookings. Removing a substitute or an unmet request has an Undo of its own.
- sortable, panes and shortcuts, because nothing is ordered or resized by hand, and there are few commands.
