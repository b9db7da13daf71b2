# Reviews

## 9 January 2027, at 7b54ce3

I read all the code, and drove the built page in Chromium, on Toronto time with a clock that I could set. I tried booking, moving, searching again, editing, Undo and printing; double clicks; two tabs; a sleeping device, a wrong date, daylight time and New Year's Eve; full storage and a killed browser; backups that were cut short, re-saved with a byte order mark, or restored twice; and odd names and notes. With 100 helpers, 900 visits and 1,500 unmet requests, nothing took over 2 s. I didn't try a printer, a real phone, or a tab that still runs an older version.

I found no fault in the matching, or in who may take a confidential request. All the cases below use the sample, on Monday, 1 March 2027.

### Bugs

**1. Move and Search again give the visitor a starting time that nobody entered, and so miss free helpers on another day.**

- Input: at 9 am, press New request, and book speaking Ukrainian about Settling in Canada, with no other field changed. That's Wed, Mar 3 at 10 am. At 2 pm, press Move on that visit, and set From to Sat, Mar 6.
- Right answer: Sat, Mar 6 at 9 am, with Oksana Melnyk, who is free from 9 am to 1 pm. The visitor never gave a time, and SPEC.md asks for the earliest. A new request with the same From gets that offer.
- What it did: "Nobody is free in time", "Oksana Melnyk could help, but isn't free for long enough on the visitor's days", and a suggestion to wait until Wed, Mar 10. Starting at, which was left at Now, had become 2 pm, and applied to Saturday. That field shows it, but the answer doesn't mention it.
- It also gives late offers, and wrong counts. At 5:10 pm, record Spanish about Government forms, until Today, as unmet. Search again, and set From to Thu, Mar 4. The page says that nobody is free, though Lucía Ferreira is from 9 am to 5 pm. Recording that adds Government forms to the skills to recruit.

**2. A tab with an unsaved change prints visits that were cancelled, and leaves out one that's booked.** It takes full storage and two tabs, so it should be rare.

- Input: save the sample, and fill the rest of the site's storage. At 9 am, book Spanish in tab A, which says that the change isn't saved. In tab B, cancel the Arabic and Gujarati visits, and book Tagalog about Government forms, all of which is saved. In tab A, press Print this day.
- Right answer: a sheet with Tagalog at 9 am, and no Arabic or Gujarati, or else no sheet and the reason. The ticket and README.md say that a sheet has the visits that are booked when it's printed, and no others.
- What it did: it printed Arabic at 12 pm and Gujarati at 3 pm, and no Tagalog. The sheet has no warning. The page says that its own changes aren't saved, but not that it's missing the other tab's. Once the storage was freed, tab A still saved nothing, and still said that it was full or blocked.

### For the owner to decide

I saw each of these. README.md or a claim allows it, but it could hurt someone.

1. **The browser's own Print can put confidential details on paper.** With Show confidential details on, Ctrl+P on Schedule gives the page, with "Health services, Amina". So it does right after Print this day, since the key puts the sheet away. Should they be covered on paper always?
2. **The sheet may identify a confidential visitor.** Tuesday's gives 4 pm, Somali, Confidential, and both helpers, to all who read it. Should it say less?
3. **A date that's a week ahead can lose a visit to come.** With the device on Mar 8, take Children and school off Lucía Ferreira, and put the date back. Nothing was asked, and Ana's visit at 10 am is in neither Schedule nor the unmet requests. Should an edit ask before it erases past visits?
4. **A booking can be lost with no message.** When two tabs booked different visits in the same instant, one was lost in each of six tries. A booking made 2 s before the browser was killed was lost too, after the page had said Booked.
5. **One unmet request can be booked twice.** Press Search again on it in two tabs, and book in each. The visitor gets two visits. In the second tab, the line saying that it's an unmet request just goes away. Should that be refused, as a second move is?
6. **Undo brings back a substitute, but not the visits that its removal cancelled.** Book Hindi for Urdu, remove that substitute, agree, and press Undo. The visit stays among the unmet requests, and its time can go to someone else.
7. **The next visitor can inherit the last one's days.** Press Move on the LSQ visit, enter Spanish, and choose Government forms. That's another visitor's request, but From is still Tomorrow, so it offers tomorrow at 12 pm, where a new request gets today at 9 am. Should entering a language clear the days, as it does the hours?

## 9 January 2027, at 79c0d3e

This is a second look at the same code, so both bugs above are still open. I drove the built page in Chromium, and tried what the first review didn't list: the language field and the date fields by keyboard, touch at 390 and 320 pixels, Escape and Back over dialogs, Undo in the middle of another job, a date that's behind, blocked or cleared storage, backups with a repeated id or another encoding, two copies on one host, and three older versions with their tabs left open. I didn't try a printer, a real phone or another browser.

I also wrote a model of the rules from SPEC.md and README.md. On 40 random directories, the page agreed with it on all 320 searches and all 40 rankings. In 64 forms filled in at random, what was saved was what had been shown. The cases below use the sample, at 9 am on Monday, 1 March 2027.

### Bugs

**1. If a request is removed and brought back by Undo during Search again, it's then booked or counted twice.** It takes only one tab, and a slip of the hand.

- Input: give Lucía Ferreira time away today, and agree to cancel Ana's visit. In Recruit, press Search again on it. Go back to Recruit, press Remove on it, and then Undo. In Find help, which still holds Ana's request, press Book this time.
- Right answer: Ana is booked, and leaves the unmet requests, as she does without the Remove and Undo. README.md says that an unmet request stays until it's booked or removed.
- What it did: it booked tomorrow at 12 pm, but Recruit still flagged her as one to rebook, with "Can be booked: Tomorrow at 1 pm". Following that gave her a second visit. The only sign was that the line "This is an unmet request" had gone from Find help.
- The same steps on Rohingya, Fri, Feb 26, ending in Record as unmet, list that visitor twice. Speaking Rohingya goes from 3 requests to 4.

**2. The page is blank if the device's clock has reset to 1970.** That should be rare, and it loses nothing.

- Input: with records saved, set the device's date to any day from 31 December 1969 to 19 January 1970, and open the page.
- Right answer: the page opens, as it does on 20 January 1970, or says that the date is wrong.
- What it did: it panicked with "where clause is false", which only the console shows. There was no message, and no way to download a backup. The records were whole once the date was put right.

### For the owner to decide

I saw each of these, and they're in addition to the seven above.

1. **One visitor's note can be printed as the next one's.** Enter a confidential request with the note "Mrs K, eviction", and don't book it. Without pressing New request, enter Tagalog, choose Government forms, turn Confidential off, and book. The note stays in its field, and goes on the staff room's sheet. Should entering a language always clear it, as it does after Search again?
2. **Half an hour a week can take the most wanted skill off Recruit.** Record five Korean requests, which puts Korean first. Add a helper for them who works only Fridays from 9 to 9:30 am. Korean leaves the ranking, and each request says "Can be booked" for that one time, though four of them can't be met. Should they go on counting until they're booked?
3. **Rebooking drops the reminder to tell the visitor.** After Ana's 10 am visit falls through, Search again and book. The flag and the reminder go, and Find help never gives the old time or says to tell her, so she may still come at 10. Should it, as a move gives the old time?
4. **A date that's behind is never questioned, even by years.** With the device on Wed, Jan 1, 2020, Ukrainian about Settling in Canada is booked for "Today at 10 am" with Oksana Melnyk, who doesn't work on Mondays. Once the date is corrected and confirmed, that booking is erased. Should the page ask when the date goes back?
5. **A tab that's left open through an update stops saving, and blames the storage.** README.md says that it drops requests' hours. But a tab of 3848b86, once the new version had saved, said "storage is full or blocked" at its next booking, and then missed the other tab's bookings. Both tabs booked Joy Santos for the same time. So the first review's second bug can begin with an update, as well as with full storage. An update that changed only wording didn't do this. Should the page say to reload?
6. **Two copies on one host share their records.** README.md says that the page works in any folder. But in one browser, a booking in one folder shows up in the other, so a copy for training or for another branch changes the real records. A copy of 3848b86 in another folder did drop a visit's hours, with no warning.
7. **If the browser's data is cleared, the sample's visits print as real ones.** The open tab goes back to the sample, with its usual line on the screen, but the sheet has no such mark. Should a sample's sheet say so?
8. **A relay earlier on the same day isn't mentioned.** French about Settling in Canada gets Omar Haddad at 1 pm, with no Can't wait, though Margaret Okafor and Lucía Ferreira could relay at once. It shows only if the visitor's hours are entered.
9. **The language field can take a language that wasn't meant.** Clicking it and pressing Enter changes Spanish to Amharic, which also ends a move. With "Arabic (Sudanese)" listed, typing Arabic, going down to the dialect and pressing Tab gives Arabic. The field shows what it took.
10. **Two helpers can have the same name, with no warning.** If Joy Santos is entered a second time, two visitors are each booked for 9 am "With Joy Santos".
11. **A phone number after a name in Arabic script is printed with its groups reversed.** A note with such a name and then 416-555-0199 is printed as 0199-555-416. That's how browsers lay out mixed text, but a helper could misdial.
