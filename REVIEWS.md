# Reviews

## 9 January 2027, at 7b54ce3

I read all the code, and drove the built page in Chromium, on Toronto time with a clock that I could set. I tried booking, moving, searching again, editing, Undo and printing; double clicks; two tabs; a sleeping device, a wrong date, daylight time and New Year's Eve; full storage and a killed browser; backups that were cut short, re-saved with a byte order mark, or restored twice; and odd names and notes. With 100 helpers, 900 visits and 1,500 unmet requests, nothing took over 2 s. I didn't try a printer, a real phone, or a tab that still runs an older version.

I found no fault in the matching, or in who may take a confidential request. All the cases below use the sample, on Monday, 1 March 2027.

### Bugs

**1. Move and Search again give the visitor a starting time that nobody entered, and so miss free helpers on another day.**

- Input: at 9 am, press New request, and book speaking Ukrainian about Settling in Canada, with no other field changed. That's Wed, Mar 3 at 10 am. At 2 pm, press Move on that visit, and set From to Sat, Mar 6.
- Right answer: Sat, Mar 6 at 9 am, with Oksana Melnyk, who is free from 9 am to 1 pm. The visitor never gave a time, and SPEC.md asks for the earliest. A new request with the same From gets that offer.
- What it did: "Nobody is free in time", "Oksana Melnyk could help, but isn't free for long enough on the visitor's days", and a suggestion to wait until Wed, Mar 10. Starting at, which was left at Now, had become 2 pm, and applied to Saturday. That field shows it, but the answer doesn't mention it.
- It also gives late offers, and wrong counts. At 5:10 pm, record Spanish about Government forms, until Today, as unmet. Search again, and set From to Thu, Mar 4. The page says that nobody is free, though Lucía Ferreira is from 9 am to 5 pm. Recording that adds Government forms to the skills to recruit.

**2. A tab with an unsaved change prints visits that were cancelled, and leaves out one that's booked.** It takes full storage and two tabs, so it should be rare.

- Input: save the sample, and fill the rest of the site's storage. At 9 am, book Spanish in tab A, which says that the change isn't saved. In tab B, cancel the Arabic and Gujarati visits, and book Tagalog about Government forms, all of which is saved. In tab A, press Print this day.
- Right answer: a sheet with Tagalog at 9 am, and no Arabic or Gujarati, or else no sheet and the reason. The ticket and README.md say that a sheet has the visits that are booked when it's printed, and no others.
- What it did: it printed Arabic at 12 pm and Gujarati at 3 pm, and no Tagalog. The sheet has no warning. The page says that its own changes aren't saved, but not that it's missing the other tab's. Once the storage was freed, tab A still saved nothing, and still said that it was full or blocked.

### For the owner to decide

I saw each of these. README.md or a claim allows it, but it could hurt someone.

1. **The browser's own Print can put confidential details on paper.** With Show confidential details on, Ctrl+P on Schedule gives the page, with "Health services, Amina". So it does right after Print this day, since the key puts the sheet away. Should they be covered on paper always?
2. **The sheet may identify a confidential visitor.** Tuesday's gives 4 pm, Somali, Confidential, and both helpers, to all who read it. Should it say less?
3. **A date that's a week ahead can lose a visit to come.** With the device on Mar 8, take Children and school off Lucía Ferreira, and put the date back. Nothing was asked, and Ana's visit at 10 am is in neither Schedule nor the unmet requests. Should an edit ask before it erases past visits?
4. **A booking can be lost with no message.** When two tabs booked different visits in the same instant, one was lost in each of six tries. A booking made 2 s before the browser was killed was lost too, after the page had said Booked.
5. **One unmet request can be booked twice.** Press Search again on it in two tabs, and book in each. The visitor gets two visits. In the second tab, the line saying that it's an unmet request just goes away. Should that be refused, as a second move is?
6. **Undo brings back a substitute, but not the visits that its removal cancelled.** Book Hindi for Urdu, remove that substitute, agree, and press Undo. The visit stays among the unmet requests, and its time can go to someone else.
7. **The next visitor can inherit the last one's days.** Press Move on the LSQ visit, enter Spanish, and choose Government forms. That's another visitor's request, but From is still Tomorrow, so it offers tomorrow at 12 pm, where a new request gets today at 9 am. Should entering a language clear the days, as it does the hours?
