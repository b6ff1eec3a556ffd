# Reviews

## 8 Jan 2027, at f2f63f0

I read the code, and tried the page in page tests and as built, in Chromium: odd dates and numbers, merges, consents and notices, printing, double clicks, two tabs, Undo after coming back from another site, full storage, and villages of up to 2,000 people. I also compared 1,920 generated graves with a model of my own, under 24 orders of heirs, half of them with blurred dates. **No wrong holder was named,** and every grave with exact dates had an answer.

In the cases below, today is 1 Mar 2027, as in the page tests.

### Bugs, worst first

1. **The first screen freezes for over two minutes.**
   - Input: save `village(250, 100, 10)` from rules/helpers.tests as the register, and click Grounds. That's 250 graves and 2,000 related people, with no birth dates and a tenth of the deaths undated.
   - Right: a few seconds. Working out every answer takes 8 s, and README's worst case has Grounds adding 3 s.
   - Seen: the built page hung for 142 s in Chromium, and for 128 s on coming back to Grounds with nothing changed. With 70% of the births dated, `village(250, 30, 10)`, it was 43 s each time.
2. **A paper dated before its person was born clears a burial.**
   - Input: set Days of notice to 90, and start a request on Orchard 2 for Una Sobol. Enter consents of `1 Feb 1927` for Halina Reyes (born 1939) and Tessa Sobol (born 1968), and a notice of `28 Feb 1927`, a slip for 2027, for Marek Sobol (born 1935, seen in 1992).
   - Right: each is refused, like any other date that the records rule out. The real notice has 89 days to run.
   - Seen: "Every paper that's needed is in". The burial is recorded, and keeps "Ran out on 29 May 1927", which rule 7 then stops anyone from correcting.
3. **The search opens the wrong grave when sections are numbered.**
   - Input: Section 1 to Section 4, each with graves 1 to 40. Type `Section 2 2` in the search box, and press Enter.
   - Right: Section 2 2, since that's its whole name.
   - Seen: Section 1 2 opens. All twelve results are in Section 1, so the grave can't be picked either. `Section 2 1` and `Section 4 4` fail in the same way.
4. **The trail says that someone died before a holder, when they were born afterwards.**
   - Input: a deed of 1939 to Tom, who died on 12 Jun 1944. His children are Ann, born 1940 and living, and Bob, born 3 Nov 1944, who has died on a blank date.
   - Right: only "Not yet born: Bob (child)".
   - Seen: "Did not outlive them: Bob (child). Not yet born: Bob (child)." The same is said of an untraced grandson born in 1965, if grandchildren inherit with the group above. The holders are right.
5. **A merge is refused for a conflict that was there already.**
   - Input: a saved register with Ada Old, living and born 1900, and A. Old, "Not known" with no dates. Merge Ada into A. Old.
   - Right: it goes through, since README says that a merge may leave a conflict as it is. The opposite merge is accepted, and gives the same dates.
   - Seen: "A. Old would have lived for over 125 years."
6. **A grave is named after the burial that was typed first.**
   - Input: on Yew Walk 7, add the past burial of Mary Jones in 1990, and then of John Smith in 1950.
   - Right: "The Smith grave", since README names it for "the first person buried in it".
   - Seen: "The Jones grave".
7. **"Rename the cemetery" saves over another tab's name.**
   - Input: open that form in two tabs. Save "St Anne" in one, and then save the other untouched.
   - Right: the second is refused, by README's "A form isn't saved if another tab has changed its record".
   - Seen: the name goes back to Alder Hill Cemetery, with no warning.

### For the owner to decide

Each of these keeps to README. I tried them, and each could hurt someone.

- **An ordinary family can block a burial.** A buyer died in 1960, and his five children have died on blank dates, each leaving one living child born in the 1940s. Those five grandchildren hold the grave however the dates turn out. But that's over 200 readings, so it's undecided, and no consent can be taken.
- **Removing a person asks nothing, and can drop an heir.** Remove Thomas Whitlock, and Margaret Ames's consent is no longer asked for on Yew Walk 3. No change is announced, since the grave is undecided both before and after.
- **Consent is asked of today's holders, even for an earlier burial.** Hal held a grave until he died on 25 Feb 2027. A burial of 20 Feb is recorded with only his daughter's consent of 15 Feb, though she held nothing on either day.
- **A notice may be older than its request.** One that's typed as 28 Feb 2026, for 2027, has run out at once.
- **A burial dated `2027` skips consent** (rule 5). On Yew Walk 3, "Walt Ames" can be entered so while the request for Walter Ames still waits.
- **One conflict stops the whole cemetery.** A living person born in 1901, who has no tie to any grave, withholds the answer and bars consent on Chapel Green 2. That comes about by itself as they pass 125.
- **A merge can drop the sighting that shows it's wrong.** Someone last known alive in 1930 merges into someone born in 1935, without a warning.
