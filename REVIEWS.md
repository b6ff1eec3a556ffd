# Reviews

These have been fixed since: the first review's bugs 1 and 2, its gaps about an earlier burial and a dropped sighting, and the second review's bugs 1 and 2. README.md says which mistyped dates still get through.

## 8 Jan 2027, at f2f63f0

I read the code, and tried the page in page tests and as built, in Chromium: odd dates and numbers, merges, consents and notices, printing, double clicks, two tabs, Undo after coming back from another site, full storage, and villages of up to 2,000 people. I also compared 1,920 generated graves with a model of my own, under 24 orders of heirs, half of them with blurred dates. **No wrong holder was named,** and every grave with exact dates had an answer.

In the cases below, today is 1 Mar 2027, as in the page tests.

### Bugs, worst first

1. **The first screen freezes for over two minutes.**
   - Input: save `village(250, 100, 10)` from rules/helpers.tests as the register, and click Grounds. That's 250 graves and 2,000 related people, with no birth dates and a tenth of the deaths undated.
   - Right: a few seconds. Working out every answer takes 8 s, and README's worst case has Grounds adding 3 s.
   - Seen: the built page hung for 142 s in Chromium, and for 128 s on coming back to Grounds with nothing changed. With 70% of the births dated, `village(250, 30, 10)`, it was 43 s each time.
2. **A paper dated before its person was born clears a burial.**
   - Input: set Days of notice to 90, and start a request on Orchard 2 for Una Sobol. Enter consents of `1 Feb 1927` for Halina Reyes (born 1939) and Tessa Sobol (born 1968), and a notice of `28 Feb 1927`, a slip for 2027, for Marek Sobol (born 1935, seen in 1992).
   - Right: each is refused, like any other date that the records rule out. The real notice has 89 days to run.
   - Seen: "Every paper that's needed is in". The burial is recorded, and keeps "Ran out on 29 May 1927", which rule 7 then stops anyone from correcting.
3. **The search opens the wrong grave when sections are numbered.**
   - Input: Section 1 to Section 4, each with graves 1 to 40. Type `Section 2 2` in the search box, and press Enter.
   - Right: Section 2 2, since that's its whole name.
   - Seen: Section 1 2 opens. All twelve results are in Section 1, so the grave can't be picked either. `Section 2 1` and `Section 4 4` fail in the same way.
4. **The trail says that someone died before a holder, when they were born afterwards.**
   - Input: a deed of 1939 to Tom, who died on 12 Jun 1944. His children are Ann, born 1940 and living, and Bob, born 3 Nov 1944, who has died on a blank date.
   - Right: only "Not yet born: Bob (child)".
   - Seen: "Did not outlive them: Bob (child). Not yet born: Bob (child)." The same is said of an untraced grandson born in 1965, if grandchildren inherit with the group above. The holders are right.
5. **A merge is refused for a conflict that was there already.**
   - Input: a saved register with Ada Old, living and born 1900, and A. Old, "Not known" with no dates. Merge Ada into A. Old.
   - Right: it goes through, since README says that a merge may leave a conflict as it is. The opposite merge is accepted, and gives the same dates.
   - Seen: "A. Old would have lived for over 125 years."
6. **A grave is named after the burial that was typed first.**
   - Input: on Yew Walk 7, add the past burial of Mary Jones in 1990, and then of John Smith in 1950.
   - Right: "The Smith grave", since README names it for "the first person buried in it".
   - Seen: "The Jones grave".
7. **"Rename the cemetery" saves over another tab's name.**
   - Input: open that form in two tabs. Save "St Anne" in one, and then save the other untouched.
   - Right: the second is refused, by README's "A form isn't saved if another tab has changed its record".
   - Seen: the name goes back to Alder Hill Cemetery, with no warning.

### For the owner to decide

Each of these keeps to README. I tried them, and each could hurt someone.

- **An ordinary family can block a burial.** A buyer died in 1960, and his five children have died on blank dates, each leaving one living child born in the 1940s. Those five grandchildren hold the grave however the dates turn out. But that's over 200 readings, so it's undecided, and no consent can be taken.
- **Removing a person asks nothing, and can drop an heir.** Remove Thomas Whitlock, and Margaret Ames's consent is no longer asked for on Yew Walk 3. No change is announced, since the grave is undecided both before and after.
- **Consent is asked of today's holders, even for an earlier burial.** Hal held a grave until he died on 25 Feb 2027. A burial of 20 Feb is recorded with only his daughter's consent of 15 Feb, though she held nothing on either day.
- **A notice may be older than its request.** One that's typed as 28 Feb 2026, for 2027, has run out at once.
- **A burial dated `2027` skips consent** (rule 5). On Yew Walk 3, "Walt Ames" can be entered so while the request for Walter Ames still waits.
- **One conflict stops the whole cemetery.** A living person born in 1901, who has no tie to any grave, withholds the answer and bars consent on Chapel Green 2. That comes about by itself as they pass 125.
- **A merge can drop the sighting that shows it's wrong.** Someone last known alive in 1930 merges into someone born in 1935, without a warning.

## 8 Jan 2027, at 8b83f1a

A second review of the same code, which looks where the first didn't. The bugs above aren't repeated here.

I read the code, and tried the built page in Chromium with mouse and key events, on the real date. I tried double clicks on buttons that save at once, relatives who share a name, stray spaces, people left as "Not known", the wording of outcomes and trails, the tables, and Back with a form open.

I found nothing wrong with backups that were cut short, doubled, empty or saved again by an editor, with Undo and Redo of opening one, with a double click on a merge's Continue, or with printing in dark mode. A register of 5,300 people dated by year opened in under 4 s, and one of nine intermarried generations with exact dates in under 2 s.

### Bugs, worst first

1. **A double click on "There are none" ends the search for a second person's heirs.**
   - Input: a deed of 1940 to Ann Lee (died 1960), Bob Ray (died 1970) and Cy Orr (living), with no relatives entered. The grave wants the next of kin of both Ann and Bob. Double-click "There are none" beside Ann.
   - Right: only Ann is ticked, as with one click. The grave stays undecided, since nobody has said that Bob had no relatives.
   - Seen: both are ticked. "One person holds this grave", there's no reminder about Bob's family, and a burial is recorded on Cy's consent alone. Without Cy on the deed, "The right has gone back to the cemetery".
2. **A mother and a wife with the same name become one person, and the widow is passed over.**
   - Input: add John Smith, born 1920 and died 1990. Type `Mary Smith` as his Mother, and `Mary Smith` under "Married to". Open his mother's card, and enter her death in 1960. Add his son Tom, living and born 1950, and a deed of 1955 to John.
   - Right: two new people, since the form marks each "new", or else a refusal. Nothing is known of the wife's death, so the grave is undecided.
   - Seen: one Mary Smith is added, and John is married to his mother, with no warning. Tom alone holds the grave, and the trail says "Did not outlive them: Mary Smith (spouse)".
3. **A doubled space makes a second grave at the same place.**
   - Input: add a grave with Number 3 and Section `Yew  Walk`, with two spaces.
   - Right: "There's already a grave at Yew Walk 3."
   - Seen: it's saved. The map has two lawns called Yew Walk, and the search offers two graves that read "Yew Walk 3". The new one is unsold, with two free spaces.
   - Names do the same. On Chapel Green 7, a transfer of 1 Jun 2015 from `Daniel  Adler` to Gail Tanner reads "Daniel Adler to Gail Tanner", marked "No effect", while Daniel Adler is shown as the holder. The only hint is "new" in the form.
4. **An outcome says that someone has died and is still alive.**
   - Input: on Orchard 2, clear Marek Sobol's "Last known alive". That's blank for anyone who's added by typing their name.
   - Right: "If Marek Sobol is still alive", as in the sample.
   - Seen, in the answer: "If Marek Sobol died after Irena Sobol's death (23 Feb 1985) and Marek Sobol is still alive: Halina Reyes and Marek Sobol".
5. **Someone who's buried is shown as perhaps alive today.**
   - Input: on Yew Walk 7, add a deed of 1930 to a new Al Roe, and then his past burial on 3 Mar 1961.
   - Right: he has died, since a death comes no later than the burial. The trail does say so.
   - Seen: his screen says "Not known to be alive or dead" and "untraced", beside "Buried here". The grave's chart draws him as "Perhaps alive" up to Today.
6. **A correction to a section's capitals is dropped without a word.**
   - Input: in an empty register, add graves 1 and 2 in `yew walk`. Edit each in turn, and save its Section as `Yew Walk`.
   - Right: the section is corrected, or the form says why not.
   - Seen: each form closes as if saved, and both graves stay in "yew walk".
7. **The trail names one heir twice.**
   - Input: in Rules, set Grandchildren to "with the group above", and open Yew Walk 3.
   - Right: Edith has four heirs, each named once.
   - Seen: five are listed, with both "Margaret Ames (in place of Thomas Whitlock)" and "Margaret Ames (grandchild)". The holders are right.
8. **A request names an unsold grave.**
   - Input: on Yew Walk 7, start a request for Una Sobol.
   - Right: it's still "Yew Walk 7", since README names a grave for someone buried in it or for its buyer.
   - Seen: "The Sobol grave", above "This grave hasn't been sold".
9. **People can't be found by the date of birth that's shown.**
   - Input: search the People table for `22 Apr 1941`, or `Apr 1941`.
   - Right: Margaret Ames, whose row shows that date. A date of death, `4 Feb 1999`, does find Ruth Calloway.
   - Seen: no rows.

### For the owner to decide

README rules none of these out. I tried them, and each could hurt someone.

- **The order of typing can decide the holder.** Ann transfers to her lawyer, who transfers to Cy, both on 1 May 1970. If the second is entered first, the lawyer holds the grave and Cy's paper has "No effect". The answer isn't undecided, and nothing on the screen says that the order was the reason.
- **"Days of notice" changes notices that are already running.** With 90 days, a notice that's ten days old is awaited. Change the setting to 9, and the burial is cleared at once, while Rules says "No grave's answer has changed".
- **A notice can't be given to a sole holder who's untraced and has no family.** Even after "There are none", consent is barred, since the grave "may have gone back to the cemetery".
- **Signing a transfer doesn't show that the giver was alive.** With a deed of 1950 to a new Al Roe and his transfer of 1 Jun 1980 to Gail Tanner, the grave is undecided in case he died before he signed, and his next of kin are wanted.
- **A family with a year for every date can pass 200 readings.** That happened to 5 of 12 generated families of 106 people, with four children to a couple, and to none of 12 with three. The page then asks for 11 to 20 closer dates, and says "Even a year for some of them will help".
- **A request outlasts its person's death being taken back.** Set Walter Ames to "Living" once his three consents are in, and Yew Walk 3 still says "The burial can go ahead", though recording it is refused. Set him to "Not known", and it's recorded.
- **A conflict can leave out the record that's wrong.** Al Roe has died on a blank date, was buried in 1950, and has a child born in 1970. Such a register asks for a correction because "Al Roe's burial (1950)" is "too early for Al Roe's death", and never mentions the child.
- **Selling a reverted grave again erases its history.** Once Old Ground 4 has a new deed, Agnes Penhale's purchase and the lapse are gone from its papers and its trail.
