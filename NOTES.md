# Notes

## Rules that must always hold
1. A repair is only said to have held once that truck has covered the chosen distance without the fault.
2. If the fault came back within that distance, the repair failed, even if nothing was done at the return visit. Anything that was typed counts as the fault: in more or less detail, with any of the endings that are ignored, and in any entry of its fault line.
3. Held, failed and undecided add up to all attempts. No attempt is lost or counted twice.
4. Parts that were replaced together never get separate credit for the cure. Nor do parts that were fitted under one job number, unless rule 5 or a repeated complaint parts them.
5. No visit spans more than 200, in the history's own unit, whatever its rows' days or job numbers, and none hides a complaint that's repeated beyond its last reading.
6. A repair that held at least as often as another, and failed less often, is never ranked below it.
7. No verdict comes from a history or a glossary that was only partly understood, and neither file is ever changed.
8. A repair isn't blamed or credited for another fault just because both lit the same lamp, or once shared a sentence.
9. Whichever entry of a fault line is typed, the list is the same.
10. A code with its FMI is the same code in each of the forms that README.md gives.
11. Every tally is as if routine work hadn't been written, and as if the codes column had no counts and no remarks that there were no codes.
12. The list counts no repair that was made outside the period, and a period that covers the whole history takes nothing from it.

## Other rules
**The history**
- A cell or a part is empty if it has only punctuation. Case and punctuation are ignored in the words that make a cell empty.
- Names of trucks, vehicles and parts ignore case, spaces and punctuation, and are shown as first spelled, unless the glossary names the part. But a part with a comma, +, & or / between its words, such as "turbo, hose", is neither "turbo hose" nor the set "turbo; hose". Job numbers are shown in capitals.
- Some row has to give each truck's make and model, and its rows mustn't disagree about those or its engine. A truck with a new engine or odometer needs a new name, or corrected rows.
- Dates put rows in order and place repairs in a period, but never limit an episode. Readings are believed, so a last reading that's mistyped too high can make a repair look held.
- A history or a glossary that can't be read exits with 1, a wrong option with 2, and Ctrl-C with 130. If the glossary is refused, the history isn't read.

**Words**
- Words are compared without case, accents or filler. "Truck", "keep" and "do" are filler in each of their forms. "Lost" and "reduction" count as "lose", and "leakage" as "leak", with any of the ignored endings. "Not", "won't", "doesn't", "can't" and "isn't" count as "no", and take no ending, so "noted" doesn't. Other synonyms and forms, such as "didn't", "roughly" or "stuck", need `or` or a fault line.
- "No" or "low" by itself in the history isn't a complaint.
- In a symptom or a search, the comma in "1,500" separates nothing, so two numeric codes need a space after their comma there.
- An "or" in a search may have a comma or a semicolon in place of the space on either side.

**Codes and remarks**
- A code matches by its whole number, and "SPN 102" matches it with any FMI. "FMI 03" is "FMI 3", "PID 102/3" and "SPN/FMI 102/18" aren't read as having an FMI after the slash, and P029900 isn't P0299. Text in the codes column that has no digit is a symptom.
- A comma or a semicolon between a code's MID, component and FMI doesn't end it, a second FMI is another code for the same SPN, and a cell may put its FMIs before their SPNs.
- A description with a digit doesn't part a code and its FMI in either order, or before a second FMI. All the pieces in between are then that description, but pieces that have no digit among them are symptoms. Another standard code, MID, PID, SID, PPID, PSID or CID in between does part them.
- The likes of E12, or a number of two or more digits, takes the FMI after it if it's alone in its piece, or if the SPN before it already has an FMI. Otherwise it's a description, so "SPN 102; E12 boost low, FMI 3" is SPN 102 FMI 3.
- A count's number comes after its name, or else before it, as in "3 occurrences". In "2 x 559", at the start of a piece, the shorter number is the count. A count that's run into its code, as in "P0299x3", isn't one.
- Beside a standard code, with no separator, a status such as "-1A" and a count such as "x3" are dropped, even in a complaint or a search. In the codes column, so is a description with no number of three digits. Of what's left, only the likes of E12 or EDC377 are codes, and "EDC 03779" or "O2" is a symptom.
- Among the words that are ignored beside a standard code, "intermittently" is a form of "intermittent". A glossary's phrase is never one of them, even if it's "fault code".

**Visits**
- A truck's rows at one odometer reading are one visit, unless one of their symptoms or codes is reported again on another day under a new job number. A bare reading's job number is ignored.
- Work with no complaint of its own joins the visit before it if that ended on the same day or has the same job number, and the one after it if that has the same job number. Bare readings in between don't keep them apart.
- Once a row with a repair has its visit, that joins the earlier visits with the row's job number, and whatever lies between. It goes back as far as it can without passing the 200, or joining two visits where the later repeats a symptom or code of the earlier, in more or less detail. A repeat between two other jobs stops it too.
- Rows with one day and reading are taken a job at a time, whatever their order in the file: first a job that's in the latest visit, then those with a complaint, and otherwise by their numbers as text.
- A visit has the date of its first complaint or repair. All that's in its repairs is part of the set, even an oil service, unless the glossary calls it routine.

**Episodes and verdicts**
- The distance counts from a visit's last reading to a later visit's first. A fault comes back at the visit where it's reported, so a report at exactly the distance is a failure, and one beyond it isn't, though the driver may have put up with the fault for a while.
- An episode goes on while each return is within the distance of the visit before. A later return is mentioned beside the repair that held, and starts a new episode if it matches the search.
- A visit with a complaint and no repair can show that an earlier repair failed, but isn't an attempt.
- Other work that's done before the distance is up, at a visit that doesn't report the fault, doesn't change the verdict or share the credit, and that visit's signs don't become the fault's. It's shown in the episode, so that the mechanic can judge.
- Each wording that was typed is a return, even one that the episode hasn't had yet.
- A code is the fault's if it has all of a wording that was typed, or is one of the fault's codes in more or less detail. At a visit with no such code, all the codes become the fault's if a symptom shows the fault. Resembling an earlier symptom is never enough.
- A symptom that was only written beside one of the fault's codes stays that way when it's reworded in more or less detail. A rewording at a visit that also has a symptom that was typed doesn't become the fault's.

**The list**
- An episode is listed if every term was reported at one of its visits, which may be outside the period. All of its repairs in the period then count, even at a visit that had only the fault's other signs.
- The heading counts the episodes that have a counted attempt, and those in which nothing was ever repaired, if one of their visits is dated in the period.
- Repairs whose scores are equal to six decimal places are ordered by fewer failed, more held and then more undecided. Equal records stay in the order that they were first tried in the period, truck by truck.
- What an opened repair says of parts that were replaced alone, or never alone, is about the period only.
- All trucks count until one is picked. An engine that isn't known matches no other model's.

**The glossary**
- Two symptoms in the history that a fault line links repeat each other, both when rows are joined and when a symptom beside a code is reworded. For that, a sentence is one wording even if it has "and" or "or". A code never repeats anything through a fault line.
- A phrase's words include filler, so "at idle" is two. An "and" or "or" in a phrase separates nothing in a search. An entry with other punctuation, such as "A/C compressor", is also found as it's written. A phrase never takes in an SPN, an FMI or its number.
- A row with nothing but routine work is a bare reading, so its job number is ignored and isn't shown. An opened repair still shows its visit. A routine line's entries are separate kinds of work, each shown as the history first spells it.
- Spaces before a keyword or a # are ignored, and a part or routine entry that has only punctuation is empty. An entry may be repeated within its line. A bad line is given one reason, and its entries still count as being on an earlier line.
