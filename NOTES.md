# Notes

## Open questions about the spec
- Does a maker's code between an SPN and an FMI part them? The ticket names only standard codes, MID, PID and SID, but "SPN 102; E12, FMI 3" was already read as SPN 102 and E12 FMI 3. It still is, wherever the likes of E12 or a number of two or more digits is alone in its piece, or the SPN already has an FMI. Otherwise it's a description, so "SPN 102; E12 boost low, FMI 3" is SPN 102 FMI 3.
- Should "P0299 light on" be a return if just `light` was typed? Rules 2 and 18 say that what was typed counts, but the ticket says that this complaint is just the code. It's read as just the code, so a search that has only the words ignored beside a code doesn't find them there.
- Should "a 1500 rpm vibration" be a return of `1500 rpm vibration`? Rule 18 suggests so, but it isn't, since a single letter takes the number after it, as in the maker's code "A 12". The ticket doesn't change that.

## Rules that must always hold
1. A repair is only said to have held once that truck has covered the chosen distance without the fault.
2. If the fault came back within that distance, the repair failed, even if nothing was done at the return visit. Anything that was typed counts as the fault, in more or less detail.
3. Held, failed and undecided add up to all attempts. No attempt is lost or counted twice.
4. Parts that were replaced together never get separate credit for the cure. Nor do parts that were fitted under one job number, unless rule 9 or a repeated complaint parts them.
5. A repair that held at least as often as another, and failed less often, is never ranked below it.
6. No verdict comes from a history that was only partly understood, and the history is never changed.
7. A repair isn't blamed or credited for another code just because both lit the same lamp.
8. A complaint that wasn't searched for doesn't fail a repair, or earn a cure, just because it once shared a sentence with one that was.
9. No visit spans more than 200, in the history's own unit. A row that would take it further starts a new visit, whatever its day or job number.
10. A complaint that's repeated beyond a visit's last reading is never hidden in that visit.
11. Whichever entry of a glossary's fault line is typed, the list is the same.
12. A repair hasn't held if a later visit within the distance reports what was typed, in any of its entries.
13. Every tally is as if routine work hadn't been written.
14. An empty glossary gives the same answers as none. A glossary with a bad line gives no answers, and a glossary is never changed.
15. The list counts no repair that was made outside the period.
16. A period that covers the whole history gives the same list as no period.
17. A count, or a remark that there were no codes, changes no tally by being in the codes column.
18. A complaint that has what was typed, with any of the endings that are ignored, is a return.
19. A code with its FMI is the same code in each of the forms that README.md gives.

## Other rules
- The job history is a CSV export.
- A fault comes back on the visit where it's reported. A report at exactly the chosen distance is a failure. One beyond it isn't, though the driver may have put up with the fault for a while.
- Other work that's done before the distance is up, at a visit that doesn't report the fault, doesn't change the verdict or share the credit. It's shown in the episode, so that the mechanic can judge.
- For similar vehicles, the mechanic picks a make, model and engine, and how closely other trucks have to match it.
- A symptom that was only written beside one of the fault's codes stays that way when it's reworded in more or less detail. A rewording at a visit that also has a symptom that was typed doesn't become the fault's.
- An episode goes on while each return is within the chosen distance of the visit before. A later return starts a new episode, and is mentioned beside the repair that held.
- An episode is listed if every term was reported at one of its visits. That may be outside the period. All of its repairs in the period then count, even at a visit that had only the fault's other signs.
- A visit with a complaint and no repair can show that an earlier repair failed, but isn't an attempt.
- A term matches a symptom that has all of its words, ignoring order, case, accents, filler and the endings -s, -ed, -ing, -ion and -y. "Low", "lost", "lack", "reduce" and "reduction" count as "lose", and "leakage" as "leak", with any of those endings. "Not", "won't", "doesn't", "can't" and "isn't" count as "no", and take none, so "noted" doesn't. "Truck", "keep" and "do" are filler in each of their forms. Other synonyms and forms, such as "didn't", "roughly" or "stuck", need `or` or a fault line. Negation isn't understood, so "smoke" matches "no smoke".
- An "or" in a search may have a comma or a semicolon in place of the space on either side.
- "No" or "low" by itself in the history isn't a complaint. In a symptom or a search, the comma in "1,500" separates nothing, so two numeric codes need a space after their comma there.
- A code matches by its whole number, and "SPN 102" matches it with any FMI. "FMI 03" is "FMI 3", "PID 102/3" and "SPN/FMI 102/18" aren't read as having an FMI after the slash, and P029900 isn't P0299. A comma or a semicolon between a code's MID, component and FMI doesn't end it, a second FMI is another code for the same SPN, and a cell may put its FMIs before their SPNs. Text in the codes column that has no digit is a symptom.
- A description with a digit doesn't part a code and its FMI in either order, or before a second FMI. All the pieces in between are then that description. If none has a digit, they stay symptoms. A PPID, PSID or CID in between parts them, as a PID does.
- A count's number comes after its name, or else before it, as in "3 occurrences". In "2 x 559", at the start of a piece, the shorter number is the count. A count that's run into its code, as in "P0299x3", isn't one. Nor is one ignored in a complaint or a search, except as the next line says.
- Beside a standard code, with no separator, a status such as "-1A" and a count such as "x3" are dropped. In the codes column, so is a description with no number of three digits. Of what's left, only the likes of E12 or EDC377 are codes, and "EDC 03779" or "O2" is a symptom.
- Among the words that are ignored beside a standard code, "intermittently" is a form of "intermittent". A glossary's phrase is never one of them, even if it's "fault code".
- Each wording that was typed is a return in more or less detail, even one that the episode hasn't had yet. So is each of the fault's codes.
- A code is the fault's if it has all of a wording that was typed, or is one of the fault's codes in more or less detail. At a visit with no such code, all the codes become the fault's if a symptom shows the fault. Resembling an earlier symptom is never enough.
- A truck's rows at one odometer reading are one visit, unless one of their symptoms or codes is reported again on another day under a new job number. A bare reading's job number is ignored.
- Work with no complaint of its own joins the visit before it if that ended on the same day or has the same job number, and the one after it if that has the same job number. Bare readings in between don't keep them apart. The distance counts from the visit's last reading.
- Once a row with a repair has its visit, that joins the earlier visits with the row's job number, and whatever lies between. It goes back as far as it can without passing the 200, or joining two visits where the later repeats a symptom or code of the earlier, in more or less detail. A repeat between two other jobs stops it too.
- Rows with one day and reading are taken a job at a time, whatever their order in the file: first a job that's in the latest visit, then those with a complaint, and otherwise by their numbers as text.
- Everything in a visit's repairs is part of the set, even an oil service, unless the glossary calls it routine.
- Names of trucks, vehicles and parts ignore case, spaces and punctuation, and are shown as first spelled, unless the glossary names the part. But a part with a comma, +, & or / between its words, such as "turbo, hose", is neither "turbo hose" nor the set "turbo; hose". Job numbers ignore case, and are shown in capitals. A cell or a part is empty if it has only punctuation, or says none, nil, n/a or NULL. Case and punctuation are ignored in these.
- Some row has to give each truck's make and model, and its rows mustn't disagree about those or its engine. A truck with a new engine or odometer needs a new name, or corrected rows.
- Dates put rows in order and place repairs in a period, but never limit an episode. Readings are believed, so a last reading that's mistyped too high can make a repair look held.
- Repairs whose scores are equal to six decimal places are ordered by fewer failed, more held and then more undecided. Equal records stay in the order that they were first tried in the period, truck by truck.
- With a period, the heading counts the episodes that have a counted attempt. As without one, it also counts those in which nothing was ever repaired, if one of their visits is dated in the period.
- An opened repair shows its episodes whole, and marks the attempts that are outside the period. What it says of parts that were replaced alone, or never alone, is about the period only.
- All trucks count until one is picked. An engine that isn't known matches no other model's.
- Wherever a symptom repeats or rewords another in the history, that includes one that a search for the other would find through a fault line. For that, a sentence is one wording even if it has "and" or "or". A code never repeats anything through a fault line.
- A phrase ignores apostrophes, as other words do, so "drivers door" and "drivers' door" are the phrase "driver's door". Its words include filler, so "at idle" is two. An "and" or "or" in a phrase separates nothing in a search. An entry with other punctuation, such as "A/C compressor", is also found as it's written. A phrase never takes in an SPN, an FMI or its number.
- A row with nothing but routine work is a bare reading, so its job number is ignored and isn't shown. An opened repair still shows its visit. A routine line's entries are separate kinds of work, each shown as the history first spells it.
- In a glossary, spaces before a keyword or a # are ignored, and a part or routine entry that has only punctuation is empty. An entry may be repeated within its line. A bad line is given one reason, and its entries still count as being on an earlier line.
- A history or a glossary that can't be read exits with 1, a wrong option with 2, and Ctrl-C with 130.
